# Notes

## Open questions about the spec
- **Can officials order a village to plant nonstop?** The spec says that a few villages are
  persuaded and "the rest copy", so here they can't. They press the player instead, with a quota, a
  levy and fertilizer that makes nonstop planting look good to the neighbors.
- **Which neighbor is "best" in a tie?** One that already keeps the village's own calendar, so that
  nothing changes. Otherwise it's the one that comes first on the river.

## Rules that must always hold
1. Water taken upstream is missing downstream, and none appears from nowhere.
2. A village left to itself switches only to the calendar of its best neighbor, and only if that
   neighbor really did better per field.
3. I can always see whom a village copied and why, and the numbers that I'm shown are the real ones.
4. I can persuade only a few villages each year, and those that I persuade do as they promised.
5. Neighbors who rest their fields together starve the pests.
6. My campaign comes back as I left it, and a save that can't be read is never overwritten.
7. Every valley can be won, and none is won by doing nothing.
