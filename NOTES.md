# Notes

## Open questions about the spec
- Should a village that's short of water have a mark on the Water map? Its terraces are blank there,
  so with no colors only its name and its figures show, which falls short of rule 15. It's left so
  because the owner asked that the game look the same as before with no colors.

## Rules that must always hold
1. Water taken upstream is missing downstream, and none appears from nowhere.
2. A village left to itself switches only to the calendar of its best neighbor, and only if that
   neighbor really did better per field.
3. I can always see whom a village copied and why, or I'm told that the terminal is too small. The
   numbers that I'm shown are the real ones.
4. I can persuade only a few villages each year, and those that I persuade do as they promised.
5. Neighbors who rest their fields together starve the pests.
6. My campaign comes back as I left it, and a save that can't be read is never overwritten.
7. Every valley can be won, and none is won by doing nothing.
8. Wherever a harvest is shown with a calendar, I can see which calendar really earned it.
9. Every month, each weir divides as my plan says.
10. A forecast comes true, to the basket, if I change nothing more. So do the numbers beside a pledge
    that I choose.
11. Looking ahead never changes my campaign or its save.
12. If I take back months and play them again, changing nothing, with the plan that they were first
    played with, my campaign is just as it was.
13. A year that has ended never changes.
14. The game never writes over a save that something else has put there during play.
15. I can see every village's terraces, however many colors my terminal has.
16. What a notice tells me about my pledges is true, and its advice works.

## Other rules
- A pledge made before January is played counts for that year, and any later one for the next. It
  can be changed or withdrawn until then, and binds the village for one year.
- A pledge to keep the same calendar uses up a persuasion too. Unused ones don't carry over.
- Taking back a month never moves a pledge to another year. Once January is taken back, this year's
  pledges can be changed again, and the dialog, the map's stars and the persuasions left are this
  year's. Any for next year wait: they're saved and shown in the village's panel, and can be changed
  again once January has been played.
- A refusal names, in river order, the three villages whose pledges can be withdrawn. The Calendars
  map's ★ also marks a village that was persuaded for the year under way, which can't be freed once
  January has been played.
- After `0`, the notice says that the village's pledge is withdrawn or that it had none, and for
  which year. If it has one waiting for next year, the notice says that this stands.
- A `u` with nothing to take back leaves a past year's map on the screen. While the months are
  running, `u` stops them and takes back the last one.
- All villages copy at once, from the year just ended, so an example travels one neighbor a year.
- Among neighbors who tie for best, one with the village's own calendar comes first, and then the
  first on the river.
- Harvests are compared as the whole baskets per field that the screen shows, fertilizer included.
- In the current year's panel, a village and each neighbor have this year's calendar and months, and
  then last year's calendar with its harvest, which no pledge changes. Year 1 has no such part.
- Officials can't order a village to do anything. They press only with a quota, a levy and
  fertilizer.
- A levy lowers only the valley's average, and never a village's own harvest.
- The lake is the only source of water. Rain on the map is scenery, and unused water runs to the sea.
- A weir is set in tenths. A measure that can't be divided goes east.
- A weir has a usual share, and any month may have its own, which counts instead. The plan repeats
  every year, so a change to a month already played counts from the next, unless that month is taken
  back. A new game clears it.
- On the map, a turn changes whichever share counts this month. On the plan's page, a month that's
  turned has its own share, even if that equals the usual one. A turn past 0 or 10 changes nothing.
- The plan's cursor starts on this month, at the picked weir or else the first, each time that the
  page opens. Moving it picks nothing on the map. Only unplayed months show who would go short.
- The plan and the forecast open from the map and from each other, are about the current year, and
  close to the current map. No month is played on them. Once the valley is over, their keys say so.
- The forecast is the year's report under another title, but says that a valley "would be" won or
  lost.
- The numbers beside a pledge are for the year that it counts for, with the plan and the other
  pledges kept. There are none if the valley would end first, though the pledge is still taken.
- If three others have pledged, a village's five calendars say "would refuse" and have no numbers,
  since it wouldn't plant them (rules 8 and 10). Leaving it alone still has its numbers.
- With 16 colors, each stage has one pair of colors of its own, on the map, in the legend and in the
  calendars' months, and none has the warnings' red behind it. Terraces have no shadows there, and
  dry fields aren't tinted. The other maps have black marks. Scenery needn't show.
- The map's key line has shorter words where the terminal is too narrow for all of them.
- Nothing is random. A valley brings the same troubles each time, and announces them a year ahead.
- A valley ends as soon as it's won, or too few years are left to win it. A lost one can be retried.
- Only the current valley's history is kept. Starting a new game asks first, and can't be undone.
- A save counts as unreadable if it breaks the game's rules, as with more or less rice than a village
  has planted by that month, or a harvest before a crop was ripe.
- An edited save that keeps the rules, such as with all its pests removed, is played as it stands.
- If a move can't be saved, the screen says so and play goes on. The save is tried again at the next
  move and on quitting, and the exit code is 1 if it still fails.
- While the terminal has under 80 columns or under 24 rows, every page and dialog says "Needs 80 by
  24", as far as there's room. From 40 by 12 up, "Not saved" can be seen along with it.
- The save counts as replaced unless it's, to the byte, what the game last loaded or put there, even
  by a save that reported a failure. So an older copy of the same campaign counts as replaced. Moves
  then count as not saved until it's removed or the game's own save is put back. The next start
  carries on from whatever is there.
- `q` doesn't ask first, or keep a second copy of moves that weren't saved.
