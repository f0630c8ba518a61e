# Notes

## Rules that must always hold
1. Water taken upstream is missing downstream, and none appears from nowhere.
2. A village left to itself switches only to the calendar of its best neighbor, and only if that
   neighbor really did better per field.
3. I can always see whom a village copied and why, or I'm told that the terminal is too small. The
   numbers that I'm shown are the real ones.
4. I can persuade only a few villages each year, and those that I persuade do as they promised.
5. Neighbors who rest their fields together starve the pests.
6. My campaign comes back as I left it. The game never writes over a save that it can't read, or one
   that something else has put there during play.
7. Every valley can be won, and none is won by doing nothing.
8. Wherever a harvest is shown with a calendar, I can see which calendar really earned it.
9. Every month, each weir divides as my plan says.
10. A forecast comes true, to the basket, if I change nothing more. So do the numbers beside a
    pledge that I choose.
11. Looking ahead never changes my campaign or its save.
12. If I take back months and play them again, changing nothing, with the plan that they were first
    played with, my campaign is just as it was.
13. A year that has ended never changes.
14. What a notice tells me about my pledges is true, and its advice works.
15. I can see every village's terraces, however many colors my terminal has. The exception is a
    village that's short of water on the Water map. Its terraces are blank, since that's how a
    shortage shows without colors.

## Other rules

### Pledges
- A pledge made before January is played counts for that year, and any later one for the next. It
  can be changed or withdrawn until its year's January is played.
- A pledge to keep the same calendar uses up a persuasion too. Unused ones don't carry over.
- Once January is taken back, the dialog, the map's stars, the persuasions left and a refusal are
  about this year's pledges again. Any for next year wait until January has been played. Meanwhile
  they're saved and shown in the village's panel, and the notice after `0` says that they stand.
- A refusal names, in river order, the three villages whose pledges can be withdrawn. The Calendars
  map's ★ also marks a village that was persuaded for the year under way, which can't be freed once
  January has been played.
- After `0`, the notice says that the village's pledge is withdrawn or that it had none, and for
  which year.
- The numbers beside a pledge are for the year that it counts for, with the plan and the other
  pledges kept. There are none if the valley would end first, though the pledge is still taken. If
  three others have pledged, the five calendars say "would refuse", and only leaving the village
  alone has numbers.

### Copying and harvests
- All villages copy at once, from the year just ended, so an example travels one neighbor a year.
- Among neighbors who tie for best, one with the village's own calendar comes first, and then the
  first on the river.
- Harvests are compared as the whole baskets per field that the screen shows, fertilizer included.
- Officials can't order a village to do anything. They press only with a quota, fertilizer and a
  levy, which lowers the valley's average and never a village's own harvest.

### Water and the plan
- The lake is the only source of water. Rain on the map is scenery, and unused water runs to the
  sea.
- A weir is set in tenths, and a turn past 0 or 10 changes nothing. A measure that can't be divided
  goes east.
- A change to a month already played counts from the next year, unless that month is taken back.
- On the plan's page, a month that's turned has its own share, even if that equals the usual one.
- The plan's cursor starts on this month, at the picked weir or else the first, each time that the
  page opens. Moving it picks nothing on the map. Only unplayed months show who would go short.
- The plan and the forecast open from the map and from each other, are about the current year, and
  close to the current map. No month is played on them. Once the valley is over, their keys say so.
- The forecast is the year's report under another title, but says that a valley "would be" won or
  lost.

### The campaign
- Nothing is random. A valley brings the same troubles each time, and announces them a year ahead.
- A valley ends as soon as it's won, or too few years are left to win it.
- Only the current valley's history is kept. Starting a new game asks first, and can't be undone.
- A `u` with nothing to take back leaves a past year's map on the screen. While the months are
  running, `u` stops them and takes back the last one.

### The screen
- In the current year's panel, a village and each neighbor have this year's calendar and months, and
  then last year's calendar with its harvest, which no pledge changes. Year 1 has no such part.
- The map's key line has shorter words where the terminal is too narrow for all of them.
- While the terminal has under 80 columns or under 24 rows, every page and dialog says "Needs 80 by
  24", as far as there's room.
- With 16 colors, each stage has one pair of colors of its own, on the map, in the legend and in the
  calendars' months, and none has the warnings' red behind it. Terraces have no shadows there, and
  dry fields aren't tinted. The other maps have black marks. Scenery needn't show.

### Saves
- If a move can't be saved, the screen says "Not saved" and play goes on. The save is tried again at
  the next move and on quitting, and the exit code is 1 if it still fails.
- The save counts as replaced unless it's, to the byte, what the game last loaded or put there, even
  by a save that reported a failure. So an older copy of the same campaign counts as replaced. Moves
  then count as not saved until it's removed or the game's own save is put back. The next start
  carries on from whatever is there.
