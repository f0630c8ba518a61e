# Water for the Terraces

This is a terminal game about the water temples of Bali. A river runs down a mountain, through
villages that each plant rice by a calendar. Neighbors who rest their fields together starve the
pests, but planting together strains the river.

You speak for the temples. You divide the river at its weirs, and you can persuade three villages a
year to plant a calendar of your choice. At New Year, each of the others copies its best neighbor,
if that one harvested more per field. So one good example can travel a whole valley.

A year earns a festival if the valley's harvest is good and no village goes hungry, and enough
festivals win the valley. A campaign has three valleys, which bring droughts, outbreaks of pests,
and officials who want nonstop planting.

## How to play

    stet build
    tmp/main                    # carries on your campaign, or starts one
    tmp/main --saves tmp/other  # keeps another campaign in that folder

The game needs a UTF-8 terminal of 80 by 24 or more, and looks best in color. On a smaller one it
says so, and plays on. Every move is saved, in `$XDG_DATA_HOME/terraces` or else
`~/.local/share/terraces`.

| Key | What it does |
|-|-|
| Arrows, Tab | Pick a village or a weir. |
| `<` `>` | Send more of the weir's water west or east. |
| `w` | Plan each weir's months, and see who would go short. |
| `f` | Forecast this year's report. |
| `p` | Persuade the village to plant a calendar, and see what each would bring. |
| Space, `y` | Play one month, or the rest of the year. |
| `u` | Take back the last month played. |
| `m` | Change the map to fields, water, pests, calendars or harvest. |
| `[` `]` | Show the map of an earlier or a later year. |
| `h`, `r` | Show the history of every harvest, or last year's report. |
| `g`, `?` | Show this valley's goal, or the rules. |
| `n` | Start this valley again, or go on once it's won. |
| `q` | Quit, or close a dialog if one is open. |

Each weir has a usual share, and any month may have its own, which counts instead. The plan repeats
every year. On the map, `<` and `>` turn whichever share counts this month. On the plan's page, the
arrows pick a cell, `<` and `>` turn it, and `0` returns a month to the usual share. Enter or Esc
goes back to the map.

On the map, each `u` takes back one more month, as far as January of this year or the month in which
you last started the program. Your plan stays as it's now set, and each pledge stays with the year
that it was made for. A year that has ended is final.

## A first year in the Petanu
Start a new campaign in a folder that you haven't used, and press the keys in the table.

    stet build
    tmp/main --saves tmp/first-year

| Keys | What they bring |
|-|-|
| Enter | The briefing closes, and the map opens with the upper weir picked. Its `7▲3` means that seven tenths of the water go west. Pejeng and Bedulu, in the east, are marked `dry`. |
| `f` | The forecast says that if you did nothing, the valley would have 122 baskets a field, and Bedulu only 39. That earns no festival. |
| Enter `>` `>` `>` | Back on the map, the weir turns to `4▲6`. |
| Tab `p` `2` | "Sebatu will plant Middle in year 1." |
| Tab `p` `2` | "Kedisan will plant Middle in year 1." |
| Tab Tab `>` | The lower weir, Gunung Kawi, turns to `4▲6` too. |
| Tab Tab `p` `2` | "Pejeng will plant Middle in year 1." Five of the eight villages now rest their fields together. |
| `y` | The twelve months play by themselves, and end with the report below. |

    Year 1 in the Petanu valley (calm)
    ✓ The valley has 158 baskets a field. It needs 155.
    ✓ The poorest village, Bedulu, has 121. It needs 110.
    The temples hold a festival! You need 3 more, and have 5 years left.

    Village  Calendar  Harvest  Thirst  Pests   In year 2
    Sebatu   Middle        194       0     -6   M stays: no neighbor did better
    Kedisan  Middle        174       0    -26   M stays: no neighbor did better
    Pujung   Late          170       0    -30   M copies Sebatu (194)
    Manuaba  Middle        158       0    -42   M stays, like Kedisan (174)
    Pejeng   Middle        154       0    -46   M stays, like Kedisan (174)
    Petulu   Middle        166     -29     -5   L copies Pujung (170)
    Mas      Rains         130       0    -70   M copies Manuaba (158)
    Bedulu   Early         121     -30    -49   M copies Pejeng (154)

The last column shows your example traveling. Pujung, Mas and Bedulu take up Middle without being
asked, because a neighbor did better with it. Press Enter to go on to year 2, or `q` to quit.

## What's proved
Everything in this section is proved. It holds in any game, new or loaded, unless the program
crashes or hangs. It's about the game's moves, and not about the keys or the screen.

- **Water.** What the villages take, and what reaches the sea, add up to what the lake gave. Each
  place receives exactly what those above passed on. A village takes what its fields need if that's
  there, and every weir takes nothing and divides as the plan says. Each crop grows on just what
  its village took: with all its water it loses nothing to thirst, and with none it loses at least
  30 baskets that month, or dies.
- **The plan.** A weir divides by the month's own share if it has one, and otherwise by the usual
  one. Setting one share changes no other. Playing a month or taking a pledge changes none. In a new
  game, every month has the usual share.
- **Forecasts.** Playing a month never changes the year's forecast, and the year ends exactly as
  foreseen. If a pledge is given numbers, the village agrees to it, and they come true if you change
  nothing more. Opening the plan, the forecast or a pledge's dialog leaves the game as it was.
- **Copying.** In every year after the first, a village that wasn't persuaded has the calendar of a
  best neighbor who harvested strictly more, or keeps its own if none did. Every such switch has a
  neighbor recorded for it, with that neighbor's real harvest. Neighbors are always mutual.
- **Persuasion.** At most three villages are persuaded in a year, and a village refuses only if you
  have no persuasions left. A persuaded village plants as it pledged, for just that year. No
  calendar changes once its year has begun, unless January is taken back.
- **Pests.** If a village and all its neighbors rest for a month, it's left with at most a fifth of
  the worst infestation among them, or the 1% that always survives. The exception is an outbreak,
  which brings its village a plague. New Year leaves the pests as they are.
- **Harvests.** Every basket that a village's calendar has planted is standing, harvested, or lost
  to thirst or to pests, and none is harvested before it's ripe.
- **Time.** Months pass one at a time, and none is played once the valley is won or lost. No move
  changes a year that has ended.
- **Taking back.** The date and every village go back to a copy of the game from a month earlier.
  Your plan and next year's pledges stay, and January gets its own pledges back. If you play the
  months again with the plan that they first had, and change nothing else, the game is just as it
  was. Nothing is taken back in January, or once the valley is over.
- **Saves.** Play never leads to a game that would be refused as breaking the rules. Nothing is
  saved until a folder has been locked, and a save has been read or found missing.

## What's checked as it runs
A save is refused when it's read if it breaks the rules of copying, persuasion or harvests above, or
was played on after its valley was won or lost. Its months aren't replayed, so an edit that keeps
those rules, such as to a village's pests, is accepted.

## What's only tested
Nothing in this section is proved. The tests try it on chosen and generated games.

- **The rules as a whole.** Water, rice, pests, copying, levies and festivals agree with a plain
  model (src/model.tests), in every month of one game in each valley and in generated play. That
  covers what droughts, outbreaks and quotas do.
- **Water.** The lake gives, and each field needs, the amounts that the model has.
- **Forecasts.** The pledge's dialog is right when it says that a village would refuse, or that the
  valley would end first. Looking ahead writes no save.
- **Copying.** A village's neighbors are those that the river and the footpaths join to it. A tie
  goes to its own calendar, and then to the first neighbor on the river.
- **Persuasion.** The persuasions that you have left are counted rightly, and you're turned away
  when there's no year left to plan. The notices about pledges are true and fit on 80 columns, and a
  refusal names just the villages that can be freed.
- **Pests.** They breed on rice as fast as the model says, and every neighbor passes on a share of
  its pests each month. An outbreak strikes the village that was announced.
- **Winning.** A valley is won or lost when it should be. Each valley can be won, and none is won by
  doing nothing or by only sharing its water by fields.
- **Taking back.** The right copy of the game is kept for each month, among any other moves, and
  none is kept after a restart.
- **Saves.** Every kind of move is saved, and a campaign comes back after a quit, a kill or a
  failing disk. A save from the first release is still read. A damaged one is left alone, and so is
  one that's replaced during play, even by a backup from one move before. The folder that's locked
  is the one with the save, and it stays locked, so a second copy of the game can't play there.
- **The keys.** Each key makes the move that it should, and the first year above goes as shown.
- **The screen.** In one game that lasts through all of each valley's years, the reasons and numbers
  on the maps, panels, reports, history, plan, forecast and pledge's dialog are the real ones, and
  they fit on 80 by 24. In the panels, reports and history, a harvest follows the letter of the
  calendar that earned it.
- **Colors.** With 16 colors, 256 or more, every mark of a terrace, name, letter, note and stream
  differs in color from its background. With 16, the five stages differ from each other and from the
  warnings. With none, blank terraces show a shortage on the Water map.
- **Small terminals.** Every page warns of a terminal that's too small. At 40 by 12 or more, that
  warning never hides the one about a failed save.
