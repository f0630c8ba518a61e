# Water for the Terraces

A terminal game about Balinese water temples. A river runs down the mountain through villages that
plant by different calendars. Neighbors who rest their fields together starve the pests, but
planting together strains the river. You turn the weirs, and persuade three villages a year. Each of
the others copies its best neighbor, if that one harvested more per field.

A year earns a festival if the valley's harvest is good and no village goes hungry. Enough festivals
win the valley. There are three, with droughts, outbreaks and officials who want nonstop planting.

## Playing

    stet build
    tmp/main                    # carries on your campaign, or starts one
    tmp/main --saves tmp/other  # keeps another campaign in that folder

It needs a UTF-8 terminal of 80 by 24 or more, and looks best in color. On a smaller one it says so,
and plays on. Every move is saved, in `$XDG_DATA_HOME/terraces` or else `~/.local/share/terraces`.

| Key | What it does |
|-|-|
| Arrows, Tab | Pick a village or a weir |
| `<` `>` | Send more of the weir's water west or east |
| `w` | Plan each weir's months, and see who would go short |
| `f` | Forecast this year's report |
| `p` | Persuade the village to plant a calendar, and see what each would bring |
| Space, `y` | Play one month, or the rest of the year |
| `u` | Take back the last month played |
| `m` | Change the map: fields, water, pests, calendars or harvest |
| `[` `]` | Show the map of an earlier or a later year |
| `h`, `r` | The history of every harvest, and last year's report |
| `g`, `?` | This valley's goal, and the rules |
| `n` | Start this valley again, or go on once it's won |
| `q` | Quit |

Each weir has a usual share, and any month may have its own, which counts instead. The plan repeats
every year. On the map, `<` and `>` turn whichever share counts this month. On the plan's page, the
arrows pick a cell, `<` and `>` turn it, and `0` returns a month to the usual share. Enter or Esc
goes back to the map.

On the map, each `u` takes back one more month, as far as January of this year or the month in which
you last started the program. Your plan stays as it's now set, and each pledge stays with the year
that it was made for. A year that has ended is final.

## What's proved
These hold in any game, new or loaded, unless the program crashes or hangs. They're about the game's
moves. Which move a key makes, and what the screen shows, are only tested.
- **Water.** What the villages take, and what reaches the sea, add up to what the lake gave. Each
  place receives exactly what those above passed on. A village takes what its fields need if that's
  there, and every weir takes nothing and divides as the plan says. Each crop grows on just what
  its village took: with all its water it loses nothing to thirst, and with none it loses at least
  30 baskets that month, or dies. How much the lake gives and a field needs is only tested.
- **The plan.** A weir divides by the month's own share if it has one, and otherwise by the usual
  one. Setting one share changes no other. Playing a month or taking a pledge changes none. In a new
  game, every month has the usual share.
- **Forecasts.** Playing a month never changes the year's forecast, and the year ends exactly as
  foreseen. If a pledge is given numbers, the village agrees to it, and they come true if you change
  nothing more. Opening the plan, the forecast or a pledge's dialog leaves the game as it was. Saying
  that a village would refuse or the valley would end first, and that looking writes no save, are
  only tested.
- **Copying.** In every year after the first, a village that wasn't persuaded has the calendar of a
  best neighbor who harvested strictly more, or keeps its own if none did. Every such switch has a
  neighbor recorded for it, with that neighbor's real harvest, and no move rewrites a year that has
  ended. Neighbors are always mutual. Who they are, and how ties are broken, are only tested.
- **Persuasion.** At most three villages are persuaded in a year, and a village refuses only if you
  have no persuasions left. A persuaded village plants as it pledged, for just that year. No
  calendar changes once its year has begun, unless January is taken back. Counting the persuasions
  that you have left, and turning you away when there's no year left to plan, are only tested.
- **Pests.** If a village and all its neighbors rest for a month, it's left with at most a fifth of
  the worst infestation among them, or the 1% that always survives. The exception is an outbreak,
  which brings its village a plague. New Year leaves the pests as they are. Every neighbor also
  passes on a share of its pests each month, but that's only tested. So are how fast pests breed on
  rice, and which village an outbreak strikes.
- **Harvests.** Every basket that a village's calendar has planted is standing, harvested, or lost
  to thirst or to pests, and none is harvested before it's ripe.
- **Time.** Months pass one at a time, and none is played once the valley is won or lost. Deciding
  that it's won or lost is only tested.
- **Taking back.** The date and every village go back to a copy of the game from a month earlier.
  Your plan and next year's pledges stay, and January gets its own pledges back. If you play the
  months again with the plan that they first had, and change nothing else, the game is just as it
  was. A year that has ended never changes, and nothing is taken back in January or once the valley
  is over. That the right copy is kept for each month, and none after a restart, is only tested.
- **Saves.** Play never leads to a game that would be refused as breaking the rules. Nothing is saved
  until a folder has been locked, and its save has been read or found missing. That it's the same
  folder, that it stays locked, and writing and reading the file, are only tested.

## What's checked as it runs
A save is refused when it's read if it breaks the rules of copying, persuasion or harvests above, or
was played on after its valley was won or lost. Its months aren't replayed, so an edit that keeps
those rules, such as to a village's pests, is accepted.

## What's only tested
- Water, rice, pests, copying, levies and festivals agree with a plain model (src/model.tests),
  in every month of one game in each valley and in generated play. That covers what droughts,
  outbreaks and quotas do, and months that are taken back among other moves and restarts.
- The screen. In one game that lasts through all of each valley's years, the reasons and numbers on
  the maps, panels, reports, history, plan, forecast and pledge's dialog are the real ones, and they
  fit on 80 by 24. In the panels, reports and history, a harvest follows the letter of the calendar
  that earned it.
- With 16 colors, 256 or more, every mark of a terrace, name, letter, note and stream differs in
  color from its background. With 16, the five stages differ from each other and from the warnings.
- A smaller terminal gets a warning on every page, which never hides a failed save at 40 by 12 or
  more.
- The keys. The notices about pledges are true and fit on 80 columns, and a refusal names just the
  villages that can be freed.
- Each valley can be won, and none by doing nothing or by only sharing its water by fields.
- Every kind of move is saved, and a campaign comes back after a quit, a kill or a failing disk. A
  save from the first release is still read, a damaged one is left alone, and so is one that's
  replaced during play, even by a backup from one move before. A second copy of the game can't play
  in the same folder.
