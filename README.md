# Water for the Terraces

A terminal game about Balinese water temples. A river runs down the mountain through villages that
plant by different calendars. Neighbors who rest their fields together starve the pests, but
planting together strains the river. You turn the weirs, and persuade three villages a year. Each of
the others copies its best neighbor, if that one harvested more per field.

A year earns a festival if the valley's harvest is good and no village goes hungry. Enough festivals
win the valley. There are three, with droughts, outbreaks and officials who want nonstop planting.

## Playing

    stet build
    tmp/main                    # carries on your campaign, or starts one
    tmp/main --saves tmp/other  # keeps another campaign in that folder

It needs a UTF-8 terminal of 80 by 24 or more, and looks best in color. Every move is saved, in
`$XDG_DATA_HOME/terraces` or else `~/.local/share/terraces`.

| Key | What it does |
|-|-|
| Arrows, Tab | Pick a village or a weir |
| `<` `>` | Send more of the weir's water west or east |
| `p` | Persuade the village to plant a calendar |
| Space, `y` | Play one month, or the rest of the year |
| `m` | Change the map: fields, water, pests, calendars or harvest |
| `[` `]` | Show the map of an earlier or a later year |
| `h`, `r` | The history of every harvest, and last year's report |
| `g`, `?` | This valley's goal, and the rules |
| `n` | Start this valley again, or go on once it's won |
| `q` | Quit |

## What's proved
These hold for every call that returns.
- **Water.** What the places on a river take, and what reaches the sea, add up to what the lake
  gave. Each place receives exactly what those above passed on, takes what it needs if that's there,
  and divides the rest as its weir is set. Matching villages and weirs to those places is only tested.
- **Copying.** In every year after the first, a village that wasn't persuaded has the calendar of a
  best neighbor who harvested strictly more, or keeps its own if none did. The neighbor and harvest
  that are recorded as the reason are that neighbor's. Who is whose neighbor, looking up their
  harvests and putting the reason into words are only tested.
- **Persuasion.** At most three villages are persuaded in a year, and a village refuses only if
  three others have pledged. A persuaded village plants as it pledged, and no calendar changes
  once its year has begun.
- **Pests.** If a village and all its neighbors rest, a month leaves it at most a fifth of the worst
  infestation among them, or the 1% that always survives. Passing the right neighbors is only tested.
- **Harvests.** Every basket that a crop could give is standing, harvested, or lost to thirst or to
  pests, and a crop that has all its water loses nothing to thirst.

## What's checked as it runs
A save that breaks the rules of copying or persuasion is refused when it's read.

## What's only tested
- The screen and the keys, including that every report and history fits on 80 by 24.
- Droughts, outbreaks, quotas and festivals.
- Each valley can be won, and none by doing nothing or by only sharing its water by fields.
- A campaign comes back after a quit, a kill or a failing disk. A damaged save is left alone, and a
  second copy of the game can't play in the same folder.
