# Reviews

## 2027-01-07, at b92dad3
This second review looked where the one below didn't. I found one bug, in the map's colors, and no
wrong number on any screen. The code hasn't changed since that review, so its bug is still open.

### Bug: on a 16-color terminal, terraces of green rice vanish from the map
1. Start a new campaign on 80 by 24, with `env -u COLORTERM -u TMUX TERM=xterm tmp/main --saves DIR`.
   `TERM=linux` and `TERM=screen` do the same.
2. Press Enter and Space. It's February, and Sebatu, Pejeng, Mas and Bedulu have green rice.

**The right answer:** their terraces can be seen, as `,,,` like the legend's. SPEC.md has terraces
"changing color as they flood, ripen and lie fallow", and README.md asks only for a UTF-8 terminal of
80 by 24. They can be seen with 256 colors, and even with `NO_COLOR=1`.

**What it did:** all four villages' terraces are blank hillside. The commas, the fields behind them
and the mountain are the very same green (ANSI 32 on 42), so only the names, the river and any "dry"
are left. The marks for heading and fallow are also drawn in their own background's color, in the
legend too, and fallow fields are the same solid red as the warnings "dry" and `**`.

The marks are still in the screen's text, so look at the colors, as with `tmux capture-pane -e`. No
data is lost, and the panel still gives each village's stage.

### For the owner to decide
- **The advice for freeing a persuasion fails on the Calendars map.** Persuade Sebatu in January, play
  the month, persuade three others, and show that map. A fourth refuses with "To free one marked ★,
  press p and 0 there". Sebatu is marked ★ there, for this year. But `p` and `0` on it frees nothing,
  though the game says "Sebatu is left to itself." Only the three with a letter after their star can
  be freed. Should the two stars differ more, or the notice say that there was nothing to withdraw?

### What I tried
All of it was on the built program, on a pseudo-terminal or in tmux.
- 600 games from a separate model, in every year of all three valleys, on terminals from 80 by 24 to
  240 by 70. I read about 11,000 maps (every kind, current and past), 2,200 pages of history, 3,100 of
  the plan and 1,400 weirs' panels. Their names, notes, pledges, footpaths and numbers all agreed with
  the model, nothing was cut short, and looking changed no save.
- 272 sittings of random keys without `u`, beside the build from before that key (9b9fd7e). The saves
  were the same to the byte. Forty saves written by the first release (aa07a65) all opened.
- Terminals with true color, 256 colors, 16 and none.
- Ctrl-Z while the months run, a second copy and a resize while suspended, and then `fg` and `u`.
  Closing the terminal while the months run. Other pages' keys in both dialogs, and a held `p`.
- A limit on file size that's reached at New Year. It said "Not saved", kept December's save whole,
  and exited with 1. A folder named campaign.json is refused. A named pipe there makes the start wait
  with no message, which I don't count, since no player would have one.

## 2027-01-07, at 19c6a75
I found one bug, in saving. I found none in the rules of play or in taking back a month.

### Bug: a backup that's restored one move later is overwritten without a word
1. Start with `--saves DIR`, and play to April of year 2.
2. With the game still running, `cp DIR/campaign.json backup.json`.
3. Press `n`, Enter and Enter, which starts the valley again.
4. Think better of it, and `mv backup.json DIR/campaign.json`.
5. Press Space, and then `q`.

**The right answer:** the restored file is left alone, the screen says "Not saved", and the exit code
is 1. NOTES.md says "If something else replaces the save during play, it's left alone", and README.md
says the same.

**What it did:** Space wrote the new game over the restored campaign, with no warning, and the exit
code was 0. The next start is in February of year 1, and the campaign is gone.

It's a narrow case. With a second move after step 3, such as `<`, the restored file is left alone as
it should be. The one move can be an ordinary one too: copy the save, press Space, copy it back and
press Space, and it's overwritten.

### For the owner to decide
These are as README.md or NOTES.md describes them, but could hurt a player.
- **A pledge that waits can't be withdrawn, and the game can seem to say that it was.** Pledge Pujung
  in February, press `u`, and then `p` and `0` on it. The game says "Pujung is left to itself.",
  which is true only of this year. Next year's pledge stands, and only Pujung's panel and the
  forecast show it. Should the notice mention it?
- **Moves that can't be saved are lost on quitting.** If the save is replaced, or its folder is
  deleted, the screen says "Not saved". But `q` doesn't ask first, and the moves aren't kept anywhere
  else. If no move follows the deleting or replacing of the save, there's no warning at all, and the
  exit code is 0. Should quitting keep a copy?
- **Damage that keeps the rules isn't noticed.** A save with a weir's 7 changed to 1, or with every
  village's pests at 1%, is played as it stands. Is that still what you want?

### What I tried
All of it was on the built program, on a pseudo-terminal.
- About 50,000 random moves through all three valleys, won and lost, against a separate model of the
  rules. They included 9,700 months taken back (960 of them Januaries), pledges for both years,
  changes to the plan, and 1,800 quits and kills. The saves, the villages' panels, the reports, the
  forecasts and the numbers beside each pledge all agreed with the model.
- `u` while the months run, on a past year's map, after a restart and once a valley is over. Pasted
  text, keys with Ctrl and Alt, and resizing from 1 by 1 to 1000 by 400 in the Ayung's last year.
- Saves that were empty, cut short, doubled, deeply nested, or had an unknown or repeated field. Each
  was refused and left alone.
- Saves and folders that were linked, deleted or replaced during play, a second copy of the game,
  signals after a failed save, and odd values of `--saves` and `XDG_DATA_HOME`. A campaign.json that
  links out of its folder is refused at the start, and a linked folder works.
