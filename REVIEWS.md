# Reviews

## 2027-01-07, at 19c6a75
I found one bug, in saving. I found none in the rules of play or in taking back a month.

### Bug: a backup that's restored one move later is overwritten without a word
1. Start with `--saves DIR`, and play to April of year 2.
2. With the game still running, `cp DIR/campaign.json backup.json`.
3. Press `n`, Enter and Enter, which starts the valley again.
4. Think better of it, and `mv backup.json DIR/campaign.json`.
5. Press Space, and then `q`.

**The right answer:** the restored file is left alone, the screen says "Not saved", and the exit code
is 1. NOTES.md says "If something else replaces the save during play, it's left alone", and README.md
says the same.

**What it did:** Space wrote the new game over the restored campaign, with no warning, and the exit
code was 0. The next start is in February of year 1, and the campaign is gone.

It's a narrow case. With a second move after step 3, such as `<`, the restored file is left alone as
it should be. The one move can be an ordinary one too: copy the save, press Space, copy it back and
press Space, and it's overwritten.

### For the owner to decide
These are as README.md or NOTES.md describes them, but could hurt a player.
- **A pledge that waits can't be withdrawn, and the game can seem to say that it was.** Pledge Pujung
  in February, press `u`, and then `p` and `0` on it. The game says "Pujung is left to itself.",
  which is true only of this year. Next year's pledge stands, and only Pujung's panel and the
  forecast show it. Should the notice mention it?
- **Moves that can't be saved are lost on quitting.** If the save is replaced, or its folder is
  deleted, the screen says "Not saved". But `q` doesn't ask first, and the moves aren't kept anywhere
  else. If no move follows the deleting or replacing of the save, there's no warning at all, and the
  exit code is 0. Should quitting keep a copy?
- **Damage that keeps the rules isn't noticed.** A save with a weir's 7 changed to 1, or with every
  village's pests at 1%, is played as it stands. Is that still what you want?

### What I tried
All of it was on the built program, on a pseudo-terminal.
- About 50,000 random moves through all three valleys, won and lost, against a separate model of the
  rules. They included 9,700 months taken back (960 of them Januaries), pledges for both years,
  changes to the plan, and 1,800 quits and kills. The saves, the villages' panels, the reports, the
  forecasts and the numbers beside each pledge all agreed with the model.
- `u` while the months run, on a past year's map, after a restart and once a valley is over. Pasted
  text, keys with Ctrl and Alt, and resizing from 1 by 1 to 1000 by 400 in the Ayung's last year.
- Saves that were empty, cut short, doubled, deeply nested, or had an unknown or repeated field. Each
  was refused and left alone.
- Saves and folders that were linked, deleted or replaced during play, a second copy of the game,
  signals after a failed save, and odd values of `--saves` and `XDG_DATA_HOME`. A campaign.json that
  links out of its folder is refused at the start, and a linked folder works.
