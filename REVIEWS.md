# Reviews

## 2027-01-08, after "Take back a move with u"

No bug to fix. Two cases are for the owner to decide.

**Tried,** in the built program on a terminal:
- All 40 par walks, with random detours that were then taken back: 2,316 presses of u, from the
  street and the flat shirt, and after paging, watching or the list. Each put back the earlier
  screen exactly, colors included, and each walk then earned its star.
- 10,000 beats in Asha's powder, and turning and ducking under powder and water at Grandmother's,
  all taken back. The u's timed at the far end took about 30 ms at most.
- The clock after u, p, tab, r and w; terminals from 1 by 1 to 300 by 100; pasted and modified keys.
- Files of bests that were empty, cut short, doubled, other JSON, reached through a link, replaced
  during a game or impossible to write; no home folder; and 12 games arriving at once. No best was
  lost. A read-only file wasn't tried, since the review ran as root.

**For the owner to decide:**
1. **The step that arrives can't be taken back** (the open question in NOTES.md). Walk the ticket's
   case 7 and press u: nothing changes. So one stray step into the door, with a friend still to
   catch, means crossing the whole town again, which is what the ticket set out to cure. It says
   that u works on the flat shirt, but rule 5 says that the shirt stays as it is after arriving.
2. **When a save fails, "New best!" ignores what other games have saved.** Start two games with the
   same missing file. In the first, arrive in town 1 with 8 in 94. Stop the second from writing (I
   set its limit on file size to 0), and arrive there with 4 in 90. It says "New best! 4 in 90",
   though the file is readable and holds 8 in 94. NOTES.md says that the file is read on each
   arrival and that "New best!" has to beat it, which would give "Best: 8 in 94 ★". The ending does
   say "Bests not saved", nothing is lost, and the next save that works puts it right. It isn't
   listed as a bug, since the ticket is content with how bests are read and saved today.

## 2027-01-08, a second look, where the first didn't go

One small bug, and two more cases for the owner to decide.

**Bug: on some terminals with 256 colors, two pairs of friends have the same color.**
- Input: with `TMUX` unset, run `TERM=screen-256color tmp/main` and press enter. That's a usual
  setting in GNU screen, or after ssh from tmux. `screen.xterm-256color` does the same, and
  `COLORTERM=truecolor` doesn't help. I saw it in tmux with `TMUX` unset, and didn't run screen or ssh.
- Right answer: eight different colors. README.md asks for "256 colors to tell all eight friends'
  powder apart", and this terminal has them (`tput colors` prints 256).
- What it did: it drew in 16 colors, with no warning. Asha's pink and Farid's purple are both bright
  magenta (color code 95), and Esha's orange and Gauri's red are both bright red (91). With `TMUX`
  set, or with `xterm-256color` or `tmux-256color`, all eight differ.

**Tried,** in the built program on a terminal, with nothing else found:
- 52,678 moves that linger in clouds, water and behind carts, over all 40 towns, against a separate
  model of the rules. The tip, the forecast, the news, the friends' standings and the patches' labels
  matched on every beat, and so did the endings' scores, and 1,851 pages with their totals.
- The tips about shelter, water and the door, against each town's map. Opening towns 2 to 40 from
  the list took 3 ms at most, and a move after 30,000 beats in a cloud took 12 ms.
- Saves that were killed at four points, signaled, held up by another game, or given a full, failing
  or read-only disk or file (by injecting the errors). No saved best was lost, each save that failed
  said so, and the next one worked.
- Odd file names, options and home folders; dangling and looping links; and a folder, link or pipe
  that's put in place during a game.
- q and Ctrl-C typed right behind the step that arrives, signals, closing the terminal, Ctrl-Z and
  fg, no terminal at all, and 16 values of `TERM`.

**For the owner to decide:**
1. **A best that couldn't be saved is tried again only on the next arrival, and not on quitting.**
   Let one game's save take 3 s, and meanwhile arrive in town 2 with 8 in 112 in another that shares
   the file. After 2 s it says "Bests not saved". Quit once the file is free again, and that star is
   gone. This is as NOTES.md has it, but the only way to keep the star is to cross a town again.
2. **Town 39's last tip can mislead.** Paused there, press right 7, down, right 2, up, right 8, up,
   right, up, right 6, down 2, right 2, up 2, right 6, down 2, right 8, down 2, right 4, up 3,
   right 28, down and right 5. The tip is "No one else stands between you and the door.", and the
   forecast is "In 7 beats: Hari's teal on your whole back." It isn't listed as a bug, since Hari
   does stand behind you, and his cloud reaches only the stretch's first column, at strength 1.
