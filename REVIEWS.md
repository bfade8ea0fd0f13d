# Reviews

## 2027-01-08, after "Take back a move with u"

No bug to fix. Two cases are for the owner to decide.

**Tried,** in the built program on a terminal:
- All 40 par walks, with random detours that were then taken back: 2,316 presses of u, from the
  street and the flat shirt, and after paging, watching or the list. Each put back the earlier
  screen exactly, colors included, and each walk then earned its star.
- 10,000 beats in Asha's powder, and turning and ducking under powder and water at Grandmother's,
  all taken back. The u's timed at the far end took about 30 ms at most.
- The clock after u, p, tab, r and w; terminals from 1 by 1 to 300 by 100; pasted and modified keys.
- Files of bests that were empty, cut short, doubled, other JSON, reached through a link, replaced
  during a game or impossible to write; no home folder; and 12 games arriving at once. No best was
  lost. A read-only file wasn't tried, since the review ran as root.

**For the owner to decide:**
1. **The step that arrives can't be taken back** (the open question in NOTES.md). Walk the ticket's
   case 7 and press u: nothing changes. So one stray step into the door, with a friend still to
   catch, means crossing the whole town again, which is what the ticket set out to cure. It says
   that u works on the flat shirt, but rule 5 says that the shirt stays as it is after arriving.
2. **When a save fails, "New best!" ignores what other games have saved.** Start two games with the
   same missing file. In the first, arrive in town 1 with 8 in 94. Stop the second from writing (I
   set its limit on file size to 0), and arrive there with 4 in 90. It says "New best! 4 in 90",
   though the file is readable and holds 8 in 94. NOTES.md says that the file is read on each
   arrival and that "New best!" has to beat it, which would give "Best: 8 in 94 ★". The ending does
   say "Bests not saved", nothing is lost, and the next save that works puts it right. It isn't
   listed as a bug, since the ticket is content with how bests are read and saved today.
