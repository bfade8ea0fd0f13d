# Notes

## Rules that must always hold
1. Powder lands only on the parts of my shirt that face it and aren't sheltered.
2. Every patch keeps the colors it received, in the order it received them. Paging from its first
   page to its last shows them all, once each and in that order.
3. A friend counts only if their color is still the strongest on at least one patch.
4. A patch's totals are the sums of its list. It's labeled with a friend exactly when their total is
   above every other one shown.
5. Water only runs colors between neighboring patches, and never makes a color from nothing.
6. I never walk through a house, a cart or a person, and once I arrive my shirt stays as it is.
7. If the game says where a cloud will land and I hold still, that's where it lands.
8. Whatever I take back, my walk and my shirt are exactly those of a new walk that made only the
   moves that remain. The other moves' colors were never received.
9. Watching, or looking at the flat shirt or the list, never changes my walk, my shirt or any best.
   Taking back a move or beginning a new walk is more than looking.
10. In every town, making the watched moves myself arrives with all eight friends in exactly par.
11. A saved best never gets worse or goes missing, however I leave, and even if two games share the
    file or one is killed while saving.
12. "New best!" shows exactly when my score beats both the best that the game knew and the one that
    could be read from the file as I arrived.
13. Where TERM says 256 colors and color isn't turned off, all eight friends' colors differ.

## Other rules
These are the ones that neither SPEC.md nor README.md gives.

### Moves and time
- Every beat is one move, even a blocked step or a beat that passed by itself. Pausing, tab, picking
  and paging aren't moves. There's no time limit, and you may walk back.
- Time stops on the welcome screen, on a flat shirt, on the list of towns and while the terminal is
  too small.
- Starting over or choosing a town leaves a paused game paused.
- There's no noticeable wait for u, even after 10,000 beats.
- There's no redo, and no way back into the walk before starting over or choosing a town.
- u leaves the picked patch picked. It does nothing on the welcome screen, on the list or while
  watching. The key line names it even on beat 0, and leaves it out after arriving.

### Clouds
- Everyone throws on a steady beat, and never runs out.
- Carts and people don't stop a cloud, and the wisps behind it are only for show.
- A cloud lands on every beat that you're in it, and on the same side however you stepped into it.
- A throw is full, high, low or lobbed. Ducking hides the hem and lowers the other patches by one,
  and you can walk while ducking.
- A cart shelters only the square just downwind of it.
- When several clouds land on one beat, friends come in alphabetical order, and then water.
- Water washes nothing out, and the patch that a color runs from loses none.

### Screens
- The shirt's left and right are the wearer's.
- A tied patch is "mixed". In the street, a label shows a total of 1,000 or more as `≥1k`.
- While the game is paused, the street shows "Paused", which hides nothing else.
- On the flat shirt, the picked patch's label is in brackets, and stands out from the backdrop and
  from the cloth.
- A page begins with "N earlier" and ends with "N later", unless N is 0, and marks the colors that
  came by water with ≈. Paging still works after arriving.
- Every page comes with the patch's exact totals, one for each friend who has color there, in that
  color. A white patch has none.
- At 80 by 24, the shirt, eight totals of five digits, a full page and the key line all fit.
- The watched walk has its own pause, picked patch and page. On its flat shirt, space does nothing.
- Coming back from watching or from the list leaves my picked patch and page as they were.
- Outside tmux, a TERM such as `screen-256color` gets 256 colors even if COLORTERM says true color.

### Towns
- Each town is the same every time. No two share their streets, or their order of friends from west
  to east.
- Each of towns 2 to 40 has all eight friends once, at least four of whom throw the same way; carts
  that give shelter; at least two children with water, one of whom can't be avoided; a door 60 to
  110 steps away by the shortest way; and named stretches, each with a tip.
- Par is at most one and a half times the fewest steps to the door. Town 1's is 94.
- The list has four columns of ten, and the pick stops at its edges. Enter begins a new walk even in
  the current town.

### Bests
- Only my own arriving sets a best, even with no friends.
- The file is read when the game starts, on each arrival, and again when that save's turn comes. So
  that's when another game's bests show up, on the ending and in the list. If the file is damaged or
  can't be read, the game goes by the bests that it knows.
- A file is damaged if it isn't in the game's format, is empty, or has a number out of range.
- Every arrival tries to save all of this run's bests, and "Bests not saved" goes once that works.
  A file that can be read but not written is found out on arriving.
- Bests aren't saved if the file's folder is missing, if there's neither `--bests` nor a home folder,
  or if another game keeps the file busy for 2 s.
- Leaving is q on any screen, Ctrl-C, SIGTERM, SIGINT, SIGQUIT or closing the terminal. It touches no
  file, except to try a failed save again by the same rules.
- The game's screen stays up during that save, and a signal lets it finish before ending the game.
  `holi: bests not saved` goes to standard error once the terminal is put back, and doesn't change
  the exit status.
