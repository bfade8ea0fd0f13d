# Notes

## Rules that must always hold
1. Powder lands only on the parts of my shirt that face it and aren't sheltered.
2. Every patch keeps the colors it received, in the order it received them.
3. A friend counts only if their color is still the strongest on at least one patch.
4. Water only runs colors between neighboring patches, and never makes a color from nothing.
5. I never walk through a house, a cart or a person, and once I arrive my shirt stays as it is.
6. If the game says where a cloud will land and I hold still, that's where it lands.
7. In every town, making the watched moves myself arrives with all eight friends in exactly par.
8. Paging from the first page to the last shows every color that the patch received, once each and
   in order.
9. A patch's totals are the sums of its list. It's labeled with a friend exactly when their total is
   above every other one shown.
10. Looking at the flat shirt never changes the walk or the shirt.
11. A saved best never gets worse or goes missing, however I leave, and even if two games share the
    file or one is killed while saving.
12. Watching, or looking at the list, never changes my walk, my shirt or any best.
13. Whatever I take back, my walk and my shirt are exactly those of a new walk that made only the
    moves that remain.
14. Where TERM says 256 colors and color isn't turned off, all eight friends' colors differ.
15. "New best!" shows exactly when my score beats both the best that the game knew and the one that
    could be read from the file as I arrived.

## Other rules
- The shirt has four sides of three patches each. Left and right are the wearer's.
- A color's strength is its total on the patch, whatever the order.
- A tie is nobody's: the patch is "mixed" until one color gets ahead.
- Every move takes one beat, even a step that's blocked. Unless the game is paused, a beat also
  passes after 0.6 s with no move. There's no time limit, and you may walk back.
- Every letter key works in upper case as it does in lower case, on every screen.
- Outside tmux, a TERM such as `screen-256color` gets 256 colors even if COLORTERM says true color.
- While the game is paused, the street screen shows "Paused", which hides nothing else.
- Starting over stays in the same town. That and choosing a town leave a paused game paused.
- Time stops on the welcome screen, on the flat shirt, on the list of towns and while the terminal
  is too small.
- Each town is the same every time. Everyone throws on a steady beat, and never runs out.
- A cloud drifts a square each beat, starts at strength 9 and loses 1 for each square. Houses,
  trees and the door stop it. Carts and people don't, and the wisps behind it are only for show.
- A cloud lands on the side that faces where it came from, however you stepped into it. Each patch
  that it reaches gets its whole strength, on every beat that you're in it.
- Walking straight at a cloud catches it. You can't swap places with it, unless the same thrower's
  next cloud catches you on that beat instead.
- At most one of a thrower's clouds lands in a beat, also when you walk up a jet.
- A throw is full, high, low or lobbed. Ducking hides the hem and lowers the other patches by one,
  and you can walk while ducking.
- A cart shelters only the square just downwind of it.
- Water lands by the same rules as powder. Across each edge of a wet patch, both ways, each color
  makes up half of its gap to the richest neighbor, rounded down. A patch's list marks these with ≈.
- Water washes nothing out, and the patch that a color runs from loses none.
- The second jet at town 1's old arch can't be avoided.
- When several clouds land on one beat, friends come in alphabetical order, and then water.
  The colors that run into a patch from one splash are in their friends' alphabetical order too.
- In the street, a patch's label shows a total of 1,000 or more as `≥1k`.
- On the flat shirt, the picked patch's label is in brackets, and stands out from the backdrop and
  from the cloth.
- The picked patch's list comes in pages of 16, counted back from the latest, so only the earliest
  page can be shorter. A page begins with "N earlier" and ends with "N later", unless N is 0.
- z shows the page before and x the page after, if there is one, both before and after arriving.
  The latest page is shown whenever the flat shirt opens, and whenever another patch is picked.
- Every page comes with the patch's exact totals, powder and water alike: each friend who has color
  there, in that color, strongest first, and alphabetically if equal. A white patch has none.
- At 80 by 24, the shirt, eight totals of five digits, a full page and the key line all fit.
- A friend is "at risk" exactly when they count now, but wouldn't once the forecast clouds had landed.

### Taking back
- Every beat is one move, even one that passed by itself. Pausing, tab, picking and paging aren't.
- A move that's taken back was never made, so its colors were never received (rule 2). Like r, u on
  the flat shirt is more than looking (rule 10).
- u also puts back the line about what last happened, and leaves the picked patch picked.
- There's no redo, and no way back into the walk before starting over or choosing a town.
- On beat 0, u changes nothing, not even the screen or the pause, though the key line names it.
- u does nothing on the welcome screen, on the list or while watching.
- Arriving is final: u does nothing after it, and the key line leaves it out.
- Taking back costs nothing: a walk is scored by the moves that remain.
- There's no noticeable wait for u, even after 10,000 beats.

### Towns
- No two of the 40 share their streets, or their order of friends from west to east.
- Each of towns 2 to 40 has all eight friends once, at least four of whom throw the same way; carts
  that give shelter; at least two children with water, one of whom can't be avoided; a door 60 to
  110 steps away by the shortest way; and named stretches, with tips that are true there.
- Par is the beats of the walk that w shows, and at most one and a half times the fewest steps to the
  door. Town 1's is 94.
- The list has four columns of ten, and the pick stops at its edges. Enter begins a new walk even in
  the current town.

### Bests
- Only my own arriving sets a best, even with no friends. More friends is better, then fewer beats.
- The file is read when the game starts and on each arrival, so that's when another game's bests
  show up, on the ending and in the list. They count whether or not the save works, and so do any
  that are found when its turn comes. If the file is damaged or can't be read, the game goes by the
  bests that it knows.
- A file is damaged if it isn't in the game's format, is empty, or has a number out of range.
- Every arrival tries to save all of this run's bests, and "Bests not saved" goes once that works.
  A file that can be read but not written is found out on arriving.
- Bests aren't saved if the file's folder is missing, if there's neither `--bests` nor a home folder,
  or if another game holds the file for 2 s.
- If the latest arrival's save failed, leaving tries it once more by the same rules: at q on any
  screen, Ctrl-C, SIGTERM, SIGINT, SIGQUIT or closing the terminal. Otherwise leaving touches no file.
- If that fails too, `holi: bests not saved` goes to standard error once the terminal is put back.
  The exit status is the same either way.
- The game's screen stays up during that save. A signal then lets it finish, and ends the game after.

### Watching
- The watched walk has its own pause, picked patch and page. On its flat shirt, time stops and space
  does nothing.
- Coming back from watching or from the list leaves my picked patch and page as they were.
