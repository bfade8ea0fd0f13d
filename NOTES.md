# Notes

## Open questions
- **Who keeps a patch when two colors tie?** SPEC.md asks for "the strongest", so nobody does: the
  patch is "mixed" until one color gets ahead. The other reading is that the later color wins.
- **What makes a color strong?** Here it's the total amount of it on the patch, whatever the order.
- **Does water wash color out?** Here it doesn't. It only spreads color, so a patch's list only grows.
  The patch that a color runs from loses none, so a splash leaves more color on the shirt in all.
- **Should walking up a jet splash you twice a beat?** The jets at the old arch have no gaps, so a
  step toward one passes one cloud and ends in the next. Here only the second lands, as if you'd
  stood there. The other reading is that both do.
- **Should the flat shirt show a patch's whole list?** The patch keeps it all, but the screen shows
  the latest 16 and counts the rest. A walk that lingers passes 16 easily. Showing more needs a key
  to page through them.
- **Should the game be playable with fewer than 256 colors?** With 16, Asha looks like Farid and
  Esha like Gauri. With NO_COLOR, stained ground doesn't show, and a wisp can look like a cloud.

## Rules that must always hold
1. Powder lands only on the parts of my shirt that face it and aren't sheltered.
2. Every patch keeps the colors it received, in the order it received them.
3. A friend counts only if their color is still the strongest on at least one patch.
4. Water only runs colors between neighboring patches, and never makes a color from nothing.
5. I never walk through a house, a cart or a person, and once I arrive my shirt stays as it is.
6. If the game says where a cloud will land and I hold still, that's where it lands.
7. It's possible to arrive wearing every friend's color.

## Other rules
- The shirt has four sides of three patches each. Left and right are the wearer's.
- Every move takes one beat, even a step that's blocked. Unless the game is paused, a beat also
  passes after 0.6 s with no move. There's no time limit, and you may walk back.
- Letter keys work only in lower case.
- Starting over leaves a paused game paused.
- Time stops on the welcome screen, on the flat shirt and while the terminal is too small.
- The town is the same every time. Everyone throws on a steady beat, and never runs out.
- A cloud drifts a square each beat, starts at strength 9 and loses 1 for each square. Houses,
  trees and the door stop it. Carts and people don't, and the wisps behind it are only for show.
- A cloud lands on the side that faces where it came from, however you stepped into it. Each patch
  that it reaches gets its whole strength, on every beat that you're in it.
- Walking straight at a cloud catches it. You can't swap places with it, unless the same thrower's
  next cloud catches you on that beat instead.
- A throw is full, high, low or lobbed. Ducking hides the hem and lowers the other patches by one,
  and you can walk while ducking.
- A cart shelters only the square just downwind of it.
- Water lands by the same rules as powder. Across each edge of a wet patch, both ways, each color
  makes up half of its gap to the richest neighbor, rounded down. A patch's list marks these with ≈.
- The second jet at the old arch can't be avoided.
- When several clouds land on one beat, friends come in alphabetical order, and then water.
  The colors that run into a patch from one splash are in their friends' alphabetical order too.
- In the street, a patch's label shows a total of 1,000 or more as `≥1k`.
- The flat shirt shows a patch's latest 16 colors, and counts the earlier ones.
