# Notes

## Open questions
- **Who keeps a patch when two colors tie?** SPEC.md asks for "the strongest", so nobody does: the
  patch is "mixed" until one color gets ahead. The other reading is that the later color wins.
- **What makes a color strong?** Here it's the total amount of it on the patch, whatever the order.
- **Does water wash color out?** Here it doesn't. It only spreads color, so a patch's list only grows.

## Rules that must always hold
1. Powder lands only on the parts of my shirt that face it and aren't sheltered.
2. Every patch keeps the colors it received, in the order it received them.
3. A friend counts only if their color is still the strongest on at least one patch.
4. Water only runs colors between neighboring patches, and never makes a color from nothing.
5. I never walk through a house, a cart or a person, and once I arrive my shirt stays as it is.
6. If the game says where a cloud will land and I hold still, that's where it lands.
7. It's possible to arrive wearing every friend's color.
