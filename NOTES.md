# Notes

## Open questions
- **What do the owner's label files look like?** The spec names no format. The program reads UTF-8
  lines of `key = text`, with `&` as the marker, and one language in a run.
- **May a working shortcut move to make room for another label?** The spec says that working choices
  are kept and then the rest are assigned, so it never does. The other label is reported instead.
- **What if two pinned labels clash?** "No two labels share a shortcut" and "pinned shortcuts never
  change" can't both hold then. The program names the labels and changes no file.

## Rules that must always hold
1. No two labels that I see together have the same shortcut, whatever its case.
2. A label that's in several menus has one letter that works in all of them, or I'm told that it
   has none.
3. A pinned shortcut never changes.
4. The wording never changes. Only the markers move, and the rest of each file stays as it was.
5. A shortcut that already works stays where it is.
6. No label goes without a shortcut while one of its letters is free.
7. A label file is never left half written, and a run that only checks changes nothing.
