# Notes

## Open questions
- **What do the owner's label files look like?** The spec names no format. The program reads UTF-8
  lines of `key = text`, with `&` as the marker, and one language in a run.
- **Which placeholders and escapes do the labels use?** Only those under "Other rules" are
  protected. `% d`, `[name]`, `@name@`, and a hint that follows spaces or `\a`, are read as wording
  and may get a marker. `&\u00c9chelle`, `%d&mm` and `&Nom;Prénom` may work in the owner's toolkit,
  but are refused.
- **May a working shortcut move to make room for another label?** The spec says that working choices
  are kept and then the rest are assigned, so it never does. The other label is reported instead.
- **What if two pinned labels clash?** "No two labels share a shortcut" and "pinned shortcuts never
  change" can't both hold then. The program names the labels and changes no file.

## Rules that must always hold
1. No two labels that I see together have the same shortcut, whatever its case.
2. A label that's in several menus has one letter that works in all of them, or I'm told that it
   has none.
3. A pinned shortcut never changes.
4. The wording never changes. Only the markers move, and the rest of each file stays as it was.
5. A shortcut that already works stays where it is.
6. No label goes without a shortcut while one of its letters is free.
7. A label file is never left half written, and a run that only checks changes nothing.

## Other rules
- An existing marker on an accented letter or a symbol, as in `&?`, works unless it clashes. A new
  marker only goes on a letter or a digit, and never on a Chinese, Japanese or Korean character.
- É and é are one shortcut, however they're encoded, and e is another. I, i, İ and ı are all one.
- No marker goes in a placeholder (`%s`, `%1`, `%1!s!`, `$name`, `{name}`), an escape (`\n`, `\xe9`,
  `\u00e9`), an HTML tag or comment, or the hint after a tab or `\t`. Nor does one go where it would
  spell an entity, as `&amp;`.
- A placeholder runs to the end of its word, so `%dmm` has no letter to mark and `%s-Datei` has five.
- `<Aucun>` is wording. It's a tag if its name is a common one, such as `b` or `br`, or if it has a
  slash at either end, an attribute or an end tag.
- Where labels clash, as many as possible keep their familiar letter. A letter that's kept isn't
  marked down for its accent or its place in the word.
- The start of a lowercase word of one or two letters, such as "de", ranks below other words' starts.
- A label that gets no shortcut loses its marker, and every menu that it's in is called crowded,
  unless it has no letters at all.
- A label in a menu is refused if its `&` may be part of the wording: it has two markers, an HTML
  entity, or a marker on a space, a placeholder or nothing. A lone `R&D` is read as a marker on D.
- A key that's defined twice, or that's in a menu and in no label file, is refused. So are a key
  that's twice in one menu, two menus with one name, and a list with no menus.
- The same files always get the same letters, and a second run changes nothing.
- A file with no changes isn't written.
