# Notes

## Rules that must always hold
1. No two labels that I see together have the same shortcut, whatever its case.
2. A label that's in several menus has one letter that works in all of them, or I'm told that it
   has none.
3. A pinned shortcut never changes.
4. The wording never changes. Only the markers move, and the rest of each file stays as it was.
5. Without `--released`, a shortcut that already works stays where it is.
6. No label goes without a shortcut while one of its letters is free.
7. A label file is never left half written, and a run that only checks changes nothing.

With `--released`, an unpinned label *wants* the letter that it shipped with, if its marker is on
that letter or a new marker could go on it.

8. A label gets the letter that it wants, unless it's visible with a label that's pinned on that
   letter or wants it too.
9. I'm told of every released letter that a label in my menus loses.
10. No label is off a letter that it wants while that letter is free. No marker leaves a letter that
    stays free, except to go to its released one.

A label's letter is *the program's choice* unless its marker was already on it, or it wants it.

11. The program never chooses a letter of `--avoid` for a label while one of its other letters is
    free.

In every run:

12. No pin or released letter in a file that I name is silently ignored. Two lines that were joined
    into one count as one label, as the limits in README.md say.
13. No marker is ever saved inside a tag, or in a style, a script or a title, as the rules below
    define them.

## Other rules
- **Letters.** A new marker only goes on a letter or a digit, and never on a Chinese, Japanese or
  Korean character. An existing one on an accented letter or a symbol, as in `&?`, works unless it
  clashes. É and é are one shortcut, however they're encoded, and e is another. I, i, İ and ı are one.
- **Notations.** No marker goes in a placeholder (`%s`, `%1`, `%1!s!`, `$name`, `{name}`), an escape
  (`\n`, `\xe9`, `\u00e9`), an HTML tag or comment, or the hint after a tab or `\t`, or where it would
  spell an entity, as `&amp;`. A placeholder runs to the end of its word, so `%dmm` has no letter to
  mark and `%s-Datei` has five. A label is read from left to right, so a `<` in a placeholder, a
  comment or a tag opens no tag.
- **Tags.** A name in angle brackets, such as `<Aucun>`, is wording, unless it's a common tag's, such
  as `b` or `br`, or it has a slash at either end, an attribute or an end tag. `<!DOCTYPE …>` is a tag
  too. Case doesn't matter, and in a tag, a tab, `\t`, `\n` or `\r` is a space that starts no hint.
  - An attribute is a word after the name that's followed by `=`, with or without spaces between. So
    `<Echelle = 1>` is wording, and `<Echelle X = 1>` is a tag.
  - An end tag is the next one with that name in the label, and may have spaces or attributes. Nothing
    else makes a tag of a name that's directly followed by `=`, so `<a=0>` and `<x=0 y=1>` are wording.
  - A `style`, `script` or `title` tag hides all up to its end tag, tabs included, even if it ends in
    `/>`. With no end tag it hides nothing, and `<Style>` is wording.
- **Refusals.** The run is also refused for two pins that clash, a list with no menus, two menus with
  one name, or a key that's twice in one menu, or in a menu and in no label file. So it is for a key
  that's defined twice among the label files or among the released ones, even if it's in no menu.
- **An `&` that may be wording.** A label in a menu refuses the run if it has two markers, an HTML
  entity, or a marker on a space, on nothing or in one of the notations above. In a released file,
  such a text gives no released letter.
- **Ranking.** A marker that stays isn't marked down for its accent or its place in the word. The
  start of a lowercase word of one or two letters, such as "de", ranks below other words' starts.
  Avoided letters still count when the program judges how early a letter comes in its label.
- **Avoiding.** `--avoid` can decide which side of a clash gives way, and which label of a crowded
  menu goes without. But even in a tangle, no earlier aim is given up for its sake.
- **Released letters.** A pinned label that's on its released letter counts as keeping it. What a
  label wants is judged before the run. So one that loses `&?` is told who took it, and on the next
  run that it can't be marked.
- **Crowded menus.** A label that gets no shortcut loses its marker, and every menu that it's in is
  called crowded, unless it has no letters at all.
- **Repeated options.** If `--keys` or `--avoid` is given twice, the last one counts.
- **Repeated runs.** The same files always get the same letters.
- **Saving.** A file with no changes isn't written. If a save fails, the changes that were saved
  before it aren't listed.
