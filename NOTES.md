# Notes

## Open questions
- Should a byte order mark inside a line of a released file refuse the run? Joining a file that has
  no final line break makes one line of two. That's read as one label, so the released letters of
  both can be lost without a word. Today a mark is only skipped at the start of a line.

## Rules that must always hold
1. No two labels that I see together have the same shortcut, whatever its case.
2. A label that's in several menus has one letter that works in all of them, or I'm told that it
   has none.
3. A pinned shortcut never changes.
4. The wording never changes. Only the markers move, and the rest of each file stays as it was.
5. Without `--released`, a shortcut that already works stays where it is.
6. No label goes without a shortcut while one of its letters is free.
7. A label file is never left half written, and a run that only checks changes nothing.

With `--released`, an unpinned label *wants* the letter that it shipped with, if its marker is on
that letter or a new marker could go on it.

8. A label gets the letter that it wants, unless it's visible with a label that's pinned on that
   letter or wants it too.
9. I'm told of every released letter that a label in my menus loses.
10. No label is off a letter that it wants while that letter is free. No marker leaves a letter that
    stays free, except to go to its released one.

A label's letter is *the program's choice* unless its marker was already on it, or it wants it.

11. The program never chooses a letter of `--avoid` for a label while one of its other letters is
    free.

In every run:

12. No pin or released letter in a file that I name is silently ignored.
13. No marker is ever saved inside a tag, or in a style, a script or a title, as the rules below
    define them.

## Other rules
- Two pins that clash refuse the run.
- An existing marker on an accented letter or a symbol, as in `&?`, works unless it clashes. A new
  marker only goes on a letter or a digit, and never on a Chinese, Japanese or Korean character.
- É and é are one shortcut, however they're encoded, and e is another. I, i, İ and ı are all one.
- No marker goes in a placeholder (`%s`, `%1`, `%1!s!`, `$name`, `{name}`), an escape (`\n`, `\xe9`,
  `\u00e9`), an HTML tag or comment, or the hint after a tab or `\t`. Nor does one go where it would
  spell an entity, as `&amp;`. Any other notation, such as `[name]`, is wording.
- A placeholder runs to the end of its word, so `%dmm` has no letter to mark and `%s-Datei` has five.
- `<Aucun>` is wording. It's a tag if its name is a common one, such as `b` or `br`, or if it has a
  slash at either end, an attribute or an end tag. `<!DOCTYPE …>` is one too. Case doesn't matter.
- An attribute is a word after the name that's followed by `=`, with or without spaces between. So
  `<Echelle = 1>` is wording, and `<Echelle X = 1>` is a tag.
- A name that's directly followed by `=`, as in `<color=red>`, makes a tag only if it has an end tag.
  So `<x=0>` is wording, and so are `<a=0>` and `<x=0 y=1>`.
- Anywhere in a tag, a tab, `\t`, `\n` or `\r` counts as a space, and starts no hint.
- A tag's end tag is the next one with its name in the label. It may have spaces or attributes.
- No marker goes between a `style`, `script` or `title` tag and its end tag, even if the first ends
  in `/>`, and a tab there starts no hint. With no end tag it hides nothing, and `<Style>` is wording.
- A label is read from left to right, so a `<` in a placeholder, a comment or a tag opens no tag.
- Where labels clash, as many as possible keep their familiar letter. A letter that's kept isn't
  marked down for its accent or its place in the word, with or without `--released`.
- `--avoid` can decide which side of a clash gives way, and which label of a crowded menu goes
  without. But even in a tangle, no earlier aim is given up for its sake.
- Avoided letters still count when the program judges how early a letter comes in its label.
- If `--keys` or `--avoid` is given twice, the last one counts.
- In a menu with over 250 labels and letters, the aims after the first may be mixed.
- A key that's defined twice among the released files is refused even if it's in no menu.
- A pinned label that's on its released letter counts as keeping it.
- What a label wants is judged before the run. So one that loses `&?` is told who took it, and on
  the next run that it can't be marked.
- The start of a lowercase word of one or two letters, such as "de", ranks below other words' starts.
- A label that gets no shortcut loses its marker, and every menu that it's in is called crowded,
  unless it has no letters at all.
- A label in a menu is refused if its `&` may be part of the wording: it has two markers, an HTML
  entity, or a marker on a space, a placeholder or nothing. A lone `R&D` is read as a marker on D.
- A marker in a tag, a style, a script or a title is refused like one on a placeholder. In a released
  file, a text that would be refused gives no released letter.
- A key that's defined twice, or that's in a menu and in no label file, is refused. So are a key
  that's twice in one menu, two menus with one name, and a list with no menus.
- The same files always get the same letters. A second run changes nothing, so long as the released
  files are as they were.
- A file with no changes isn't written.
- If a save fails, the changes that were saved before it aren't listed.
