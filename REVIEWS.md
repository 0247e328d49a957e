# Reviews

Bugs 1 to 5 below have since been fixed. The owner settled the other questions with no change of
behavior, and README.md lists them as limits.

## 2027-01-07, at 82c0f99

Three bugs, all in reading the input. None was found in choosing the letters or in `--avoid`.

### Tried
- 100,000 projects of up to 7 labels, with pins, shared labels, `--avoid`, `--keys` and `--released`,
  against a separately written brute-force model. Every answer was a best one, `--check` agreed with
  the saved files, and a second run changed nothing.
- 60,000 projects of odd text: marked symbols, joiners, lone accents, special cases such as ß and İ,
  byte order marks and mixed line endings. None panicked or changed anything but an `&`.
- Tangles of 130 to 25,000 French labels that share OK, Annuler and Aide, with and without both
  options. There was no clash, and no avoided letter was chosen over a free one. The largest took
  6 s, or 44 s with both. Reversing the list of menus in two of them gave no more labels a shortcut.
- By hand: some 70 labels that resemble tags and placeholders, odd lists for `--avoid`, repeated
  options, a file named twice, links, pipes, files cut short, a save that fails between two files,
  and 100 pairs of runs at once.

### Bugs, worst first

**1. With `--menus` given twice, the first list is silently ignored, and its pins change.**

    m1:              m2:          fr:
    [Outils]         [Fichier]    save = &Enregistrer sous
    save pinned      save         export = &Exporter
    sel              export       sel = &Sélection
                     [Edition]
                     sel

    shortcuts --menus m1 --menus m2 fr

- Right: use both lists, which gives `E&xporter`, or refuse the command. SPEC.md says that pinned
  shortcuts never change. `--released` is repeated in just this way, and NOTES.md says that the last
  one counts only of `--keys` and `--avoid`.
- Seen: it saves `save = Enregistrer &sous`, and exits with 0. It doesn't complain even if the first
  list doesn't exist.

**2. A marker is saved inside a tag whose attribute has spaces around its `=`.** With `a` alone in a
menu, and no options:

    a = <img src = "cote.png"> Largeur

- Right: `<img src = "cote.png"> &Largeur`, as it answers without those spaces. NOTES.md says that no
  marker goes in an HTML tag, and that it's a tag if it has an attribute.
- Seen: it saves `<&img src = "cote.png"> Largeur`, which breaks the tag, and exits with 0. A later
  `--check` passes.
- Likewise, `<!DOCTYPE HTML><html><body>Largeur</body></html>` is saved with `<!&DOCTYPE HTML>`, though
  NOTES.md doesn't say whether that one is a tag.

**3. A released letter is lost without a word if a byte order mark comes before its key, after the
first line.** That happens when the shipped files each start with one, which is accepted, and are
joined by `cat` to keep a copy. With m2 and fr as above:

    printf '\357\273\277sel = &Sélection\n\357\273\277save = &Enregistrer sous\n' > old
    shortcuts --menus m2 --released old fr

- Right: `save` keeps E and `export` moves, as without the marks, or else the file is refused. Those
  are rules 8 and 9 of NOTES.md. A label file that's joined like this does get the run refused.
- Seen: it saves `save = Enregistrer &sous`, prints `Released letters: 1 kept, 0 lost.`, and exits
  with 0.

### For the owner to decide

Each of these follows NOTES.md, and could still hurt a user.

- **A lone ampersand can vanish from the wording.** Beside a pinned `&Dessin`, `Service R&D` is saved
  as `&Service RD`, with exit code 0.
- **`<A définir>` is taken for the tag `a`.** It's reported with "It has no letter to mark", and
  `<A &définir>` gets the whole run refused. `<À définir>` works.
- **A less common tag with no end tag gets a marker.** `<center>Largeur` becomes `<&center>Largeur`.
  `--avoid ijlgpqy` exposes more: `<h3>Largeur` then becomes `<&h3>Largeur`.
- **Other notations get markers too,** including those of drafting programs. `\U+2205 Ligne` becomes
  `\U+&2205 Ligne`, and beside a pinned `&Dessin`, `%%c &Diamètre` becomes `%%&c Diamètre`. An earlier
  ticket says that no others are in use, so this only matters if that changes.

## 2027-01-07, second review, at c44d594

Two more bugs, both in labels with HTML, and both rare. The code hasn't changed since the review
above, so its three are still open. None was found in the report, in saving or in choosing letters.

### Tried
- 6,200 projects of up to 70 labels and 12 menus, in two files, with and without `--avoid`, and about
  half with `--released`. Each report matched one that was rebuilt from the saved files, leaving aside
  the line about tangles. `--avoid` never cost an earlier aim, and a second run changed nothing. Some
  60% were built from a known full answer, and there every label got a shortcut.
- 14 larger tangles that were built from a known answer (see below).
- Up to 300 separate dialogs with tabs, and context menus that share all their labels, up to 1,000 of
  them. The slowest took 8 s, or 43 s with `--avoid` and `--released`.
- 3,000 label files with 3,000 released ones, 30,000 refused labels and a label of 100 KB. Each took
  about a second or less.
- Saving: a file's owner and extended attributes, hard links, `..` after a link, a name of 250 bytes
  or in Latin-1, a limit on file size, and closed output. Also options whose value is missing.
- By hand: some 100 labels with rich text, number formats, escapes, semicolons and other alphabets.

### Bugs, worst first

**4. A marker is saved inside a style sheet, so the label is left with no shortcut to see.** With `a`
and a pinned `b` in one menu, and no options:

    a = <style>p { color: red }</style><p>&Largeur</p>
    b = &Ligne

- Right: `L&argeur`, as it answers without the `<style>`. Only "Largeur" is ever shown, so no other
  letter can be underlined.
- Seen: it saves `<style>&p { color: red }</style><p>Largeur</p>`, which also breaks the style. It
  prints "0 without a shortcut" and exits with 0, and a later `--check` passes.
- Likewise, `<html><head><title>Aide</title></head><body>Largeur</body></html>` is saved with
  `<title>&Aide`.

**5. A marker is saved inside a tag whose name is followed by `\n` or a tab.** With `a` alone in a
menu, and no options:

    a = <a\nhref="aide.html">Aide</a>

- Right: `<a\nhref="aide.html">&Aide</a>`, as it answers with a space before the `\n`. By NOTES.md
  this is a tag, since it has a common name, an attribute and an end tag.
- Seen: it saves `<a\n&href="aide.html">Aide</a>`, which breaks the link, and exits with 0. A later
  `--check` passes. With `\t` in place of `\n`, it saves `<&a\thref=…`.
- Likewise, `<color=red>Largeur</color>` is saved with `<&color=red>`, though it has an end tag.

### For the owner to decide

- **A dense tangle can miss many shortcuts.** README.md says that the best arrangement may be missed,
  and the report warned each time. In projects where every label could have had a letter, 12 of 139
  labels in 60 menus went without, and 160 of 984 in 400 menus. Each menu had up to 15 labels, drawn
  at random from all of them, and none had a marker yet.
- **Any plain word before a semicolon is taken for an HTML entity.** `Point (&dx;dy)` and `&Min;Max`
  get the whole run refused, though HTML has no such entities. In a released file, such a label has no
  released letter, so `Point (&dx;dy)` can become `&Point (dx;dy)` with "0 lost".
- **Running again after a failed save can give a worse answer.** Take one menu, with `&Angle` in one
  file, and `&Arc` and `A` in another. A whole run gives all three a letter. If only the first file is
  saved, `&Arc` then works and stays, so the next run reports that `A` has no shortcut.
- **Saving splits a hard link.** The file's other name keeps the old markers, and nothing says so.
- **Some number formats get a marker,** like the other notations above: `%,.2f mm` becomes
  `%,.&2f mm`.
