# Reviews

## 2027-01-07, at 82c0f99

Three bugs, all in reading the input. None was found in choosing the letters or in `--avoid`.

### Tried
- 100,000 projects of up to 7 labels, with pins, shared labels, `--avoid`, `--keys` and `--released`,
  against a separately written brute-force model. Every answer was a best one, `--check` agreed with
  the saved files, and a second run changed nothing.
- 60,000 projects of odd text: marked symbols, joiners, lone accents, special cases such as ß and İ,
  byte order marks and mixed line endings. None panicked or changed anything but an `&`.
- Tangles of 130 to 25,000 French labels that share OK, Annuler and Aide, with and without both
  options. There was no clash, and no avoided letter was chosen over a free one. The largest took
  6 s, or 44 s with both. Reversing the list of menus in two of them gave no more labels a shortcut.
- By hand: some 70 labels that resemble tags and placeholders, odd lists for `--avoid`, repeated
  options, a file named twice, links, pipes, files cut short, a save that fails between two files,
  and 100 pairs of runs at once.

### Bugs, worst first

**1. With `--menus` given twice, the first list is silently ignored, and its pins change.**

    m1:              m2:          fr:
    [Outils]         [Fichier]    save = &Enregistrer sous
    save pinned      save         export = &Exporter
    sel              export       sel = &Sélection
                     [Edition]
                     sel

    shortcuts --menus m1 --menus m2 fr

- Right: use both lists, which gives `E&xporter`, or refuse the command. SPEC.md says that pinned
  shortcuts never change. `--released` is repeated in just this way, and NOTES.md says that the last
  one counts only of `--keys` and `--avoid`.
- Seen: it saves `save = Enregistrer &sous`, and exits with 0. It doesn't complain even if the first
  list doesn't exist.

**2. A marker is saved inside a tag whose attribute has spaces around its `=`.** With `a` alone in a
menu, and no options:

    a = <img src = "cote.png"> Largeur

- Right: `<img src = "cote.png"> &Largeur`, as it answers without those spaces. NOTES.md says that no
  marker goes in an HTML tag, and that it's a tag if it has an attribute.
- Seen: it saves `<&img src = "cote.png"> Largeur`, which breaks the tag, and exits with 0. A later
  `--check` passes.
- Likewise, `<!DOCTYPE HTML><html><body>Largeur</body></html>` is saved with `<!&DOCTYPE HTML>`, though
  NOTES.md doesn't say whether that one is a tag.

**3. A released letter is lost without a word if a byte order mark comes before its key, after the
first line.** That happens when the shipped files each start with one, which is accepted, and are
joined by `cat` to keep a copy. With m2 and fr as above:

    printf '\357\273\277sel = &Sélection\n\357\273\277save = &Enregistrer sous\n' > old
    shortcuts --menus m2 --released old fr

- Right: `save` keeps E and `export` moves, as without the marks, or else the file is refused. Those
  are rules 8 and 9 of NOTES.md. A label file that's joined like this does get the run refused.
- Seen: it saves `save = Enregistrer &sous`, prints `Released letters: 1 kept, 0 lost.`, and exits
  with 0.

### For the owner to decide

Each of these follows NOTES.md, and could still hurt a user.

- **A lone ampersand can vanish from the wording.** Beside a pinned `&Dessin`, `Service R&D` is saved
  as `&Service RD`, with exit code 0.
- **`<A définir>` is taken for the tag `a`.** It's reported with "It has no letter to mark", and
  `<A &définir>` gets the whole run refused. `<À définir>` works.
- **A less common tag with no end tag gets a marker.** `<center>Largeur` becomes `<&center>Largeur`.
  `--avoid ijlgpqy` exposes more: `<h3>Largeur` then becomes `<&h3>Largeur`.
- **Other notations get markers too,** including those of drafting programs. `\U+2205 Ligne` becomes
  `\U+&2205 Ligne`, and beside a pinned `&Dessin`, `%%c &Diamètre` becomes `%%&c Diamètre`. An earlier
  ticket says that no others are in use, so this only matters if that changes.
