# shortcuts

Repairs clashing shortcut letters in translated menus and dialogs. It keeps the shortcuts that work,
finds letters for the other labels, and reports the menus that are too crowded. Only the `&` markers
move.

    stet build -o tmp/shortcuts
    tmp/shortcuts --check --menus example/menus.txt example/fr.labels

That prints:

    example/fr.labels:3: file.save_as: &Enregistrer sous… -> Enregistrer &sous…
    example/fr.labels:5: file.options: &Options de tracé -> Options de &tracé
    example/fr.labels:7: dim.scale: Échelle -> É&chelle
    example/fr.labels:8: dim.angle: &Angle -> A&ngle
    9 labels in 2 menus: 4 to change, 0 without a shortcut.

Without `--check`, it saves those changes in the label files. Name all the files of one language,
and run it again for each other language. If the keyboard has keys for some letters beyond a to z,
list them, as in `--keys éèàç`. To keep new markers off letters that hide the underline, add
`--avoid ijlgpqy`.

| Exit code | Meaning |
|-|-|
| 0 | Every label has a working shortcut, or is pinned without one. |
| 1 | A label has no shortcut, or `--check` found something to change. |
| 2 | The input was refused, and no file was changed. |
| 3 | A file couldn't be saved or was edited meanwhile, or the report was lost. Run it again. |

## The files

All are UTF-8, with lines that end in LF or CR LF. Blank lines and lines that start with `#` are
skipped. So are byte order marks at the start of any line, and a save keeps them. You can join files
into one, so long as each ends with a line break.

A **label file** has a `key = text` on each line. `&` comes before the shortcut, and `&&` is an
ampersand. Labels that are in no menu are left alone.

    file.open = &Ouvrir…\tCtrl+O

No marker goes in a placeholder, an escape or an HTML tag, or in a `style`, `script` or `title`. If a
label in a menu already has one there, the run is refused and names that label. In a released file,
such a marker gives no released letter.

The **list of menus** has a heading for each set of labels that are visible together, and then their
keys. A key can be in any number of menus. `pinned` after it, in any of them, means that the label
never changes, so a pinned label with no marker stays without one. A run takes one list, and is
refused if `--menus` is given more than once.

    [Fichier]
    file.open pinned
    common.help

## How letters are chosen

Pinned shortcuts stay. Without `--released`, so do those that clash with nothing, and for the other
labels it aims, in this order, to:

1. give as many as possible a letter;
2. let one side of each clash keep its familiar letter;
3. keep new markers off the letters of `--avoid`;
4. avoid accented letters, and others that need extra keystrokes;
5. use the beginning of a word, and the earlier the better.

One label's gain under an earlier aim outweighs any number of gains under later ones. So a shared
label keeps its only letter even if a thousand others have to move for it.

Each menu is solved by matching, and labels that are shared between menus by a search, and then by
short chains of moves. Both are limited, so in a large tangle of menus they may miss the best
arrangement. If a label then has no shortcut, the report says that a better one may exist.

For a label that gets no shortcut, the report names the label that has each of its letters. Reword
it, or take the marker off one of those, and run the command again. With `--released`, only
rewording helps, or pinning one of those on another letter.

## Avoiding letters that hide the underline

An underline is hard to see under a narrow letter, or one with a tail. With `--avoid ijlgpqy`, a new
marker passes over those for the label's other letters, even at the start of a word, and even if
that means an accented letter. `Ligne` becomes `Lig&ne`, and not `&Ligne`.

- A label still gets an avoided letter if it has no other that's free, or if that's its released
  letter (see below).
- A marker that's already on one isn't moved for that, and in a clash it counts like any other.
- Case and encoding don't matter, and avoiding e doesn't avoid é. Digits may be listed. Other
  characters, such as commas and spaces, have no effect.
- A letter that's also in `--keys` is avoided.

A large tangle of menus takes about three times as long with `--avoid`.

## Keeping the letters of the last release

Give `--released FILE` once for each label file that you last shipped. Those files are only read,
unless they're also named as label files. That's allowed, but saving such a file changes what the
next run takes as released, and a second run is only sure to change nothing if the released files
are still as they were. So keep separate copies of them.

    tmp/shortcuts --check --menus example/menus.txt --released example/released.labels example/fr.labels

A label's *released letter* is the one that's marked under its key there, whatever the wording was.
An unpinned label *wants* it if its marker is on that letter, or a new marker could go on it. It
then always gets it, even if another label goes without, unless a label that's visible with it is
pinned on that letter or wants it too.

Every other unpinned label may move, even if its shortcut works. The aims are then to:

1. give as many as possible a letter;
2. keep the most released letters, even if they're accented, avoided or inside a word;
3. keep the most of today's markers;
4. keep new markers off the letters of `--avoid`;
5. avoid extra keystrokes;
6. use the beginning of a word.

The report names each label that ends without its released letter, and its last line counts them. A
lost letter doesn't change the exit code.

    example/fr.labels:3: file.save_as: lost released E. Taken by file.save in [Fichier].
    9 labels in 2 menus: 4 to change, 0 without a shortcut.
    Released letters: 2 kept, 1 lost.

The search is repeated until a second run would change nothing, so a large tangle takes several
times as long as it does without `--released`.

## Limits

- A lone `&`, as in `R&D`, is a marker, so write `&&` for an ampersand. `&dx;` is taken for an HTML
  entity, and refused.
- Telling tags from wording is a guess, by the rules in NOTES.md. `<A définir>` is a tag, and
  `<center>` with no end tag is wording.
- Only the notations in NOTES.md are protected. Others, such as `%%c`, `\U+2205` and `%,.2f`, may get
  a marker.
- A dense tangle, or a run after a failed save, may leave more labels without a shortcut than need be.
- Joining a file that has no final line break makes one label of two lines. In a released file, that
  can lose the released letters of both without a word.
- Saving splits a hard link, so the file's other names keep the old markers.

## What's proved, and what's tested

The proofs cover what happens once the command line and the files' lines have been parsed, up to the
calls that save a file and print the report. src/rules.stet states the rules. A letter is *free* for
a label if no label that's visible with it has that letter.

**Proved:**
- Each menu has the labels that are listed under it, a key in several menus is one label, and a pin
  in any of them counts.
- A label's wording and marker are read as they're written, and moving the marker leaves the wording
  as it was. An ampersand only counts as wording if it's written `&&`, so the one in `R&D` is taken
  for a marker, and can be moved or removed.
- Two pins that clash always get the run refused. Once the files have been read and found valid,
  nothing else does.
- A file is only replaced by its own new version, which passed the check below, and only once the
  report is ready. A run that exits with 0 or 1 has saved every file that had to change, unless it
  only checks. `--check` saves nothing, and nor does a run that exits with 2.
- Unless a save or the report failed (exit code 3):
  - Each unpinned label that's left without a shortcut has a "no shortcut" line in the report, and
    makes the exit code 1.
  - Each label that ends without its released letter has a "lost released" line with that letter.
    Finding the letter in the released files is only tested.

**Checked on every run,** before anything is saved. The check is proved to catch any breach of the
rules below. If it finds one, that's a bug, and the program stops with code 101 and saves nothing.
- No two labels in a menu have the same letter, even if one is in other menus too.
- A pinned label is written exactly as it was. Without `--released`, so is one whose shortcut works.
- A label gets the released letter that it wants, unless one that's visible with it is pinned on
  that letter or wants it too. If its marker was already there, it's written exactly as it was.
- With `--released`, no label is off a letter that it wants while that's free, and no marker leaves
  a letter that stays free, except for its released one.
- No label goes without a shortcut while a letter or a digit that it could mark is free, unless it's
  pinned.
- A marker only moves to an avoided letter, or is added on one, if the label wants it as its
  released letter, or has no free letter or digit that isn't avoided.
- Every line of every file is the same, byte for byte, except for the markers of labels that may
  move. That covers wording, comments, spacing, line endings and labels that are in no menu.

**Only tested:**
- What all of the above relies on: parsing the files' lines and finding each key's text and
  released letter, telling which characters can be marked, and which letters are the same in another
  case. That last is tried on every character that has a case.
- Refusing a second `--menus`.
- Reading the lists of `--avoid` and `--keys`, and that `--avoid` never leaves more labels without
  a shortcut.
- Keeping markers out of placeholders, escapes, tags, styles, scripts and titles, within the limits
  above. The check on every run doesn't notice a marker in one that wasn't recognized.
- That the search finds an answer that passes the check, and that nothing else crashes.
- That the aims are kept in order, and in small cases met as well as they can be. In one menu
  with over 250 labels and as many different letters, the aims after the first may be mixed.
- That a second run changes nothing, if the released files are as they were.
- The rest of the report: the changes, who has each letter, why a released one was lost, the crowded
  menus and the counts.
- Saving during a crash, an edit or a second run. Each file is replaced whole, but a crash can come
  between two files, and another run then finishes the work. An edit that another program makes just
  as its file is replaced can be lost.
