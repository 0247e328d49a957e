# shortcuts

Repairs clashing shortcut letters in translated menus and dialogs. It keeps the shortcuts that work,
finds letters for the other labels, and reports the menus that are too crowded. Only the `&` markers
move.

    stet build -o tmp/shortcuts
    tmp/shortcuts --check --menus example/menus.txt example/fr.labels

That prints:

    example/fr.labels:3: file.save_as: &Enregistrer sous… -> Enregistrer &sous…
    example/fr.labels:5: file.options: &Options de tracé -> Options de &tracé
    example/fr.labels:7: dim.scale: Échelle -> É&chelle
    example/fr.labels:8: dim.angle: &Angle -> A&ngle
    9 labels in 2 menus: 4 to change, 0 without a shortcut.

Without `--check`, it saves those changes in the label files. Name all the files of one language,
and run it again for each other language. If the keyboard has keys for some letters beyond a to z,
list them, as in `--keys éèàç`.

| Exit code | Meaning |
|-|-|
| 0 | Every label has a working shortcut, or is pinned without one. |
| 1 | A label has no shortcut, or `--check` found something to change. |
| 2 | The input was refused, and no file was changed. |
| 3 | A file couldn't be saved or was edited meanwhile, or the report was lost. Run it again. |

## The files

All are UTF-8, with lines that end in LF or CR LF. Blank lines and lines that start with `#` are
skipped.

A **label file** has a `key = text` on each line. `&` comes before the shortcut, and `&&` is an
ampersand. Labels that are in no menu are left alone.

    file.open = &Ouvrir…\tCtrl+O

The **list of menus** has a heading for each set of labels that are visible together, and then their
keys. A key can be in any number of menus. `pinned` after it, in any of them, means that the label
never changes, so a pinned label with no marker stays without one.

    [Fichier]
    file.open pinned
    common.help

## How letters are chosen

Pinned shortcuts stay, and so do those that clash with nothing. For the other labels it aims, in
this order, to:

1. give as many as possible a letter;
2. let one side of each clash keep its familiar letter;
3. avoid accented letters, and others that need extra keystrokes;
4. use the beginning of a word, and the earlier the better.

One label's gain under an earlier aim outweighs any number of gains under later ones. So a shared
label keeps its only letter even if a thousand others have to move for it.

Each menu is solved by matching, and labels that are shared between menus by a search, and then by
short chains of moves. Both are limited, so in a large tangle of menus they may miss the best
arrangement. If a label then has no shortcut, the report says that a better one may exist.

For a label that gets no shortcut, the report names the label that has each of its letters. Reword
it, or take the marker off one of those, and run the command again.

## What's proved, and what's tested

The proofs start from the keys, texts and menus as they're parsed, and end at the calls that save a
file and print the report. src/rules.stet states the rules.

**Proved:**
- Each menu has the labels that are listed under it, a key in several menus is one label, and a pin
  in any of them counts. A label's wording and marker are the ones that its text has.
- Moving a marker leaves a label's other characters as they were, including its ampersands.
- The repair of files that loaded is refused if two pins clash, and for no other reason.
- A file is only replaced by its own new version, which passed the check below, and only once the
  report is ready. A run that exits with 0 or 1 has saved every file that had to change, unless it
  only checks. `--check` saves nothing, and nor does a run that exits with 2.
- Each label that's left without a shortcut, and isn't pinned, has a "no shortcut" line in the
  report, and makes the exit code 1. The exception is exit code 3, when a save or the report failed.

**Checked on every run,** on the new files before they're saved, by a check that's proved to let no
breach through. If it fails, that's a bug, and the program stops with code 101 and saves nothing.
- No two labels in a menu have the same letter, even if one is in other menus too.
- A pinned label, or one whose shortcut works, is written exactly as it was.
- No label goes without a shortcut while a letter or a digit that it could mark is free, unless it's
  pinned.
- Every line of every file is the same, byte for byte, except for the markers of labels that may
  move. That covers wording, comments, spacing, line endings and labels that are in no menu.

**Only tested:**
- What all of the above relies on: parsing the files' lines and finding each key's text, telling
  which characters can be marked, and which letters are the same in another case. That last is tried
  on every character that has a case.
- That no marker goes inside a placeholder, an escape or a tag, where it would spoil the wording. The
  check above doesn't see that, and only the notations in NOTES.md are recognized.
- That the search finds an answer that passes the check, and that nothing else crashes.
- That the four aims are kept in order, and in small cases met as well as they can be. In one menu
  with over 250 labels and as many different letters, the last three aims may be mixed.
- That a second run changes nothing.
- The rest of the report: the changes, who has each letter, the crowded menus and the counts.
- Saving during a crash, an edit or a second run. Each file is replaced whole, but a crash can come
  between two files, and another run then finishes the work. An edit that another program makes just
  as its file is replaced can be lost.
