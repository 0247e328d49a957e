# shortcuts

Repairs clashing shortcut letters in translated menus and dialogs. It keeps the shortcuts that work,
finds letters for the other labels, and reports the menus that are too crowded. Only the `&` markers
move.

    stet build -o tmp/shortcuts
    tmp/shortcuts --check --menus example/menus.txt example/fr.labels

That prints:

    example/fr.labels:3: file.save_as: &Enregistrer sous… -> Enregistrer &sous…
    example/fr.labels:5: file.options: &Options de tracé -> Options de &tracé
    example/fr.labels:7: dim.scale: Échelle -> É&chelle
    example/fr.labels:8: dim.angle: &Angle -> A&ngle
    9 labels in 2 menus: 4 to change, 0 without a shortcut.

Without `--check`, it saves those changes in the label files. Name all the files of one language,
and run it again for each other language. If the keyboard has keys for some letters beyond a to z,
list them, as in `--keys éèàç`.

| Exit code | Meaning |
|-|-|
| 0 | Every label has a working shortcut, or is pinned without one. |
| 1 | A label has no shortcut, or `--check` found something to change. |
| 2 | The input was refused, and no file was changed. |
| 3 | A file couldn't be saved or was edited meanwhile, or the report was lost. Run it again. |

## The files

All are UTF-8. Blank lines and lines that start with `#` are skipped.

A **label file** has a `key = text` on each line. `&` comes before the shortcut, and `&&` is an
ampersand. Labels that are in no menu are left alone.

    file.open = &Ouvrir…\tCtrl+O

The **list of menus** has a heading for each set of labels that are visible together, and then their
keys. A key can be in any number of menus. `pinned` after it, in any of them, means that the label
never changes, so a pinned label with no marker stays without one.

    [Fichier]
    file.open pinned
    common.help

## How letters are chosen

Pinned shortcuts stay, and so do those that clash with nothing. For the other labels it aims, in
this order, to:

1. give as many as possible a letter;
2. let one side of each clash keep its familiar letter;
3. avoid accented letters, and others that need extra keystrokes;
4. use the beginning of a word, and the earlier the better.

Each menu is solved by matching, and labels that are shared between menus by a search. The search is
limited, so in a large tangle of menus it may miss the best arrangement. If a label then has no
shortcut, the report says that a better one may exist.

For a label that gets no shortcut, the report names the label that has each of its letters. Reword
it, or take the marker off one of those, and run the command again.

## What's proved, and what's tested

**Proved:** moving a marker leaves a label's other characters as they were, including its
ampersands. `--check` saves nothing. Whatever is saved is a file that passed the check below.

**Checked on every run,** on the new files before they're saved, by a check that's proved to let no
breach through: no two labels in a menu have the same letter, even if one is in other menus too;
pinned and working letters are unchanged; no label goes without a letter while one of its own is
free; and the wording is the same.

**Only tested:**
- Reading the files, which that check relies on. That includes telling letters from placeholders,
  and which letters are the same in another case.
- That the rest of each file is kept, and that it's saved under the right name.
- That the search finds an answer, and in small cases the best one. The report.
- Saving during a crash, an edit or a second run. Each file is replaced whole, but a crash can come
  between two files, and another run then finishes the work.
