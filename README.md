# shortcuts

Each label in a menu or a dialog has an underlined letter, which is its keyboard shortcut. An `&`
marks that letter, as in `&Ouvrir`. After translation, two labels in one menu often have the same
one. This command repairs those clashes. It keeps the shortcuts that work, finds letters for the
other labels, and reports the menus that are too crowded. It only moves the `&` markers, and never
changes the wording.

## Running it

Build the command, from the top of this project:

    stet build -o tmp/shortcuts

Then give it a list of menus and the label files of one language. It changes the label files in
place, so this example works on a copy:

    cp example/fr.labels tmp/fr.labels
    tmp/shortcuts --menus example/menus.txt tmp/fr.labels

That prints:

    tmp/fr.labels:3: file.save_as: &Enregistrer sous… -> Enregistrer &sous…
    tmp/fr.labels:5: file.options: &Options de tracé -> Options de &tracé
    tmp/fr.labels:7: dim.scale: Échelle -> É&chelle
    tmp/fr.labels:8: dim.angle: &Angle -> A&ngle
    9 labels in 2 menus: 4 changed, 0 without a shortcut.

To see the changes without saving them, add `--check`. Name all the files of a language in one run,
and run the command again for each other language.

If a label gets no shortcut, the report names the label that has each of its letters. Reword it, or
take the marker off one of those, and run the command again.

| Exit code | Meaning |
|-|-|
| 0 | Every label has a working shortcut, or is pinned without one. |
| 1 | A label has no shortcut, or `--check` found something to change. |
| 2 | The input was refused, and no file was changed. |
| 3 | A file couldn't be saved or was edited meanwhile, or the report was lost. Run it again. |

## The files

All the files are UTF-8, with lines that end in LF or CR LF. Blank lines and lines that start with `#` are
skipped. So are byte order marks at the start of any line, and a save keeps them. You can join files
into one, so long as each ends with a line break.

A **label file** has a `key = text` on each line. `&` comes before the shortcut, and `&&` is an
ampersand. Labels that are in no menu are left alone.

    file.open = &Ouvrir…\tCtrl+O

No marker goes in a placeholder, an escape or an HTML tag, or in a `style`, `script` or `title`. If a
label in a menu already has one there, the run is refused and names that label. In a released file,
such a marker gives no released letter.

The **list of menus** has a heading for each set of labels that are visible together, and then their
keys. A key can be in any number of menus. `pinned` after it, in any of them, means that the label
never changes, so a pinned label with no marker stays without one. A run takes one list, and is
refused if `--menus` is given more than once.

    [Fichier]
    file.open pinned
    common.help

## How letters are chosen

A pinned shortcut always stays. So does one that clashes with nothing, unless you use `--released`.
For the other labels, the program has these aims, in this order:

1. Give as many labels as possible a letter.
2. With `--released`, keep as many of the last release's letters as possible.
3. Keep as many of today's markers as possible, so that one side of a clash keeps its letter.
4. With `--avoid`, keep new markers off the letters that it lists.
5. Avoid accented letters, and others that need extra keystrokes. If the keyboard has keys for some
   letters beyond a to z, list them, as in `--keys éèàç`.
6. Use the beginning of a word, and the earlier the better.

One label's gain under an earlier aim outweighs any number of gains under later ones. So a shared
label keeps its only letter even if a thousand others have to move for it.

Menus that share labels have to be solved together, and the search for that is limited. In a large
*tangle* of such menus, it may miss the best arrangement. If a label then has no shortcut, the report
says that a better one may exist.

## Avoiding letters that hide the underline

An underline is hard to see under a narrow letter, or one with a tail. With `--avoid ijlgpqy`, a new
marker passes over those for the label's other letters, even at the start of a word, and even if
that means an accented letter. `Ligne` becomes `Lig&ne`, and not `&Ligne`.

- A label still gets an avoided letter if it has no other that's free, or if that's its released
  letter (see below).
- A marker that's already on one isn't moved for that, and in a clash it counts like any other.
- Case and encoding don't matter, and avoiding e doesn't avoid é. Digits may be listed. Other
  characters, such as commas and spaces, have no effect.
- A letter that's also in `--keys` is avoided.

A large tangle of menus takes about three times as long with `--avoid`.

## Keeping the letters of the last release

People get used to the shortcuts that you ship. To keep those, give `--released FILE` once for each
label file of your last release:

    tmp/shortcuts --check --menus example/menus.txt --released example/released.labels example/fr.labels

That prints:

    example/fr.labels:3: file.save_as: &Enregistrer sous… -> Enregistrer &sous…
    example/fr.labels:5: file.options: &Options de tracé -> Options de &tracé
    example/fr.labels:11: common.help: &Aide -> A&ide
    example/fr.labels:7: dim.scale: Échelle -> É&chelle
    example/fr.labels:3: file.save_as: lost released E. Taken by file.save in [Fichier].
    9 labels in 2 menus: 4 to change, 0 without a shortcut.
    Released letters: 2 kept, 1 lost.

A label's *released letter* is the one that's marked under its key in those files, whatever the
wording was. An unpinned label *wants* it if its marker is on that letter, or a new marker could go
on it. It then always gets it, unless a label that's visible with it is pinned on that letter or
wants it too. That holds even if the letter is accented, avoided or inside a word, and even if
another label goes without.

- The report names each label that ends without its released letter, and its last line counts them.
  A lost letter doesn't change the exit code.
- Any other unpinned marker may move, even if its shortcut works. So taking a marker off doesn't help
  a label that has no shortcut. Reword that label, or pin one of its rivals on another letter.
- The search is repeated until a second run would change nothing, so a large tangle takes several
  times as long as it does without `--released`.
- Released files are only read, unless they're also named as label files. That's allowed, but saving
  such a file changes what the next run takes as released, so keep separate copies of them.

## Limits

- A lone `&`, as in `R&D`, is a marker, so write `&&` for an ampersand. `&dx;` is taken for an HTML
  entity, and refused.
- Telling tags from wording is a guess, by the rules in NOTES.md. `<A définir>` is a tag, and
  `<center>` with no end tag is wording.
- Only the notations in NOTES.md are protected. Others, such as `%%c`, `\U+2205` and `%,.2f`, may get
  a marker.
- A dense tangle, or a run after a failed save, may leave more labels without a shortcut than need be.
- Joining a file that has no final line break makes one label of two lines. In a released file, that
  can lose the released letters of both without a word.
- In one menu with over 250 labels and as many different letters, the aims after the first may be
  mixed.
- Each file is replaced whole, but a crash can come between two files. Another run then finishes the
  work. An edit that another program makes just as its file is replaced can be lost.
- Saving splits a hard link, so the file's other names keep the old markers.

## What's proved, and what's only tested

A rule that's proved holds for every input, and one that's tested has been tried on many. The proofs
start once the command line and the lines of the files have been parsed, and end where a file or the
report is handed to the system. `stet prove` checks the proofs, and `stet test --scripts` runs the
tests. Below, a letter is *free* for a label if no label that's visible with it has that letter.

### Checked before every save

The search for letters isn't proved. Instead, each run checks its result before it saves anything,
and that check is proved to catch any breach of the rules below. If it finds one, that's a bug, and
the program stops with code 101 and saves nothing.

- No two labels in a menu have the same letter, even if one is in other menus too.
- Nothing in the files changes but the markers of labels that may move. The wording, comments,
  spacing, line endings and labels that are in no menu stay the same, byte for byte.
- A pinned label is written exactly as it was. Without `--released`, so is one whose shortcut works.
- No unpinned label goes without a shortcut while a letter or a digit that it could mark is free.
- A label gets the released letter that it wants, unless one that's visible with it is pinned on
  that letter or wants it too. If its marker was already there, it's written exactly as it was.
- With `--released`, a label only goes without the letter that it wants if that isn't free. A marker
  only leaves a letter that stays free in order to go to its released letter.
- A new marker only goes on an avoided letter if the label wants it as its released letter, or if
  all its other free letters and digits are avoided too.

### Proved

- Each menu has the labels that are listed under it. A key in several menus is one label, and a pin
  in any of them counts.
- A label's wording and marker are read as they're written, and moving the marker leaves the wording
  as it was. An ampersand only counts as wording if it's written `&&`, so the one in `R&D` can be
  moved or removed.
- Two pins that clash always get the run refused. Once the files have been read and found valid,
  nothing else does.
- A file is only replaced by its own repaired version, after that has passed the check and the report
  is ready.
- A run with `--check` saves nothing, and nor does one that exits with 2. Any other run that exits
  with 0 or 1 has saved every file that had to change.
- The report names each unpinned label that's left without a shortcut, and the exit code is then 1.
  It also names each released letter that a label loses. Neither is promised if the report or a file
  couldn't be written, which gives exit code 3.

### Only tested

The rules above rely on the first three of these.

- The command line and the lines of the files are parsed correctly, a second `--menus` is refused,
  and each key's text and released letter are found.
- A letter is the same shortcut in either case. That's tried on every character that has a case.
- Markers only go on characters that can be marked, and stay out of placeholders, escapes, tags,
  styles, scripts and titles, within the limits above. The check doesn't notice a marker in one of
  those that wasn't recognized.
- The search finds an answer that passes the check, and nothing else crashes.
- The aims are kept in order, and in small cases they're met as well as they can be. `--avoid` never
  leaves more labels without a shortcut.
- A second run changes nothing, so long as the released files are as they were.
- The rest of the report is right. That covers the changes, who has each letter, why a released one
  was lost, the crowded menus and the counts.
- A crash, an edit or a second run during a save leaves no file half written, and loses no more than
  the limits above say.

## Finding your way in the code

Start with src/repair.stet, which has the steps of a repair. src/proposal.stet proposes the letters,
src/check.stet checks them, and src/rules.stet states the rules that the check is proved to enforce.
src/aims.stet orders the aims, and says how to add one. Each module's tests are beside it, and those
of the whole command are in src/main.tests and src/command/.
