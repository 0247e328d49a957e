// Keeping the letters of the last release, with --released.
import server/scenarios { CommandResult, read_file, run_command }
import ../main {
  check_run, check_runs, dialog_labels, fix, repaired_main_labels, sample, with_files,
}

test "released letters are kept, through new labels and new wording" with scenarios {
  labels = """
    save = &Enregistrer sous…
    export = &Exporter…
    print = &Lancer le traçage
    scale = Modifier l’échelle
    copy = Copier le blo&c

    """
  stdout = """
    fr:2: export: &Exporter… -> E&xporter…
    fr:3: print: &Lancer le traçage -> Lancer le &traçage
    fr:4: scale: Modifier l’échelle -> Modifier l’&échelle
    5 labels in 1 menu: 3 to change, 0 without a shortcut.
    Released letters: 4 kept, 0 lost.

    """
  check_run(
    [
      ("menus", "[Fichier]\nsave\nexport\nprint\nscale\ncopy\n"),
      ("fr", labels),
      ("old/a", "save = &Enregistrer sous…\nprint = &Tracer\n"),
      ("old/b", "scale = &Échelle\ncopy = &Copier\ngone = E&xtraire\n"),
    ],
    "--check --menus menus --released old/a --released old/b fr",
    CommandResult { exit_code: 1, stdout },
  )
}

test "each lost letter is reported with its reason, and doesn't change the exit code"
    with scenarios {
  labels = """
    ok = &Valider
    view = &Vue
    del = Effacer
    help = &Aide
    angle = &Angle de rotation
    close = &Fermer
    spare = &Autre

    """
  released = """
    ok = &OK
    view = &Vue
    del = &Supprimer
    help = &Aide
    angle = &Angle de rotation
    close = &Fermer
    spare = A&utre

    """
  stdout = """
    fr:2: view: &Vue -> V&ue
    fr:3: del: Effacer -> &Effacer
    fr:5: angle: &Angle de rotation -> Angle de &rotation
    fr:1: ok: lost released O. It's pinned.
    fr:2: view: lost released V. Taken by ok in [Cote].
    fr:3: del: lost released S. It can't be marked.
    fr:5: angle: lost released A. Taken by help in [Cote].
    6 labels in 2 menus: 3 changed, 0 without a shortcut.
    Left alone: 1 label in no menu.
    Released letters: 2 kept, 4 lost.

    """
  again = """
    fr:1: ok: lost released O. It's pinned.
    fr:2: view: lost released V. Taken by ok in [Cote].
    fr:3: del: lost released S. It can't be marked.
    fr:5: angle: lost released A. Taken by help in [Cote].
    6 labels in 2 menus: 0 to change, 0 without a shortcut.
    Left alone: 1 label in no menu.
    Released letters: 2 kept, 4 lost.

    """
  check_runs(
    [
      ("menus", "[Outils]\nhelp\nclose\n[Cote]\nok pinned\nview\ndel\nangle\nhelp\n"),
      ("fr", labels),
      ("old", released),
    ],
    [
      ("--menus menus --released old fr", CommandResult { stdout }),
      ("--check --menus menus --released old fr", CommandResult { stdout: again }),
    ],
  )
}

test "a marker that was never released moves to make room" with scenarios {
  stdout = """
    fr:3: circle: &Cercle -> C&ercle
    fr:4: arc: Arc -> Ar&c
    4 labels in 1 menu: 2 changed, 0 without a shortcut.
    Released letters: 2 kept, 0 lost.

    """
  check_run(
    [
      ("menus", "[Dessin]\naxis\nradius\ncircle\narc\n"),
      ("fr", "axis = &Axe\nradius = &Rayon\ncircle = &Cercle\narc = Arc\n"),
      ("old", "axis = &Axe\nradius = &Rayon\ncircle = &Cercle & disque\narc = Arc\n"),
    ],
    "--menus menus --released old fr",
    CommandResult { stdout },
  )
}

test "a released letter is kept even if another label then goes without" with scenarios {
  stdout = """
    fr:1: axis: A&xe -> &Axe
    fr:4: arc: &Arc -> Arc
    fr:4: arc: lost released B. It can't be marked.
    fr:4: arc: no shortcut for "Arc". Taken: A by axis in [Dessin], R by radius in [Dessin], C by circle in [Dessin].
    [Dessin] is crowded: no shortcut for arc.
    4 labels in 1 menu: 2 changed, 1 without a shortcut.
    Released letters: 3 kept, 1 lost.

    """
  check_run(
    [
      ("menus", "[Dessin]\naxis\nradius\ncircle\narc\n"),
      ("fr", "axis = A&xe\nradius = &Rayon\ncircle = &Cercle\narc = &Arc\n"),
      ("old", "axis = &Axe\nradius = &Rayon\ncircle = &Cercle\narc = Cour&be\n"),
    ],
    "--menus menus --released old fr",
    CommandResult { exit_code: 1, stdout },
  )
}

test "an empty release lets any marker make room, and leaves the rest alone" with scenarios {
  stdout = """
    fr:1: x: X -> &X
    fr:2: axis: A&xe -> &Axe
    3 labels in 1 menu: 2 changed, 0 without a shortcut.
    Released letters: 0 kept, 0 lost.

    """
  check_run(
    [
      ("menus", "[Repère]\nx\naxis\nline\n"),
      ("fr", "x = X\naxis = A&xe\nline = Li&gne\n"),
      ("old", ""),
    ],
    "--menus menus --released old fr",
    CommandResult { stdout },
  )
}

test "of two labels that want a letter, the one that would lose a marker gives way" with scenarios {
  stdout = """
    fr:2: cut: Couper tout -> &Couper tout
    fr:1: copy: lost released C. Taken by cut in [Édition].
    3 labels in 1 menu: 1 changed, 0 without a shortcut.
    Released letters: 2 kept, 1 lost.

    """
  check_run(
    [
      ("menus", "[Édition]\ncopy\ncut\nhelp\n"),
      ("fr", "copy = C&opier\ncut = Couper tout\nhelp = &?\n"),
      ("old", "copy = &Copier\ncut = &Couper tout\nhelp = &?\n"),
    ],
    "--menus menus --released old fr",
    CommandResult { stdout },
  )
}

test "a key that's in two released files is refused" with scenarios {
  stderr = "shortcuts: old2:1: arc is already defined at old1:1\n"
  check_run(
    [
      ("menus", "[Dessin]\narc\n"),
      ("fr", "arc = Arc\n"),
      ("old1", "arc = &Arc\n"),
      ("old2", "arc = A&rc\n"),
    ],
    "--menus menus --released old1 --released old2 fr",
    CommandResult { exit_code: 2, stderr },
  )
}

test "a released file that's missing or malformed is refused" with scenarios {
  (name, problem) = each(("absent", ": no such file or folder"), ("old", ":2: expected KEY = TEXT"))
  check_run(
    sample() + [("old", "save = &Enregistrer\nexport")],
    "--released {name} {fix}",
    CommandResult { exit_code: 2, stderr: "shortcuts: {name}{problem}\n" },
  )
}

test "a released file is only saved if it's a label file too" with scenarios {
  with_files(sample() + [("old", dialog_labels)], () => {
    outcome = run_command("--released main --released old {fix}")
    expect outcome.exit_code == 0 and outcome.stdout.ends_with("letters: 2 kept, 2 lost.\n")
    expect read_file("main") == repaired_main_labels and read_file("old") == dialog_labels
  })
}
