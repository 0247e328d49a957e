// Steering new markers with --avoid and --keys.
import server/scenarios { CommandResult, run_command }
import ../main { check_run, check_runs, fix, sample, with_files }

test "--keys makes an accented letter as good as any" with scenarios {
  with_files(sample(dialogs: "angle = &Angle\nhelp = À propos"), () => {
    expect run_command("--check {fix}").stdout.contains("-> À &propos")
    expect run_command("--check --keys éà {fix}").stdout.contains("-> &À propos")
  })
}

test "--avoid steers new markers, and leaves the translator's alone" with scenarios {
  labels = """
    dim.mark = &Marque centrale
    dim.update = Mettre à jour
    dim.line = Ligne
    dim.radius = Ra&yon

    """
  stdout = """
    fr:2: dim.update: Mettre à jour -> M&ettre à jour
    fr:3: dim.line: Ligne -> Lig&ne
    4 labels in 1 menu: 2 changed, 0 without a shortcut.

    """
  check_runs(
    [("menus", "[Cotation]\ndim.mark\ndim.update\ndim.line\ndim.radius\n"), ("fr", labels)],
    [
      ("--avoid ijlgpqy --menus menus fr", CommandResult { stdout }),
      (
        "--check --avoid ijlgpqy --menus menus fr",
        CommandResult { stdout: "4 labels in 1 menu: 0 to change, 0 without a shortcut.\n" },
      ),
    ],
  )
}

test "in a clash on an avoided letter, one label still keeps it" with scenarios {
  labels = "draw.point = &Point\ndraw.plane = &Plan\n"
  stdout = """
    fr:1: draw.point: &Point -> P&oint
    2 labels in 1 menu: 1 to change, 0 without a shortcut.

    """
  check_run(
    [("menus", "[Dessin]\ndraw.point\ndraw.plane\n"), ("fr", labels)],
    "--check --avoid 'I, J, L, G, P, Q, Y' --menus menus fr",
    CommandResult { exit_code: 1, stdout },
  )
}

test "an accented letter is better than an avoided one" with scenarios {
  stdout = """
    fr:3: view.aligned: Lignée -> Lign&ée
    4 labels in 1 menu: 1 changed, 0 without a shortcut.

    """
  check_run(
    [
      ("menus", "[Vue]\nview.name\nview.edit\nview.aligned\nview.grid pinned\n"),
      (
        "fr",
        "view.name = &Nom\nview.edit = &Effacer\nview.aligned = Lignée\nview.grid = &Grille\n",
      ),
    ],
    "--avoid ijlgpqy --menus menus fr",
    CommandResult { stdout },
  )
}

test "a digit can be avoided, and so can a letter of --keys" with scenarios {
  stdout = """
    fr:1: a: Échelle -> É&chelle
    fr:2: b: Effacer -> &Effacer
    fr:3: c: 3D -> 3&D
    3 labels in 1 menu: 3 changed, 0 without a shortcut.

    """
  check_run(
    [("menus", "[Outils]\na\nb\nc\n"), ("fr", "a = Échelle\nb = Effacer\nc = 3D\n")],
    "--keys éèàç --avoid É3 --menus menus fr",
    CommandResult { stdout },
  )
}

test "letters are avoided around released ones, and in a shared label" with scenarios {
  labels = """
    file.export = &Exporter
    file.save = &Enregistrer
    file.xref = &Xréf
    common.print = Imprimer
    plot.scale = &Marges

    """
  stdout = """
    fr:1: file.export: &Exporter -> Exp&orter
    fr:4: common.print: Imprimer -> Imp&rimer
    5 labels in 2 menus: 2 changed, 0 without a shortcut.
    Released letters: 3 kept, 0 lost.

    """
  check_run(
    [
      (
        "menus",
        "[Fichier]\nfile.export\nfile.save\nfile.xref\ncommon.print\n[Tracer]\nplot.scale\ncommon.print\n",
      ),
      ("fr", labels),
      ("old", "file.save = &Enregistrer\nfile.xref = &Xréf\nplot.scale = &Marges\n"),
    ],
    "--avoid ijlgpqy --released old --menus menus fr",
    CommandResult { stdout },
  )
}

test "an --avoid with no letters avoids nothing, and of two the last one counts" with scenarios {
  (list, marked) = each(("''", "&Ligne"), ("', &?'", "&Ligne"), ("i --avoid l", "L&igne"))
  stdout = "fr:1: a: Ligne -> {marked}\n1 label in 1 menu: 1 changed, 0 without a shortcut.\n"
  check_run(
    [("menus", "[Dessin]\na\n"), ("fr", "a = Ligne\n")],
    "--avoid {list} --menus menus fr",
    CommandResult { stdout },
  )
}

test "--keys only helps the accented letters that it lists" with scenarios {
  stdout = """
    fr:2: options: Options de tracé -> Options de &tracé
    fr:3: scale: Échelle -> &Échelle
    fr:4: about: À propos -> À &propos
    4 labels in 1 menu: 3 to change, 0 without a shortcut.

    """
  check_run(
    [
      ("menus", "[Fichier]\nopen\noptions\nscale\nabout\n"),
      ("fr", "open = &Ouvrir\noptions = Options de tracé\nscale = Échelle\nabout = À propos\n"),
    ],
    "--check --keys é --menus menus fr",
    CommandResult { exit_code: 1, stdout },
  )
}

test "an avoided letter goes to a label that wants it, or that has no other" with scenarios {
  stdout = """
    fr:1: line: Lig&ne -> &Ligne
    fr:2: fold: Pli -> &Pli
    2 labels in 1 menu: 2 changed, 0 without a shortcut.
    Released letters: 1 kept, 0 lost.

    """
  check_run(
    [
      ("menus", "[Dessin]\nline\nfold\n"),
      ("fr", "line = Lig&ne\nfold = Pli\n"),
      ("old", "line = &Ligne\n"),
    ],
    "--avoid ijlgpqy --menus menus --released old fr",
    CommandResult { stdout },
  )
}
