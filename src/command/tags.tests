// Labels that have HTML in them.
import server/scenarios { CommandResult, read_file, run_command }
import ../main { check_run, with_files }

// Repairs a menu of labels with the keys a, b and so on. Each comes as it's written before and
// after the run, and those that stay the same are pinned.
fn check_one_menu(labels: [(Str, Str)]) {
  var list = "[Cote]\n", original = "", stdout = ""
  for at, (before, after) in labels {
    key = "abcd"[at..at + 1]
    list.add(if after == before { "{key} pinned\n" } else { "{key}\n" })
    original.add("{key} = {before}\n")
    if after != before { stdout.add("fr:{at + 1}: {key}: {before} -> {after}\n") }
  }

  changed = stdout.count("\n")
  stdout.add("{labels.size} labels in 1 menu: {changed} changed, 0 without a shortcut.\n")
  check_run([("menus", list), ("fr", original)], "--menus menus fr", CommandResult { stdout })
}

test "a doctype is a tag, and so is one with spaces around an attribute's =" with scenarios {
  check_one_menu([
    (`<img src = "cote.png"> Largeur`, `<img src = "cote.png"> &Largeur`),
    (
      "<!DOCTYPE HTML><html><body>Hauteur</body></html>",
      "<!DOCTYPE HTML><html><body>&Hauteur</body></html>",
    ),
    ("<Echelle = 1>", "<&Echelle = 1>"),
  ])
}

test "a tag's name may be followed by an escaped space, or by = if it has an end tag"
    with scenarios {
  check_one_menu([
    (`<a\nhref="aide.html">Aide</a>`, `<a\nhref="aide.html">&Aide</a>`),
    (`<a\thref="vue.html">Vue</a>\tF2`, `<a\thref="vue.html">&Vue</a>\tF2`),
    ("<color=red>Largeur</color>", "<color=red>&Largeur</color>"),
    ("<x=0>", "<x=&0>"),
  ])
}

test "no marker goes between a style or a title tag and its end tag" with scenarios {
  check_one_menu([
    (
      `<style>p { color: red }</style><p>&Largeur</p>`,
      `<style>p { color: red }</style><p>L&argeur</p>`,
    ),
    ("&Ligne", "&Ligne"),
    (
      `<html><head><TITLE lang="fr">Note</title></head><body>Hauteur</body></html>`,
      `<html><head><TITLE lang="fr">Note</title></head><body>&Hauteur</body></html>`,
    ),
    ("<Style>", "<&Style>"),
  ])
}

test "a marker that's already in a style refuses the run" with scenarios {
  labels = "width = <style>&p \{ color: red }</style><p>Largeur</p>\n"
  with_files([("menus", "[Cote]\nwidth\n"), ("fr", labels)], () => {
    outcome = run_command("{each("--check ", "")}--menus menus fr")
    expect outcome.exit_code == 2 and outcome.stdout == ""
    expect outcome.stderr.starts_with("shortcuts: fr:1: width has a marker on")
    expect read_file("fr") == labels
  })
}
