import ./samples { loaded }

const menus = "[M]\npin pinned\nworks\nR&D\nrival"
const original = "\u{feff}# R&D\r\npin = &Papier\r\nworks = &Barbe\r\n\r\nR&D  =  &Arc && axe \r\nrival = &Angle\nspare = &Zoom"
const other_file = "# Aide\n"

// The files are repaired by hand, and then `from` is replaced with `to` in both.
fn is_allowed(from: Str, to: Str) -> Bool {
  files = [original.replace("&Arc && axe", "Arc && a&xe"), other_file]
  expect from == "" or files.any(file => file.contains(from))
  after = loaded(menus, [files[0].replace(from, to), files[1].replace(from, to)])
  only_moves_markers(loaded(menus, [original, other_file]), after)
}

test "a label may get another letter, or lose its marker" {
  expect is_allowed("", "") and is_allowed("a&xe", "axe") and is_allowed("&Angle", "An&gle")
}

test "a marker can't move to another copy of its letter" {
  expect not is_allowed("&Papier", "Pa&pier") and not is_allowed("&Barbe", "Bar&be")
}

test "only markers may change in a file, even on the line of a label that moves" {
  (from, to) = each(
    ("\u{feff}", ""),
    ("# R&D", "# RD"),
    ("# Aide", "# aide"),
    ("Aide\n", "Aide"),
    ("\r\n\r\n", "\r\n"),
    ("Papier\r", "Papier"),
    ("e \r", "e "),
    ("e \r", "e\r"),
    ("D  =", "D ="),
    ("=  Arc", "= Arc"),
    ("Arc &&", "Arc et"),
    ("&Zoom", "Z&oom"),
    ("Zoom", "Zoom\n"),
  )

  expect not is_allowed(from, to)
}

test "a repair may not change the menus, the pins or the number of files" {
  before = loaded(menus, [original])
  list = each(menus.replace(" pinned", ""), menus.replace("rival", "[N]\nrival"), "[M]\npin pinned")
  expect not only_moves_markers(before, loaded(list, [original]))
  expect not only_moves_markers(before, loaded(menus, [original, ""]))
}
