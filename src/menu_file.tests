fn read(text: Str) -> (List<Menu>, List<Text>) {
  var problems = List<Text>()
  menus = parse(Source { name: "menus", bytes: text.bytes }, edit problems)
  (menus, problems)
}

test "reads menus, their labels and their pins" {
  (menus, problems) = read("# note\n[ Mise en page ]\r\n  a\n  b  pinned\n\n[Vide]\n[Aide]\na")
  expect problems == []
  expect menus.map(menu => menu.name) == ["Mise en page", "Vide", "Aide"]
  expect menus[0].items
    == [Item { key: "a", is_pinned: false, line: 3 }, Item { key: "b", is_pinned: true, line: 4 }]
  expect menus[1].items == []
  expect menus[2].items == [Item { key: "a", is_pinned: false, line: 8 }]
}

test "reports every mistake, including a misspelled pin" {
  expect read("a\n[M]\nb pined\nc\nc pinned\n[M]\n[N\n[]").1 == [
    "menus:1: a comes before the first [MENU]",
    "menus:3: expected [MENU], KEY or KEY pinned",
    "menus:5: c is already in this menu",
    "menus:6: there's already a menu named M",
    "menus:7: expected [MENU], KEY or KEY pinned",
    "menus:8: expected [MENU], KEY or KEY pinned",
  ]
}
