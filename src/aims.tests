test "changing a pick gives the total that counting again would" (
  others: List<Choice?>,
  was: Choice?,
  now: Choice?,
) {
  var changed = total(others + [was])
  changed.change_pick(was, now)
  expect changed == total(others + [now])
}
