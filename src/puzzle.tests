test "labels clash only where they're visible together" {
  expect clashing([[0, 1], [1, 2], [3, 4]], ['a', 'b', 'a', none, none]).is_empty()
  expect clashing([[0, 1], [1, 2]], ['a', 'b', 'b']) == Set.of([1, 2])
}
