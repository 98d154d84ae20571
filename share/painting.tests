import ./samples { paintings_with }

// A draft order can be older than the album, if another master has added or removed a painting.
test "an order that's out of date puts new paintings last, and ignores those that have gone" {
  paintings = paintings_with([:one_page, :two_pages, :one_page, :one_page])
  expect ids_of(in_order(paintings, ["D", "Z", "B"])) == ["D", "B", "A", "C"]
  expect ids_of(in_order(paintings, ["C", "A", "C"])) == ["C", "A", "B", "D"]
  expect in_order(paintings, []) == paintings
  expect in_order([], ["A"]).is_empty()
}
