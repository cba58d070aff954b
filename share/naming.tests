test "every way of writing a tag gives the same tree" {
  expect tree_id(each("T-42", "t42", " T 042 ", "#t.0042", "Ｔ–４２", "T-4\u{200b}2")) == "T-42"
}

test "different tags stay different" {
  expect tree_id("1-23") != tree_id("12-3")
  expect tree_id("T-420") != tree_id("T-42")
  expect tree_id("42a") != tree_id("42b")
  expect tree_id("T-000") == "T-0"
}

expect tree_id(" #- ") == ""

// Addresses hold a tree's id, and forms read it back as a tag.
test "a tree's id is one of its tags" (tag: Text) { expect tree_id(tree_id(tag)) == tree_id(tag) }

test "a species is the same whatever its case and spacing" {
  expect is_same_species("Ficus insipida", each(" ficus  INSIPIDA ", "Ficus\u{a0}insipida"))
  expect not is_same_species("Ficus insipida", each("Ficus", "Ficus maxima"))
}
