test "a difference leaves out the records that are on both sides" {
  difference = between("a", ["1 NS x", "1 NS y"], ["1 NS z", "1 NS y"])
  expect difference == Difference { name: "a", removed: ["1 NS x"], added: ["1 NS z"] }
}

test "a checksum depends on the records, and not on how they came to be there" {
  direct = between("a", [], ["1 NS y", "1 NS z"]).checksum_after(0)
  first = between("a", [], ["1 NS z", "1 NS x"]).checksum_after(0)
  expect between("a", ["1 NS z", "1 NS x"], ["1 NS z", "1 NS y"]).checksum_after(first) == direct
  expect between("b", [], ["1 NS y", "1 NS z"]).checksum_after(0) != direct
}
