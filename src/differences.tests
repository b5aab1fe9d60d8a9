test "a difference leaves out the records that are on both sides" {
  difference = between("a", ["1 NS x", "1 NS y"], ["1 NS z", "1 NS y"])
  expect difference == Difference { name: "a", removed: ["1 NS x"], added: ["1 NS z"] }
}

test "a checksum depends on the records, and not on how they came to be there" {
  direct = between("a", [], ["1 NS y", "1 NS z"]).checksum_after(0)
  first = between("a", [], ["1 NS z", "1 NS x"]).checksum_after(0)
  expect between("a", ["1 NS z", "1 NS x"], ["1 NS z", "1 NS y"]).checksum_after(first) == direct
  expect between("b", [], ["1 NS y", "1 NS z"]).checksum_after(0) != direct
}

test "a difference's lines have its removals first, and take as many bytes as it says" {
  difference = between("a.example", ["1 NS x"], ["1 NS yy", "60 DS 1 2"])
  var lines = ""
  difference.write(edit lines)
  expect lines == "- a.example 1 NS x\n+ a.example 1 NS yy\n+ a.example 60 DS 1 2\n"
  expect difference.size() == lines.size
}
