test "the rows of ended drafts are freed in batches, and the open draft's are kept" {
  var drafts = Drafts.new()
  now = Moment.epoch()
  lines = List.filled_by(1_500, i => records.edit_of("+ n{i} 1 NS x"))
  for id in ["first", "second", "third"] {
    drafts.begin(id, now + 1s)
    expect drafts.add(id, 0, lines.map(line => line), now) == 1_500
  }

  for rows_left in [2_500, 1_500] {
    expect drafts.has_ended_rows()
    drafts.free_ended(2_000)
    expect drafts.names.size() == rows_left
  }

  expect not drafts.has_ended_rows()
  expect lines.all(line => drafts.records_of(line.name) == ["1 NS x"])

  drafts.drop("third")
  drafts.free_ended(2_000)
  expect drafts.names.size() == 0
}
