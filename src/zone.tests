// Publishes each text as one update, whose lines are separated by commas.
fn zone_after(updates: [Str]) -> Zone {
  var zone = Zone.new()
  for update in updates {
    edits = update.split(',').map(line => records.parse_edit(line.trim()) else panic("a bad edit"))
    zone.publish(zone.serial(), edits)
  }

  zone
}

fn Zone.listing(self, version: Version, after: Name? = none) -> List<Text> {
  page = @full_page(version, after, pages.max_page_size)
  page.entries.flat_map(entry => entry.added.map(record => "{entry.name} {record}"))
}

test "the zone can be read as it was at each version" {
  zone = zone_after([
    "+ b 1 NS x, + c 1 NS x",
    "- b 1 NS x, + a 1 NS x",
    "+ c 1 NS y",
    "+ b 1 NS z, - c 1 NS x, - c 1 NS y",
  ])
  expect zone.listing(0).is_empty()
  expect zone.listing(1) == ["b 1 NS x", "c 1 NS x"]
  expect zone.listing(2) == ["a 1 NS x", "c 1 NS x"]
  expect zone.listing(3) == ["a 1 NS x", "c 1 NS x", "c 1 NS y"]
  expect zone.listing(4) == ["a 1 NS x", "b 1 NS z"]
}

test "a full copy resumes after any name, even one that begins another or has since gone" {
  zone = zone_after(["+ a 1 NS x, + a.b 1 NS x, + ab 1 NS x", "- a 1 NS x, - a.b 1 NS x"])
  expect zone.listing(1, "a") == ["a.b 1 NS x", "ab 1 NS x"]
  expect zone.listing(1, "a.b") == ["ab 1 NS x"]
  expect zone.listing(1, "ab").is_empty()
}

test "edits that cancel out within an update leave no history" {
  zone = zone_after(["+ a 1 NS x", "+ b 1 NS x, - b 1 NS x, - a 1 NS x, + a 1 NS x"])
  expect zone.version == 2
  expect zone.past.size() == 1
}

test "trimming frees the history, and leaves later versions as they were" {
  var zone = zone_after(["+ a 1 NS x, + b 1 NS x", "- a 1 NS x", "+ b 1 NS y"])
  _ = zone.forget_oldest()
  expect not zone.holds(0)
  expect zone.listing(1) == ["a 1 NS x", "b 1 NS x"]

  for _ in 0..2 { _ = zone.forget_oldest() }
  expect zone.listing(3) == ["b 1 NS x", "b 1 NS y"]
  expect (zone.names.size(), zone.past.size(), zone.past_summaries.size()) == (1, 0, 0)
}
