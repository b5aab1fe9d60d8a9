import ./records

fn Zone.update(edit self, lines: [Str]) {
  edits = lines.map(line => records.parse_edit(line) else panic("a bad edit"))
  @publish(@serial(), edits.map(change => change))
}

test "a difference keeps its order when its names change again and older history is trimmed" {
  var zone = Zone.new()
  zone.update(["+ a 1 NS x", "+ b 1 NS x", "+ padding 1 TXT {"x".repeat(50)}"])
  zone.update(["- b 1 NS x"])
  zone.update(["- a 1 NS x", "+ b 1 NS y"])
  plan = choose(zone, Replica { serial: 1 }, Retention { serials: 9, bytes: 9_999 })

  var later = copy zone
  later.update(["+ a 1 NS x", "- b 1 NS y"])
  _ = later.forget_oldest()
  visits = [Visit { zone: copy zone, page_size: 1 }, Visit { zone: later, page_size: 99 }]
  expect plan.fetch_all(zone, visits[..1]) is none
  expect plan.fetch_all(zone, visits) == [
    Difference { name: "b", removed: ["1 NS x"], added: ["1 NS y"] },
    Difference { name: "a", removed: ["1 NS x"], added: [] },
  ]
}
