import ./zone { update }

test "a difference keeps its order when its names change again and older history is trimmed" {
  var zone = Zone.new()
  update(edit zone, ["+ a 1 NS x", "+ b 1 NS x", "+ padding 1 TXT {"x".repeat(50)}"])
  update(edit zone, ["- b 1 NS x"])
  update(edit zone, ["- a 1 NS x", "+ b 1 NS y"])
  plan = choose(zone, Replica { serial: 1 }, Retention { serials: 9, bytes: 9_999 })

  var later = copy zone
  update(edit later, ["+ a 1 NS x", "- b 1 NS y"])
  _ = later.trim_oldest()
  visits = [Visit { zone: copy zone, page_size: 1 }, Visit { zone: later, page_size: 99 }]
  expect plan.fetch_all(zone, visits[..1]) is none
  expect plan.fetch_all(zone, visits) == [
    Difference { name: "b", removed: ["1 NS x"], added: ["1 NS y"] },
    Difference { name: "a", removed: ["1 NS x"], added: [] },
  ]
}

// Publishes empty updates until the zone has this serial, the next time that it comes round.
fn Zone.go_round_to(edit self, serial: Serial) {
  loop {
    next = if serials.is_ahead(serial, @serial()) { serial } else { @serial() +% 2_147_483_647 }
    @publish(@serial(), [], next)
    if next == serial { return }
  }
}

type Few = Int where 1 <= it <= 9

test "whatever an older build trimmed gets a full copy when it comes round, unlike what follows" (
  first_serial: Serial?,
  before_wrap: Few,
  trimmed: Few,
  trims_again: Bool,
) {
  first = first_serial else u32.wrap(-before_wrap)
  var earlier = Zone.new()
  earlier.begin_at(first)
  for i in 0..trimmed {
    update(edit earlier, ["+ n{i} 1 NS x"])
    zone.trim_without_listing(edit earlier)
  }

  for offset in List.filled_by(trimmed, i => i) + [trimmed + 1, trimmed + 2_147_483_647] {
    serial = first +% u32(offset)
    var later = copy earlier
    later.go_round_to(serial)
    while trims_again and later.oldest < later.version { _ = later.trim_oldest() }
    plan = choose(later, Replica { serial }, Retention { serials: 9, bytes: 9_999 })
    expect if offset < trimmed { plan.base is none } else { plan.is_up_to_date() }
  }
}
