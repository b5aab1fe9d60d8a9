// Opening a transfer, and fetching its pages.
import server/scenarios { move_clock, power_loss }
import ../client { fetch, fetch_rest, open, publish, send, sign_in }
import ../main { restart, start_again, with_flags, with_server }
import ../samples { padding }

with scenarios

// ## Full copies

test "a page is filled with whole names, and a name that's too large gets its own" {
  with_flags(["--page-size", "24"], () => {
    publish(["+ e 60 NS x", "+ a 60 NS x", "+ d 60 NS x", "+ e 60 NS y", "+ b 60 NS x"])
    publish(["+ c 60 NS x", "+ c 60 NS y", "+ c 60 NS z"])
    offer = open("ns1")
    expect (offer.kind, offer.serial, offer.size) == ("FULL", "2", 96)
    expect fetch_rest("ns1", offer) == [
      ["+ a 60 NS x", "+ b 60 NS x"],
      ["+ c 60 NS x", "+ c 60 NS y", "+ c 60 NS z"],
      ["+ d 60 NS x"],
      ["+ e 60 NS x", "+ e 60 NS y"],
    ]
  })
}

test "a transfer resumes at its own serial, after updates and a power failure" {
  with_flags(["--page-size", "1"], () => {
    publish(["+ a 60 NS x", "+ b 60 NS x", "+ d 60 NS x"])
    offer = open("ns1")
    first = fetch("ns1", offer, ".")
    publish(["- a 60 NS x", "- b 60 NS x", "+ c 60 NS x", "+ d 60 NS y", "+ e 60 NS x"])

    restart()
    expect fetch("ns1", offer, ".") == first
    expect fetch_rest("ns1", offer, "a") == [["+ b 60 NS x"], ["+ d 60 NS x"]]
  })
}

test "a closed transfer is gone, and closing it again does no harm" {
  with_server(() => {
    publish([])
    offer = open("ns1")
    for _ in 0..2 { expect send("ns1", "CLOSE {offer.id}") == "OK" }
    expect send("ns1", "PAGE {offer.id} .") == "ERR gone"
  })
}

test "a secondary's ninth transfer ends its first, and nobody else's" {
  with_server(() => {
    publish([])
    sign_in("ns2")
    other = open("ns2")
    offers = List.filled_by(9, _ => open("ns1"))
    expect send("ns1", "PAGE {offers[0].id} .") == "ERR gone"
    for offer in offers[1..] { expect fetch("ns1", offer, ".").is_last }
    expect fetch("ns2", other, ".").is_last
  })
}

test "the ninth transfer still ends the first after a restart with the clock set back" {
  with_server(() => {
    publish([])
    earlier = List.filled_by(8, _ => open("ns1"))
    power_loss()
    move_clock(-1h)
    start_again()
    later = List.filled_by(2, _ => open("ns1"))
    for offer in earlier[..2] { expect send("ns1", "PAGE {offer.id} .") == "ERR gone" }
    for offer in earlier[2..] + later { expect fetch("ns1", offer, ".").is_last }
  })
}

// ## Differences

test "a difference has just the net changes, across a wrap, with each name's together" {
  with_flags(["--first-serial", "4294967293", "--page-size", "1"], () => {
    publish([padding, "+ a 60 NS x", "+ back 60 NS x", "+ z 60 NS x"])
    publish(["+ brief 60 NS x", "- back 60 NS x", "- z 60 NS x"])
    publish(["- a 60 NS x", "+ z 60 NS brief"])
    publish(["- brief 60 NS x", "+ back 60 NS x", "- z 60 NS brief", "+ z 60 NS y"])

    offer = open("ns1", "OPEN 4294967294")
    publish(["+ a 60 NS x", "+ z 60 NS late"])
    expect (offer.kind, offer.serial, offer.size) == ("DIFF", "1", 36)
    expect fetch_rest("ns1", offer) == [["- z 60 NS x", "+ z 60 NS y"], ["- a 60 NS x"]]
  })
}

test "changes that all cancel out leave one empty page" {
  with_server(() => {
    publish(["+ a 60 NS x"])
    publish(["- a 60 NS x"])
    offer = open("ns1", "OPEN 0 0000000000000000")
    expect (offer.kind, offer.serial, offer.size) == ("DIFF", "2", 0)
    expect fetch_rest("ns1", offer) == [[]]
  })
}

test "the full copy is sent once it's smaller by a byte" {
  with_server(() => {
    (server, kind) = each(("x", "DIFF"), ("xx", "FULL"))
    publish(["+ a 60 NS x", "+ b 60 NS {server}"])
    publish(["- b 60 NS {server}"])
    offer = open("ns1", "OPEN 1")
    expect (offer.kind, offer.size) == (kind, 12)
  })
}

test "a caller that's up to date opens nothing" {
  with_server(() => {
    publish([])
    expect send("ns1", each("OPEN 1", "OPEN 1 0000000000000000")) == "CURRENT 1 0000000000000000"
    expect send("ns1", "STATUS") == "OK 1 0000000000000000 0 0 0"
  })
}

test "a copy that the registry never published is replaced in full" {
  with_server(() => {
    publish([padding])
    first = open("ns1")
    publish(["+ a 60 NS x"])
    expect open("ns1", "OPEN 1 {first.checksum}").kind == "DIFF"
    for replica in ["3", "4294967295", "1 0123456789abcdef", "2 {first.checksum}"] {
      expect open("ns1", "OPEN {replica}").kind == "FULL"
    }
  })
}

test "a difference can't be resumed from a name that has no place in it" {
  with_server(() => {
    publish([padding])
    publish(["+ a 60 NS x"])
    offer = open("ns1", "OPEN 1")
    publish(["+ late 60 NS x"])
    expect send("ns1", "PAGE {offer.id} {each("padding", "late", "unknown")}") == "ERR cursor"
  })
}
