// Serials that the registry chooses, which may jump or come round again.
import runtime
import tasks
import server/scenarios { kill, set_disk_fault }
import ../client {
  begin, draft, expect_last_reply, fetch_rest, oldest_held, open, publish, reconnect, send,
  send_delegations, sign_in,
}
import ../main { restart, start_again, with_flags, with_server }
import ../samples { delegations, padding }

with scenarios

// Takes the serial from 100 all the way round to 100 again, where the zone has b in place of a.
// Returns the checksums of those two versions.
fn reuse_a_serial() -> (Text, Text) {
  expect send("registry", "UPDATE 0 2 100\n{padding}\n+ a 60 NS x") == "OK 100"
  first = send("ns1", "STATUS")
  expect send("registry", "UPDATE 100 1 2000000000\n- a 60 NS x") == "OK 2000000000"
  expect send("registry", "UPDATE 2000000000 0 4000000000") == "OK 4000000000"
  expect send("registry", "UPDATE 4000000000 1 100\n+ b 60 NS x") == "OK 100"
  second = send("ns1", "STATUS")
  (first.split(' ').list()[2], second.split(' ').list()[2])
}

test "updates and releases get the dates that the registry chooses, and keep them" {
  with_server(() => {
    expect send_delegations("UPDATE 0 3 2027010700", "+ bank ns1, + bank ns2, + shop ns1")
      == "OK 2027010700"
    expect send_delegations("UPDATE 2027010700 1", "+ typo ns1") == "OK 2027010701"
    expect send_delegations("UPDATE 2027010701 3 2027010800", "- typo ns1, - shop ns1, + shop ns9")
      == "OK 2027010800"
    expect send("registry", "STATUS") == "OK 2027010800 78d1de23c0a4b015 108 0 0"

    offer = open("ns1", "OPEN 2027010700")
    expect (offer.kind, offer.serial, offer.checksum, offer.size)
      == ("DIFF", "2027010800", "78d1de23c0a4b015", 72)
    expect fetch_rest("ns1", offer) == [delegations("- shop ns1, + shop ns9")]
    for skipped in [2027010702, 2027010799] {
      full = open("ns1", "OPEN {skipped}")
      expect (full.kind, full.size) == ("FULL", 108)
    }

    expect send("ns1", "OPEN 2027010800") == "CURRENT 2027010800 78d1de23c0a4b015"

    for chosen in [2027010800, 2027010702, 4174494448] {
      expect send("registry", "UPDATE 2027010800 0 {chosen}") == "ERR behind"
    }

    expect send_delegations("UPDATE 2027010800 1 5", "- typo ns1") == "ERR behind"
    expect send("registry", "UPDATE 7 0 3") == "ERR stale 2027010800"
    expect send("registry", "UPDATE 2027010800 0 4294967296") == "ERR syntax"

    reconnect()
    a = begin()
    expect send_delegations("PART {a} 0 3", "+ bank ns1, + bank ns2, + cafe ns1") == "OK 3"
    expect send("registry", "RELEASE {a} 2027010800 0000000000000000 2027010800") == "ERR behind"
    expect send("registry", "RELEASE {a} 2027010800 d8d00de8d74caaf5 2027010900") == "OK 2027010900"
    kill()
    start_again()
    later = open("ns1", "OPEN 2027010800")
    expect (later.kind, later.serial, later.size) == ("DIFF", "2027010900", 72)
    expect fetch_rest("ns1", offer) == [delegations("- shop ns1, + shop ns9")]
    expect send("registry", "UPDATE 2027010900 0") == "OK 2027010901"
  })
}

test "a jump counts as one update, however far it goes" {
  with_flags(["--first-serial", "4294967290", "--keep-serials", "2"], () => {
    expect send_delegations("UPDATE 4294967290 3 4294967295", "+ bank ns1, + bank ns2, + shop ns1")
      == "OK 4294967295"
    expect send_delegations("UPDATE 4294967295 1 1000", "+ typo ns1") == "OK 1000"
    expect send_delegations("UPDATE 1000 1 2147484647", "+ cafe ns1") == "OK 2147484647"
    offer = open("ns1", "OPEN 4294967295")
    expect (offer.kind, offer.size) == ("DIFF", 72)

    expect send("registry", "UPDATE 2147484647 0") == "OK 2147484648"
    (full, difference) = (open("ns1", "OPEN 4294967295"), open("ns1", "OPEN 1000"))
    expect (full.kind, full.size, difference.kind, difference.size) == ("FULL", 180, "DIFF", 36)
    expect send("ns1", "CLOSE {offer.id}") == "OK"
    expect oldest_held() == "1000"
  })
}

test "a serial that's behind is refused after stale, and before everything else" {
  with_flags(["--first-serial", "7"], () => {
    lines = List.filled_by(100, i => "+ n{i} 60 NS x").join("\n")
    if each(true, false) { set_disk_fault(:full) } else { runtime.simulate_memory_shortage(true) }
    for (base, reply) in [(7, "ERR behind"), (6, "ERR stale 7")] {
      expect send("registry", "UPDATE {base} 100 6\n{lines}") == reply
      expect send("registry", "RELEASE other {base} 0000000000000000 6") == reply
    }

    expect send("registry", "UPDATE 7 100 9\n{lines}") == "ERR unsaved"
    expect send("ns1", "OPEN") == "ERR unready"
  })
}

test "a last word that isn't a serial closes the connection" {
  with_server(() => {
    request = each("UPDATE 0 0", draft(0, []))
    word = each("", "-1", "+1", "x", "4294967296", "1 2")
    expect_last_reply("registry", "{request} {word}\nSTATUS", "ERR syntax")
  })
}

test "of several serials that are chosen at once, the zone gets the one that's confirmed" {
  with_server(() => {
    requests = ["{draft(0, [])} 100", "UPDATE 0 0 200", "UPDATE 0 0"]
    for i in 0..3 { sign_in("registry-{i}") }
    replies = simulate(only: [], () => tasks.map_index(3, i => send("registry-{i}", requests[i])))

    serial = open("ns1").serial
    expect replies == ["100", "200", "1"].map(own => if own == serial {
      "OK {own}"
    } else {
      "ERR stale {serial}"
    })
  })
}

test "whatever fails, a chosen serial is published with its records, or else is forgotten" {
  with_server(() => {
    publish(["+ a 60 NS x"])
    request = if each(true, false) {
      "UPDATE 1 1 2027010700\n+ b 60 NS x"
    } else {
      "{draft(1, ["+ a 60 NS x", "+ b 60 NS x"])} 2027010700"
    }

    reply = simulate(() => send("registry", request))

    reconnect()
    full = open("ns1")
    if full.serial == "1" {
      expect reply != "OK 2027010700" and send("registry", "UPDATE 1 0") == "OK 2"
    } else {
      expect reply != "ERR unsaved" and full.serial == "2027010700"
      expect fetch_rest("ns1", full) == [["+ a 60 NS x", "+ b 60 NS x"]]
    }
  })
}

test "a serial that has come round again needs a checksum to say which copy it is" {
  with_server(() => {
    (first, second) = reuse_a_serial()
    expect open("ns1", "OPEN 100").kind == "FULL"
    expect send("ns1", "OPEN 100 {second}") == "CURRENT 100 {second}"
    expect fetch_rest("ns1", open("ns1", "OPEN 100 {first}")) == [["- a 60 NS x", "+ b 60 NS x"]]

    publish(["+ c 60 NS x"])
    expect open("ns1", "OPEN 100").kind == "FULL"
    expect fetch_rest("ns1", open("ns1", "OPEN 100 {second}")) == [["+ c 60 NS x"]]
    expect open("ns1", "OPEN 2000000000").kind == "DIFF"
  })
}

test "a caller older than the history gets a full copy, even if its serial has come round again" {
  with_flags(["--keep-serials", "1"], () => {
    (first, second) = reuse_a_serial()
    expect oldest_held() == "4000000000"
    restart()
    for replica in ["100", "100 {first}"] { expect open("ns1", "OPEN {replica}").kind == "FULL" }
    expect send("ns1", "OPEN 100 {second}") == "CURRENT 100 {second}"

    // This one was skipped the first time round.
    publish([])
    expect send("ns1", "OPEN 101") == "CURRENT 101 {second}"
  })
}

test "a serial that has come round to the same records needs no checksum" {
  with_server(() => {
    publish(["+ a 60 NS x"])
    for (base, chosen) in [(1, 2_000_000_000), (2_000_000_000, 4_000_000_000), (4_000_000_000, 1)] {
      expect send("registry", "UPDATE {base} 0 {chosen}") == "OK {chosen}"
    }

    expect send("ns1", "OPEN 1") == "CURRENT 1 11f5b543544bdff3"
  })
}
