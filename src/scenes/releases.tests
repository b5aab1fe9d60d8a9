// Publishing a draft as one serial.
import runtime
import tasks
import server/scenarios { kill, move_clock, set_disk_fault, wait, write_bytes }
import ../client {
  begin, draft, fetch_rest, open, publish, reconnect, send, send_delegations, send_part, sign_in,
}
import ../main { restart, start_again, with_flags, with_server }
import ../samples { delegations, padding }

with scenarios

test "exports are released as one serial each, and the server works out what changed" {
  with_flags(["--first-serial", "4294967294"], () => {
    a = begin()
    expect send_delegations("PART {a} 0 2", "+ shop ns1, + bank ns1") == "OK 2"
    expect send("ns1", "OPEN") == "ERR unready"
    expect send("ns1", "STATUS") == "OK 4294967294 0000000000000000 0 4294967294 0"
    restart()
    expect send_delegations("PART {a} 0 2", "+ shop ns1, + bank ns1") == "ERR offset 2"
    expect send_delegations("PART {a} 2 2\n+ BANK.example. 3600 NS ns2.host.net", "+ old ns1")
      == "OK 4"

    expect send_delegations("PART {a} 4 2", "+ new ns1, + shop ns1") == "ERR exists 2"
    expect send_part(a, 4, []) == "OK 4"
    expect send("registry", "RELEASE {a} 4294967294 7ccb19fb3b02ce96") == "ERR mismatch"
    for reply in ["OK 4294967295", "ERR stale 4294967295"] {
      expect send("registry", "RELEASE {a} 4294967294 7c66e5e9e957de5f") == reply
    }

    expect send_part(a, 4, []) == "ERR gone"
    full = open("ns1")
    expect (full.kind, full.serial, full.checksum, full.size)
      == ("FULL", "4294967295", "7c66e5e9e957de5f", 143)

    b = begin()
    expect send_delegations("PART {b} 0 3", "+ shop ns9, + bank ns2, + bank ns1") == "OK 3"
    expect send("registry", "RELEASE {b} 4294967295 78d1de23c0a4b015") == "OK 0"
    offer = open("ns1", "OPEN 4294967295")
    expect (offer.kind, offer.serial, offer.checksum, offer.size)
      == ("DIFF", "0", "78d1de23c0a4b015", 107)
    expect fetch_rest("ns1", offer) == [delegations("- old ns1, - shop ns1, + shop ns9")]
    expect fetch_rest("ns1", full) == [delegations("+ bank ns1, + bank ns2, + old ns1, + shop ns1")]

    c = begin()
    expect send_delegations("PART {c} 0 3", "+ shop ns9, + bank ns2, + bank ns1") == "OK 3"
    expect send_delegations("UPDATE 0 1", "+ typo ns1") == "OK 1"
    expect send("registry", "RELEASE {c} 0 78d1de23c0a4b015") == "ERR stale 1"
    expect send("registry", "RELEASE {c} 1 78d1de23c0a4b015") == "OK 2"
    nothing = open("ns1", "OPEN 0")
    expect (nothing.kind, nothing.serial, nothing.size) == ("DIFF", "2", 0)
    removal = open("ns1", "OPEN 1")
    expect removal.kind == "DIFF" and fetch_rest("ns1", removal) == [delegations("- typo ns1")]

    (d, e) = (begin(), begin())
    expect send_part(d, 0, []) == "ERR gone"
    expect send("registry", "DROP {d}") == "OK"
    expect send_part(e, 0, []) == "OK 0"
    expect send_delegations("PART {e} 0 1", "- shop ns9") == "ERR syntax"
    expect send("ns1", "DROP {e}") == "ERR denied"
    reconnect()
    expect send("registry", "RELEASE {e} 2 0000000000000000") == "OK 3"
    emptied = open("ns1", "OPEN 2")
    expect (emptied.kind, emptied.size) == ("FULL", 0)

    restart(["--draft-time", "2s"])
    brief = begin()
    wait(4s)
    expect send_part(brief, 0, []) == "ERR gone"
  })
}

test "a release that there's no room for changes nothing, and can be sent again" {
  with_server(() => {
    publish(["+ a 60 NS x"])
    request = draft(1, ["+ b 60 NS x"])
    status = send("registry", "STATUS")
    if each(true, false) { set_disk_fault(:full) } else { runtime.simulate_memory_shortage(true) }
    expect send("registry", request) == "ERR unsaved"
    expect send("registry", "RELEASE other 7 0000000000000000") == "ERR stale 1"
    expect send("registry", "RELEASE other 1 0000000000000000") == "ERR gone"
    expect send("registry", "STATUS") == status

    set_disk_fault(:ok)
    runtime.simulate_memory_shortage(false)
    expect send("registry", request) == "OK 2"
    expect fetch_rest("ns1", open("ns1")) == [["+ b 60 NS x"]]
  })
}

test "secondaries get the old zone during a release, which outlasts its draft's time" {
  with_flags(["--draft-time", "3s"], () => {
    publish(["+ a 60 NS x"])
    offer = open("ns1")
    request = draft(1, ["+ b 60 NS x"])

    // Each of the release's three changes takes this long.
    set_disk_fault(:slow(2s))
    expect write_bytes("registry", "{request}\n", 5s).bytes().is_empty()
    expect send("ns1", "OPEN 1") == "CURRENT 1 {offer.checksum}"
    expect fetch_rest("ns1", offer) == [["+ a 60 NS x"]]
    expect write_bytes("registry", "", 10s).bytes() == "OK 2\n"
  })
}

test "a release that's killed midway is undone, and its draft still expires" {
  with_flags(["--draft-time", "1m"], () => {
    publish(["+ a 60 NS x"])
    request = draft(1, ["+ b 60 NS x"])
    set_disk_fault(:slow(2s))
    expect write_bytes("registry", "{request}\n", 3s).bytes().is_empty()
    kill()
    set_disk_fault(:ok)
    start_again()
    wait(1m)
    move_clock(-1h)
    expect send("registry", request) == "ERR gone"
    expect send("registry", "UPDATE 1 0") == "OK 2"
    expect fetch_rest("ns1", open("ns1")) == [["+ a 60 NS x"]]
  })
}

test "a request that overlaps a release comes wholly before it or wholly after it" {
  set_time_limit(120s)
  with_server(() => {
    publish(["+ a 60 NS x"])
    request = draft(1, ["+ b 60 NS x"])
    id = request.split(' ').list()[1]

    // Each has the two replies and the zone if it comes first, and its reply if it comes second.
    (other, first, second) = each(
      ("UPDATE 1 1\n+ c 60 NS x", ("OK 2", "ERR stale 2", "a c"), "ERR stale 2"),
      ("PART {id} 1 1\n+ a 60 NS y", ("OK 2", "ERR mismatch", "a"), "ERR gone"),
      ("DROP {id}", ("OK", "ERR gone", "a"), "OK"),
      ("BEGIN", ("OK id", "ERR gone", "a"), "OK id"),
      (request, ("OK 2", "ERR stale 2", "b"), "ERR stale 2"),
    )
    sign_in("registry-other")
    set_disk_fault(:slow(1s))
    delay = each(0s, 0.5s, 1.5s, 2.5s)
    (released, reply) = simulate(only: [], () => {
      tasks.all(
        () => send("registry", request),
        () => {
          wait(delay)
          send("registry-other", other)
        },
      )
    })

    names = fetch_rest("ns1", open("ns1"))[0].map(line => line[2..3]).join(" ")
    shown = if other == "BEGIN" and reply.size == "OK ".size + 32 { "OK id" } else { reply[..] }
    expect (shown, released[..], names[..])
      == if released == "OK 2" { (second, "OK 2", "b") } else { first }
  })
}

test "whatever fails, a release is published whole or not at all, and a confirmed one is kept" {
  with_server(() => {
    before = ["+ a 60 NS x", "+ b 60 NS x", padding]
    after = ["+ b 60 NS y", "+ c 60 NS x", padding]
    publish(before)
    request = draft(1, after)
    sends_again = each(true, false)
    reply = simulate(() => send("registry", request))

    reconnect()
    full = open("ns1")
    if full.serial == "1" {
      expect reply != "OK 2" and fetch_rest("ns1", full) == [before.map(line => copy line)]
      expect send("registry", if sends_again { request } else { "UPDATE 1 0" }) == "OK 2"
    } else {
      expect reply != "ERR unsaved" and send("registry", request) == "ERR stale 2"
    }

    is_released = full.serial == "2" or sends_again
    expect fetch_rest("ns1", open("ns1"))[0]
      == (if is_released { after } else { before }).map(line => copy line)
    expect fetch_rest("ns1", open("ns1", "OPEN 1"))[0].join(", ")
      == if is_released { "- a 60 NS x, - b 60 NS x, + b 60 NS y, + c 60 NS x" } else { "" }
  })
}
