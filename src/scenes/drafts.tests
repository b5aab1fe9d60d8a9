// Beginning, filling and ending a draft.
import runtime
import tasks
import server/scenarios { move_clock, set_disk_fault, wait }
import ../client {
  begin, expect_last_reply, fetch_rest, open, publish, reconnect, send, send_part, sign_in,
}
import ../main { restart, with_flags, with_server }

with scenarios

test "a draft keeps its parts through a power failure, and any publisher's connection may resume it" {
  with_server(() => {
    id = begin()
    expect send_part(id, 0, ["+ b 60 NS x", "+ a 60 NS x"]) == "OK 2"
    restart()
    sign_in("registry-other")
    expect send_part(id, each(0, 1, 3), ["+ c 60 NS x"], "registry-other") == "ERR offset 2"
    expect send_part(id, 2, ["+ A. 60 NS x"], "registry-other") == "ERR exists 1"
    expect send_part(id, 2, ["+ a 60 NS y"], "registry-other") == "OK 3"
  })
}

test "a draft isn't part of the zone, and doesn't hold up an update" {
  with_server(() => {
    id = begin()
    expect send_part(id, 0, ["+ a 60 NS x", "+ b 60 NS x"]) == "OK 2"
    expect send("ns1", "STATUS") == "OK 0 0000000000000000 0 0 0"
    expect send("ns1", "OPEN") == "ERR unready"
    publish(["+ a 60 NS x", "+ c 60 NS x"])
    expect fetch_rest("ns1", open("ns1")) == [["+ a 60 NS x", "+ c 60 NS x"]]
    expect send_part(id, 2, ["+ c 60 NS x"]) == "OK 3"
  })
}

test "a refused part adds nothing, and is gone or at the wrong offset before its lines are checked" {
  with_server(() => {
    id = begin()
    crowd = List.filled_by(255, i => "+ a 60 NS x{i}")
    expect send_part(id, 0, crowd.map(line => line[..])) == "OK 255"
    expect send_part("other", 0, ["+ a 60 NS x0"]) == "ERR gone"
    expect send_part(id, 0, ["+ a 60 NS x0"]) == "ERR offset 255"
    expect send_part(id, 255, ["+ b 60 NS x", "+ b 60 NS x"]) == "ERR exists 2"
    expect send_part(id, 255, ["+ b 60 NS x", "+ a 60 NS y", "+ a 60 NS z"]) == "ERR crowded 3"
    expect send_part(id, 255, ["+ a 60 NS y", "+ a 60 NS x0"]) == "ERR exists 2"

    set_disk_fault(:full)
    expect send_part(id, 255, ["+ b 60 NS x"]) == "ERR unsaved"
    set_disk_fault(:ok)
    expect send_part(id, 255, ["+ b 60 NS x", "+ a 60 NS y"]) == "OK 257"
  })
}

test "a draft ends when it's dropped or at the next BEGIN, even with memory full" {
  with_server(() => {
    first = begin()
    expect send_part(first, 0, ["+ a 60 NS x"]) == "OK 1"
    runtime.simulate_memory_shortage(true)
    lines = List.filled_by(100, i => "+ n{i} 60 NS x")
    expect send_part(first, 1, lines.first_items(each(1, 100)).map(line => line[..]))
      == "ERR unsaved"
    expect send_part(first, 0, lines.map(line => line[..])) == "ERR offset 1"
    expect send_part(first, 1, ["+ a 60 NS x"]) == "ERR exists 1"
    expect send_part(first, 1, []) == "OK 1"

    if each(true, false) { expect send("registry", "DROP {first}") == "OK" } else { _ = begin() }
    expect send_part(first, 1, lines.map(line => line[..])) == "ERR gone"
    runtime.simulate_memory_shortage(false)
    second = begin()
    expect send("registry", "DROP {first}") == "OK"
    expect send_part(second, 0, ["+ a 60 NS x"]) == "OK 1"
  })
}

test "with memory full and a failed disk, a part is only checked if its lines were given up" {
  with_server(() => {
    set_disk_fault(:error)
    expect send("registry", "UPDATE 0 0") == "ERR unconfirmed"
    runtime.simulate_memory_shortage(true)
    lines = List.filled_by(100, i => "+ n{i} 60 NS x")
    for (count, reply) in [(100, "ERR gone"), (1, "ERR unsaved")] {
      expect send_part("other", 0, lines.first_items(count).map(line => line[..])) == reply
    }
  })
}

test "a draft's time isn't changed by its parts or a restart, and its end is final" {
  with_flags(["--draft-time", "1m"], () => {
    id = begin()
    wait(30s)
    restart(["--draft-time", each("1s", "1h")])
    wait(27s)
    expect send_part(id, 0, ["+ a 60 NS x"]) == "OK 1"
    wait(4s)
    move_clock(each(0s, -1h))
    expect send_part(id, 1, []) == "ERR gone"
  })
}

test "a draft whose time ran out while the server was down is gone at once" {
  with_server(() => {
    id = begin()
    move_clock(6h)
    restart()
    expect send_part(id, 0, []) == "ERR gone"
  })
}

test "a part with a removal or too many lines closes its connection, and adds nothing" {
  with_server(() => {
    id = begin()
    rest = each("0 2\n+ a 60 NS x\n- a 60 NS x", "0 10001", "-1 0", "0")
    expect_last_reply("registry", "PART {id} {rest}\nSTATUS", "ERR syntax")
    sign_in("registry-other")
    expect send_part(id, 0, [], "registry-other") == "OK 0"
  })
}

test "a secondary can't touch a draft" {
  with_server(() => {
    id = begin()
    expect send(
      "ns1",
      each("BEGIN", "PART {id} 0 1\n+ a 60 NS x", "DROP {id}", "RELEASE {id} 0 0000000000000000"),
    ) == "ERR denied"
    expect send_part(id, 0, []) == "OK 0"
  })
}

test "of several parts at one offset at once, just one is added" {
  with_server(() => {
    id = begin()
    for i in 0..3 { sign_in("registry-{i}") }
    replies = simulate(only: [], () => {
      tasks.map_index(3, i => send_part(id, 0, ["+ a 60 NS x{i}"], "registry-{i}"))
    })

    expect replies.sorted() == ["ERR offset 1", "ERR offset 1", "OK 1"]
  })
}

test "whatever fails, a part is added whole or not at all, and a confirmed one is kept" {
  with_server(() => {
    id = begin()
    lines = ["+ a 60 NS x", "+ b 60 NS x"]
    reply = simulate(() => send_part(id, 0, lines))

    reconnect()
    again = send_part(id, 0, lines)
    expect if again == "OK 2" {
      reply != "OK 2"
    } else {
      again == "ERR offset 2" and reply != "ERR unsaved"
    }
  })
}
