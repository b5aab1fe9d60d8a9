// Updates, and the status that they lead to.
import runtime
import tasks
import server/scenarios { close, set_disk_fault, write_bytes }
import ../client { fetch_rest, open, publish, reconnect, send, sign_in }
import ../main { restart, with_flags, with_server }
import ../samples { padding }

with scenarios

test "each update gets the next serial, and survives a power failure" {
  with_server(() => {
    expect send("registry", "UPDATE 0 2\n+ a 60 NS x\n+ b 60 NS x") == "OK 1"
    expect send("registry", "UPDATE 1 1\n- A. 60 NS x") == "OK 2"

    restart()
    expect send("registry", "UPDATE 2 1\n- a 60 NS x") == "ERR missing 1"
    expect send("registry", "UPDATE 2 1\n- b 60 NS x") == "OK 3"
  })
}

test "a refused update changes nothing" {
  with_server(() => {
    expect send("registry", "UPDATE 7 1\n+ a 60 NS x") == "ERR stale 0"
    expect send("registry", "UPDATE 0 2\n+ a 60 NS x\n+ a 60 NS x") == "ERR exists 2"
    expect send("registry", "UPDATE 0 2\n+ a 60 NS x\n- a 61 NS x") == "ERR missing 2"
    crowd = List.filled_by(257, i => "+ a 60 NS x{i}").join("\n")
    expect send("registry", "UPDATE 0 257\n{crowd}") == "ERR crowded 257"

    set_disk_fault(:full)
    expect send("registry", "UPDATE 0 1\n+ a 60 NS x") == "ERR unsaved"
    set_disk_fault(:ok)

    sign_in("registry-dropped")
    _ = write_bytes("registry-dropped", "UPDATE 0 2\n+ a 60 NS x\n+ b 60 NS x", 1s)
    close("registry-dropped")
    expect send("registry", "UPDATE 0 1\n+ a 60 NS x") == "OK 1"
  })
}

test "an update whose lines there's no memory for is still read to its end, and answered" {
  with_server(() => {
    lines = List.filled_by(100, i => "+ n{i} 60 NS x").join("\n")
    runtime.simulate_memory_shortage(true)
    expect send("registry", "UPDATE 0 100\n{lines}") == "ERR unsaved"
    expect send("registry", "UPDATE 7 100\n{lines}") == "ERR stale 0"
    expect send("registry", "STATUS") == "OK 0 0000000000000000 0 0 0"
    sign_in("registry-other")
    expect send("registry-other", "UPDATE 0 101\n{lines}\nSTATUS") == "ERR syntax"

    runtime.simulate_memory_shortage(false)
    expect send("registry", "UPDATE 0 101\n{lines}\n+ n50 60 NS x") == "ERR exists 101"
    expect send("registry", "UPDATE 0 100\n{lines}") == "OK 1"
  })
}

test "of several updates to one serial at once, just one is published" {
  with_server(() => {
    for i in 0..3 { sign_in("registry-{i}") }
    replies = simulate(only: [], () => {
      tasks.map_index(3, i => send("registry-{i}", "UPDATE 0 1\n+ a 60 NS x{i}"))
    })

    expect replies.sorted() == ["ERR stale 1", "ERR stale 1", "OK 1"]
  })
}

test "the status has the zone's serial, checksum and size" {
  with_server(() => {
    expect send("ns1", "STATUS") == "OK 0 0000000000000000 0 0 0"
    expect send("registry", "UPDATE 0 2\n+ a 60 NS x\n+ b 60 NS y") == "OK 1"
    expect send("registry", "UPDATE 1 1\n- b 60 NS y") == "OK 2"

    // The checksum is the start of what sha256sum prints for "a 60 NS x".
    expect send("ns1", "STATUS") == "OK 2 11f5b543544bdff3 12 0 0"
  })
}

test "serials wrap around, and a restart doesn't go back to the first" {
  with_flags(["--first-serial", "4294967295"], () => {
    expect send("registry", "UPDATE 4294967295 0") == "OK 0"
    restart()
    expect send("registry", "UPDATE 0 0") == "OK 1"
  })
}

test "whatever fails, an update is published whole or not at all, and a confirmed one is kept" {
  with_server(() => {
    publish([padding, "+ a 60 NS x"])
    reply = simulate(() => send("registry", "UPDATE 1 2\n- a 60 NS x\n+ b 60 NS x"))

    reconnect()
    full = open("ns1")
    if full.serial == "1" {
      expect reply != "OK 2" and fetch_rest("ns1", full) == [["+ a 60 NS x", padding]]
    } else {
      expect reply != "ERR unsaved" and fetch_rest("ns1", full) == [["+ b 60 NS x", padding]]
      expect fetch_rest("ns1", open("ns1", "OPEN 1")) == [["- a 60 NS x", "+ b 60 NS x"]]
    }
  })
}
