// These tests run the real main on a simulated network, disk and clock.
import tasks
import server/scenarios { close, power_loss, set_disk_fault, start, write_bytes }

with scenarios

fn with_server(scenario: fn()) {
  scenarios.run(main, settings: ["--listen", "127.0.0.1:8090"], scenario)
}

// Sends lines on the named connection, which stays open. Returns the reply, which is empty if
// there wasn't one.
fn send(connection: Str, request: Str) -> Text {
  write_bytes(connection, "{request}\n", 10s).bytes().utf8_lossy().trim_end()
}

// ## Updates

test "each update gets the next serial, and survives a power failure" {
  with_server(() => {
    expect send("registry", "UPDATE 0 2\n+ a 60 NS x\n+ b 60 NS x") == "OK 1"
    expect send("registry", "UPDATE 1 1\n- A. 60 NS x") == "OK 2"

    power_loss()
    start([])
    expect send("later", "UPDATE 2 1\n- a 60 NS x") == "ERR missing 1"
    expect send("later", "UPDATE 2 1\n- b 60 NS x") == "OK 3"
  })
}

test "a refused update changes nothing" {
  with_server(() => {
    expect send("registry", "UPDATE 7 1\n+ a 60 NS x") == "ERR stale 0"
    expect send("registry", "UPDATE 0 2\n+ a 60 NS x\n+ a 60 NS x") == "ERR exists 2"
    expect send("registry", "UPDATE 0 2\n+ a 60 NS x\n- a 61 NS x") == "ERR missing 2"
    crowd = List.filled_by(257, i => "+ a 60 NS x{i}").join("\n")
    expect send("registry", "UPDATE 0 257\n{crowd}") == "ERR crowded 257"

    set_disk_fault(:full)
    expect send("registry", "UPDATE 0 1\n+ a 60 NS x") == "ERR unsaved"
    set_disk_fault(:ok)

    _ = write_bytes("dropped", "UPDATE 0 2\n+ a 60 NS x\n+ b 60 NS x", 1s)
    close("dropped")
    expect send("registry", "UPDATE 0 1\n+ a 60 NS x") == "OK 1"
  })
}

test "a bad line closes the connection, and the lines after it aren't run" {
  with_server(() => {
    bad = each("HELLO", "UPDATE 4294967296 0", "UPDATE 0 10001", "UPDATE 0 1", "x".repeat(4_097))
    reply = write_bytes("registry", "{bad}\nUPDATE 0 0\n", 1s)
    expect reply.bytes() == "ERR syntax\n"
    expect reply.is_closed()
    expect send("other", "UPDATE 0 0") == "OK 1"
  })
}

test "of several updates to one serial at once, just one is published" {
  with_server(() => {
    replies = simulate(only: [], () => {
      tasks.map_index(3, i => send("registry-{i}", "UPDATE 0 1\n+ a 60 NS x{i}"))
    })

    expect replies.sorted() == ["ERR stale 1", "ERR stale 1", "OK 1"]
  })
}
