// These tests run the real main on a simulated network, disk and clock.
import tasks
import server/scenarios { close, power_loss, set_disk_fault, start, write_bytes }
import ./client { send, sign_in }

with scenarios

// Runs `scenario` with the connections "registry" and "ns1" signed in.
fn with_flags(flags: [Str], scenario: fn()) {
  scenarios.run(main, settings: client.settings.map(setting => setting[..]) + flags, () => {
    for connection in ["registry", "ns1"] { sign_in(connection) }
    scenario()
  })
}

fn with_server(scenario: fn()) { with_flags([], scenario) }

// ## Signing in

test "a caller without the right token for its role is turned away" {
  with_server(() => {
    first_line = each(
      "UPDATE 0 0",
      "AUTH publisher",
      "AUTH publisher guess",
      "AUTH publisher ns1-0123456789abcdef",
      "AUTH secondary registry-0123456789abcdef",
    )
    reply = write_bytes("stranger", "{first_line}\nUPDATE 0 0\n", 1s)
    expect reply.bytes() == "ERR denied\n"
    expect reply.is_closed()
    expect send("registry", "UPDATE 0 0") == "OK 1"
  })
}

test "a secondary can't change the zone" {
  with_server(() => {
    expect send("ns1", "UPDATE 0 1\n+ a 60 NS x") == "ERR denied"
    expect send("registry", "UPDATE 0 1\n+ a 60 NS x") == "OK 1"
  })
}

// ## Updates

test "each update gets the next serial, and survives a power failure" {
  with_server(() => {
    expect send("registry", "UPDATE 0 2\n+ a 60 NS x\n+ b 60 NS x") == "OK 1"
    expect send("registry", "UPDATE 1 1\n- A. 60 NS x") == "OK 2"

    power_loss()
    start([])
    sign_in("registry-later")
    expect send("registry-later", "UPDATE 2 1\n- a 60 NS x") == "ERR missing 1"
    expect send("registry-later", "UPDATE 2 1\n- b 60 NS x") == "OK 3"
  })
}

test "a refused update changes nothing" {
  with_server(() => {
    expect send("registry", "UPDATE 7 1\n+ a 60 NS x") == "ERR stale 0"
    expect send("registry", "UPDATE 0 2\n+ a 60 NS x\n+ a 60 NS x") == "ERR exists 2"
    expect send("registry", "UPDATE 0 2\n+ a 60 NS x\n- a 61 NS x") == "ERR missing 2"
    crowd = List.filled_by(257, i => "+ a 60 NS x{i}").join("\n")
    expect send("registry", "UPDATE 0 257\n{crowd}") == "ERR crowded 257"

    set_disk_fault(:full)
    expect send("registry", "UPDATE 0 1\n+ a 60 NS x") == "ERR unsaved"
    set_disk_fault(:ok)

    sign_in("registry-dropped")
    _ = write_bytes("registry-dropped", "UPDATE 0 2\n+ a 60 NS x\n+ b 60 NS x", 1s)
    close("registry-dropped")
    expect send("registry", "UPDATE 0 1\n+ a 60 NS x") == "OK 1"
  })
}

test "a bad line closes the connection, and the lines after it aren't run" {
  with_server(() => {
    bad = each("HELLO", "UPDATE 4294967296 0", "UPDATE 0 10001", "UPDATE 0 1", "x".repeat(4_097))
    reply = write_bytes("registry", "{bad}\nUPDATE 0 0\n", 1s)
    expect reply.bytes() == "ERR syntax\n"
    expect reply.is_closed()
    sign_in("registry-other")
    expect send("registry-other", "UPDATE 0 0") == "OK 1"
  })
}

test "of several updates to one serial at once, just one is published" {
  with_server(() => {
    for i in 0..3 { sign_in("registry-{i}") }
    replies = simulate(only: [], () => {
      tasks.map_index(3, i => send("registry-{i}", "UPDATE 0 1\n+ a 60 NS x{i}"))
    })

    expect replies.sorted() == ["ERR stale 1", "ERR stale 1", "OK 1"]
  })
}

test "the status has the zone's serial, checksum and size" {
  with_server(() => {
    expect send("ns1", "STATUS") == "OK 0 0000000000000000 0"
    expect send("registry", "UPDATE 0 2\n+ a 60 NS x\n+ b 60 NS y") == "OK 1"
    expect send("registry", "UPDATE 1 1\n- b 60 NS y") == "OK 2"

    // The checksum is the start of what sha256sum prints for "a 60 NS x".
    expect send("ns1", "STATUS") == "OK 2 11f5b543544bdff3 12"
  })
}

test "serials wrap around, and a restart doesn't go back to the first" {
  with_flags(["--first-serial", "4294967295"], () => {
    expect send("registry", "UPDATE 4294967295 0") == "OK 0"
    power_loss()
    start([])
    sign_in("registry-later")
    expect send("registry-later", "UPDATE 0 0") == "OK 1"
  })
}
