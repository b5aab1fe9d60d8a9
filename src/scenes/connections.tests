// How many connections a caller may have, and what closes one.
import tasks
import server/scenarios { close, wait, write_bytes }
import ../client { expect_last_reply, send, sign_in }
import ../main { with_flags, with_server, with_settings }

with scenarios

test "a caller that doesn't sign in is soon dropped, while one that has may stay idle" {
  with_server(() => {
    expect write_bytes("stranger", "AUTH", 15s).is_closed()
    wait(4m)
    expect send("ns1", "STATUS").starts_with("OK ")
  })
}

test "a caller with too many connections is turned away, and nobody else is" {
  with_flags(["--connections-per-caller", "2"], () => {
    for i in 0..3 { _ = write_bytes("ns1-{i}", "", 100ms) }
    replies = simulate(only: [], () => {
      tasks.map_index(3, i => send("ns1-{i}", "AUTH secondary ns1-0123456789abcdef"))
    })

    expect replies.sorted() == ["ERR busy", "ERR busy", "OK"]
    for connection in ["ns2", "ns2-again", "registry-again"] { sign_in(connection) }
    expect send("ns1", "STATUS").starts_with("OK ")
  })
}

test "each role counts a name's connections apart, and one that's turned away isn't served" {
  (publisher, secondary) = ("publisher-0123456789", "secondary-0123456789")
  variables = ["PUBLISHERS=ns1:{publisher}", "SECONDARIES=ns1:{secondary}"]
  with_settings(variables + ["--connections-per-caller", "1"], () => {
    expect send("publisher", "AUTH publisher {publisher}") == "OK"
    expect send("secondary", "AUTH secondary {secondary}") == "OK"
    expect send("publisher", "UPDATE 0 0") == "OK 1"
    expect_last_reply("secondary-again", "AUTH secondary {secondary}\nOPEN", "ERR busy")
    expect send("secondary", "STATUS") == "OK 1 0000000000000000 0 0 0"
  })
}

test "however a connection ends, its caller may open another" {
  with_flags(["--connections-per-caller", "1"], () => {
    ending = each("close", "HELLO\n", "UPDATE 0 0\n", "x".repeat(4_097), "OPEN", "")
    if ending == "close" { close("ns1") } else { expect write_bytes("ns1", ending, 6m).is_closed() }
    wait(1s)
    sign_in("ns1-again")
  })
}

test "a bad line closes the connection, and the lines after it aren't run" {
  with_server(() => {
    bad = each("HELLO", "UPDATE 4294967296 0", "UPDATE 0 10001", "UPDATE 0 1", "x".repeat(4_097))
    expect_last_reply("registry", "{bad}\nUPDATE 0 0", "ERR syntax")
    sign_in("registry-other")
    expect send("registry-other", "UPDATE 0 0") == "OK 1"
  })
}

test "a line that isn't text, or a malformed checksum or cursor, closes the connection" {
  with_server(() => {
    request = each(
      concat(["OPEN ", [u8(0xFF)]]),
      concat(["OPEN 0 00"]),
      concat(["OPEN 0 000000000000000000"]),
      concat(["OPEN 0 000000000000000g"]),
      concat(["PAGE id a..b"]),
    )
    expect_last_reply("ns1", concat([request, "\nSTATUS"]), "ERR syntax")
  })
}
