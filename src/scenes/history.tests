// How much history is kept, and when a transfer stops holding it.
import runtime
import server/scenarios { set_disk_fault, wait }
import ../client { fetch, fetch_rest, oldest_held, open, publish, reconnect, send, sign_in }
import ../main { restart, with_flags, with_server }
import ../samples { padding }

with scenarios

test "a caller older than the retained history gets a full copy" {
  // Each of these limits has room for the last two updates, and not for three.
  with_flags(each(["--keep-serials", "2"], ["--keep-bytes", "200"]), () => {
    for line in [padding, "+ a 60 NS x", "+ b 60 NS x", "+ c 60 NS x"] { publish([line]) }
    expect open("ns1", "OPEN 2").kind == "DIFF"
    expect open("ns1", "OPEN 1").kind == "FULL"
  })
}

test "history is trimmed to the window, except for what an open transfer needs" {
  with_flags(["--keep-serials", "1"], () => {
    for line in [padding, "+ a 60 NS x"] { publish([line]) }
    difference = open("ns1", "OPEN 1")
    full = open("ns1")
    for line in ["- a 60 NS x", "+ b 60 NS x", "+ c 60 NS x"] { publish([line]) }
    expect oldest_held() == "1"
    expect fetch_rest("ns1", difference) == [["+ a 60 NS x"]]

    // What's only held for another transfer isn't offered.
    expect open("ns1", "OPEN 1").kind == "FULL"

    expect send("ns1", "CLOSE {difference.id}") == "OK"
    expect oldest_held() == "2"
    expect fetch_rest("ns1", full) == [["+ a 60 NS x", padding]]

    expect send("ns1", "CLOSE {full.id}") == "OK"
    expect oldest_held() == "4"
  })
}

test "the history of long names keeps to --keep-bytes" {
  with_flags(["--keep-bytes", "1500"], () => {
    // Each update's history holds its 253-byte name twice, so there's room for two of them.
    label = "a".repeat(63)
    for i in 0..10 {
      publish(["+ {label}.{label}.{label}.{i.zero_pad(61)} 60 NS x"])
    }

    expect oldest_held() == "8"
  })
}

test "more history than one change may trim is all trimmed at the next turn" {
  with_flags(["--keep-serials", "0"], () => {
    publish([])
    offer = open("ns1")
    lines = List.filled_by(5_000, i => "+ n{i} 60 NS x")
    publish(lines.map(line => line[..]))
    for line in ["+ a 60 NS x", "+ b 60 NS x"] { publish([line]) }
    expect send("ns1", "CLOSE {offer.id}") == "OK"
    wait(1s)
    expect send("ns1", "STATUS").ends_with(" 4 0")
  })
}

test "a transfer's time isn't extended by fetching its pages, or by a restart" {
  with_flags(["--transfer-time", "1m"], () => {
    publish([])
    offer = open("ns1")
    wait(30s)
    restart()
    wait(25s)
    expect fetch("ns1", offer, ".").is_last
    wait(7s)
    expect send("ns1", "PAGE {offer.id} .") == "ERR gone"
  })
}

test "an abandoned transfer expires, and lets its history go" {
  with_flags(["--keep-serials", "0", "--transfer-time", "1m"], () => {
    publish([])
    offer = open("ns1")
    publish(["+ a 60 NS x"])
    wait(55s)
    expect oldest_held() == "1"
    wait(5s)
    expect oldest_held() == "2"
    expect send("ns1", "PAGE {offer.id} .") == "ERR gone"
  })
}

test "a transfer ends once more than --hold-bytes has been published since its serial" {
  flags = ["--first-serial", "7", "--keep-serials", "1"]
  with_flags(flags + ["--hold-bytes", "100000"], () => {
    publish([])
    publish(["+ a.example 3600 NS ns1.host.net"])
    early = open("ns1")
    expect (early.kind, early.serial, early.size) == ("FULL", "9", 33)
    for i in 0..10 { publish(["+ b{i}.example 3600 NS ns1.host.net"]) }
    wait(3s)
    expect fetch_rest("ns1", early) == [["+ a.example 3600 NS ns1.host.net"]]
    expect send("ns1", "STATUS").ends_with(" 9 1")

    lines = List.filled_by(10_000, i => "+ n{i}.example 3600 NS ns1.host.net")
    publish(lines.map(line => line[..]))
    sign_in("ns2")
    late = open("ns2")
    expect (late.kind, late.serial) == ("FULL", "20")
    wait(3s)
    expect send("ns1", "PAGE {early.id} .") == "ERR gone"
    expect send("ns1", "STATUS").ends_with(" 19 1")
    expect fetch_rest("ns2", late).sum(page => page.size) == 10_011

    restart(flags)
    reconnect(["ns2"])
    expect send("ns1", "PAGE {early.id} .") == "ERR gone"
    expect not fetch("ns2", late, ".").is_last
  })
}

test "a restart's --hold-bytes applies to the byte to a transfer that's open, even with no room" {
  with_server(() => {
    for line in [padding, "+ a 60 NS x"] { publish([line]) }
    offer = open("ns1", each("OPEN", "OPEN 1"))
    for _ in 0..2 { publish([]) }  // Each counts for 45 bytes.

    runtime.simulate_memory_shortage(each(false, true))
    restart(["--hold-bytes", "90"])
    wait(2s)
    expect fetch("ns1", offer, ".").is_last
    restart(["--hold-bytes", "89"])
    wait(1.1s)
    expect send("ns1", "PAGE {offer.id} .") == "ERR gone"
  })
}

test "a caller whose history is trimmed while its request waits gets a full copy" {
  with_flags(["--keep-serials", "1"], () => {
    for line in [padding, "+ a 60 NS x"] { publish([line]) }
    expect oldest_held() == "1"

    // On a slow disk, the trim that follows this update has begun but isn't yet saved.
    set_disk_fault(:slow(3s))
    publish(["+ b 60 NS x"])
    wait(1.5s)
    expect send("ns1", "STATUS").ends_with(" 1 0")
    offer = open("ns1", "OPEN 1")
    expect (offer.kind, offer.serial) == ("FULL", "3")
  })
}
