// Transfers that meet races and failures.
import tasks
import server/scenarios { set_disk_fault, wait }
import ../client { fetch_rest, open, publish, reconnect, send, sign_in }
import ../main { restart, with_flags, with_server }
import ../samples { padding }

with scenarios

fn renumber(name: Str, serial: Int) -> List<Text> {
  ["- {name} 60 NS x{serial}", "+ {name} 60 NS x{serial + 1}"]
}

test "secondaries each get exactly their serial while the registry publishes and trims" {
  with_flags(["--keep-serials", "1", "--page-size", "1"], () => {
    // The zone at each serial has the names a, b and c, whose server is numbered with that serial.
    publish(["+ a 60 NS x1", "+ b 60 NS x1", "+ c 60 NS x1"])
    for i in 0..2 { sign_in("ns1-{i}") }
    simulate(only: [], () => {
      _ = tasks.all(
        () => {
          for serial in 1..4 {
            publish(["a", "b", "c"].flat_map(name => renumber(name, serial)).map(line => line[..]))
            wait(500ms)
          }
        },
        () => tasks.map_index(2, i => {
          wait(600ms * i)
          offer = open("ns1-{i}")
          wait(1s)
          expect fetch_rest("ns1-{i}", offer).flat_map(page => page)
            == ["a", "b", "c"].map(name => "+ {name} 60 NS x{offer.serial}")
        }),
      )
    })
  })
}

test "whatever fails as a transfer is opened, one that was offered can be finished" {
  with_flags(["--keep-serials", "1"], () => {
    for line in [padding, "+ a 60 NS x"] { publish([line]) }
    reply = simulate(() => send("ns1", "OPEN 1"))

    reconnect()
    expect send("registry", "UPDATE 2 1\n- a 60 NS x") == "OK 3"
    wait(2s)
    if reply.split(' ').list()[..] is [kind, id, serial, checksum, size] {
      expect (kind, serial, size) == ("DIFF", "2", "12")
      offer = client.Offer { kind, id, serial, checksum, size: 12 }
      expect fetch_rest("ns1", offer) == [["+ a 60 NS x"]]
    }
  })
}

test "whatever fails while history is trimmed, an open transfer can be finished" {
  with_flags(["--keep-serials", "0"], () => {
    publish(["+ a 60 NS x"])
    earlier = open("ns1")
    publish(["+ b 60 NS x"])
    offer = open("ns1")
    publish(["- a 60 NS x", "+ c 60 NS x"])
    simulate(() => {
      _ = send("ns1", "CLOSE {earlier.id}")
      wait(1.5s)
    })

    reconnect()
    expect fetch_rest("ns1", offer) == [["+ a 60 NS x", "+ b 60 NS x"]]
  })
}

test "a server that restarts on a full disk still serves an open transfer" {
  with_server(() => {
    publish(["+ a 60 NS x"])
    offer = open("ns1")
    set_disk_fault(:full)
    restart()
    expect fetch_rest("ns1", offer) == [["+ a 60 NS x"]]
  })
}
