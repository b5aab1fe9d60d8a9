// Who may sign in, and what each role may do.
import server/scenarios
import ../client { expect_last_reply, fetch_rest, open, publish, send, sign_in }
import ../main { with_server }

with scenarios

test "a caller without the right token for its role is turned away" {
  with_server(() => {
    first_line = each(
      "UPDATE 0 0",
      "AUTH publisher",
      "AUTH publisher guess",
      "AUTH publisher ns1-0123456789abcdef",
      "AUTH secondary registry-0123456789abcdef",
    )
    expect_last_reply("stranger", "{first_line}\nUPDATE 0 0", "ERR denied")
    expect send("registry", "UPDATE 0 0") == "OK 1"
  })
}

test "no request gets anything from a zone before its caller has signed in" {
  with_server(() => {
    publish(["+ private 60 NS x"])
    offer = open("ns1")
    request = each("STATUS", "OPEN", "OPEN 0", "PAGE {offer.id} .", "CLOSE {offer.id}")
    expect_last_reply("stranger", "{request}\n{request}", "ERR denied")
    expect fetch_rest("ns1", offer) == [["+ private 60 NS x"]]
  })
}

test "wrong guesses from a secondary's own address don't lock it out" {
  with_server(() => {
    for i in 0..40 {
      expect send("stranger-{i}", "AUTH secondary guess{i}") == "ERR denied"
    }

    sign_in("ns2")
  })
}

test "a secondary can't change the zone" {
  with_server(() => {
    expect send("ns1", "UPDATE 0 1\n+ a 60 NS x") == "ERR denied"
    expect send("registry", "UPDATE 0 1\n+ a 60 NS x") == "OK 1"
  })
}

test "a publisher can't open a transfer, and a secondary can't touch another's" {
  with_server(() => {
    publish([])
    offer = open("ns1")
    sign_in("ns2")
    expect send("ns2", "PAGE {offer.id} .") == "ERR gone"
    expect send("ns2", "CLOSE {offer.id}") == "OK"
    expect send("registry", each("OPEN", "PAGE {offer.id} .", "CLOSE {offer.id}")) == "ERR denied"
    expect fetch_rest("ns1", offer) == [[]]
  })
}
