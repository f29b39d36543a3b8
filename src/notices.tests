import server/scenarios { Checkpoint, checkpoint, last_as_reply, wait }
import ./helpers { count_to, last_to }
import ./main { play }
import ./messages
import ./trading { trader }

with scenarios

test "each rancher is mailed what the other has done, with a link to the trade" {
  play(() => {
    (ann, bo) = (trader("ann", "Boone"), trader("bo", "Cash"))
    since = checkpoint()
    id = ann.propose_to(bo)
    expect last_to("bo", since) == [
      "ann's ranch has proposed a trade: Cash for Boone.",
      "",
      "https://app.example/trades/{id}",
    ]

    answer = each("accepted", "declined")
    bo.client.send(
      if answer == "accepted" { bo.acceptance(id) } else { Server.trading.decline(id) }
    )
    expect last_to("ann", since)[0] == "bo's ranch has {answer} your trade: Boone for Cash."
    expect count_to("ann", since) == 1 and count_to("bo", since) == 1
  })
}

test "a run of messages brings one email, which doesn't quote them" {
  play(() => {
    (ann, bo) = (trader("ann", "Boone"), trader("bo", "Cash"))
    (id, since) = (ann.propose_to(bo), checkpoint())
    for _ in 0..3 {
      bo.client.send(Server.messages.send(id, "The gate code is 1111"))
    }

    expect count_to("ann", since) == 1
    expect last_to("ann", since)[0] == "bo's ranch has written about the trade: Boone for Cash."
  })
}

test "a ranch can make 20 proposals in a day" {
  play(() => {
    (ann, bo) = (trader("ann", "Boone"), trader("bo", "Cash"))
    for _ in 0..20 { ann.client.send(Server.trading.withdraw(ann.propose_to(bo))) }
    expect ann.propose_to(bo) fails e and e.message.contains("Try again tomorrow")
    bo.client.send(Server.trading.withdraw(bo.propose_to(ann)))
    wait(24h)
    _ = ann.propose_to(bo)
  })
}
