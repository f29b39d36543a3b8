import server/scenarios { Checkpoint, checkpoint, last_as_reply, wait }
import ./association { Association, association }
import ./helpers { acceptance_by, count_to, last_to }
import ./main { play }
import ./messages
import ./trading

with scenarios

test "each rancher is mailed what the other has done, with a link to the trade" {
  play(() => {
    Association { bo, boone, cash, .. } = association()
    since = checkpoint()
    id = boone.propose_for(cash)
    expect last_to("bo", since) == [
      "ann's ranch has proposed a trade: Cash for Boone.",
      "",
      "https://app.example/trades/{id}",
    ]

    answer = each("accepted", "declined")
    bo.send(if answer == "accepted" { acceptance_by(bo, id) } else { Server.trading.decline(id) })
    expect last_to("ann", since)[0] == "bo's ranch has {answer} your trade: Boone for Cash."
    expect count_to("ann", since) == 1 and count_to("bo", since) == 1
  })
}

test "a run of messages brings one email, which doesn't quote them" {
  play(() => {
    Association { bo, boone, cash, .. } = association()
    (id, since) = (boone.propose_for(cash), checkpoint())
    for _ in 0..3 { bo.send(Server.messages.send(id, "The gate code is 1111")) }

    expect count_to("ann", since) == 1
    expect last_to("ann", since)[0] == "bo's ranch has written about the trade: Boone for Cash."
  })
}

test "a ranch can make 20 proposals in a day" {
  play(() => {
    Association { ann, bo, boone, cash, .. } = association()
    for _ in 0..20 { ann.send(Server.trading.withdraw(boone.propose_for(cash))) }
    expect boone.propose_for(cash) fails e and e.message.contains("Try again tomorrow")
    bo.send(Server.trading.withdraw(cash.propose_for(boone)))
    wait(24h)
    _ = boone.propose_for(cash)
  })
}
