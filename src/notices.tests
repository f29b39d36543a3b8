import test_tabs { css }
import server/scenarios { Checkpoint, checkpoint, last_as_reply, wait }
import ./association { Association, association }
import ./helpers { acceptance_by, all_to, count_to, herd_of, last_to, swaps_in }
import ./main { play }
import ./messages
import ./trading
import ./people
import ./matches

with scenarios

test "each rancher is mailed what the other has done, with a link to the trade" {
  play(() => {
    Association { bo, boone, cash, .. } = association()
    since = checkpoint()
    id = boone.propose_for(cash)
    expect last_to("bo", since) == [
      "ann's ranch has proposed a trade: Cash for Boone.",
      "",
      "https://app.example/trades/{id}",
    ]

    answer = each("accepted", "declined")
    bo.send(if answer == "accepted" { acceptance_by(bo, id) } else { Server.trading.decline(id) })
    expect last_to("ann", since)[0] == "bo's ranch has {answer} your trade: Boone for Cash."
    expect count_to("ann", since) == 1 and count_to("bo", since) == 1
  })
}

test "a run of messages brings one email, which doesn't quote them" {
  play(() => {
    Association { bo, boone, cash, .. } = association()
    (id, since) = (boone.propose_for(cash), checkpoint())
    for _ in 0..3 { bo.send(Server.messages.send(id, "The gate code is 1111")) }

    expect count_to("ann", since) == 1
    expect last_to("ann", since)[0] == "bo's ranch has written about the trade: Boone for Cash."
  })
}

test "a withdrawal brings no email, nor does a disabling, whose proposals stay ended"
    with test_tabs {
  play(() => {
    Association { ann, bo, sue, boone, cash, .. } = association()
    since = checkpoint()
    ann.send(Server.trading.withdraw(boone.propose_for(cash)))
    proposed = "ann's ranch has proposed a trade: Cash for Boone."
    expect all_to("bo", since) == [proposed] and all_to("ann", since).is_empty()

    (id, bos_id) = (boone.propose_for(cash), herd_of(bo).ranch.id)
    expect all_to("bo", since) == [proposed, proposed]
    since_disabled = checkpoint()
    for is_disabled in [true, false] {
      sue.send(Server.people.set_disabled(bos_id, is_disabled))
      expect ann.open_tab("/trades/{id}").texts(css(".badge, .alert"))
        == ["Fell through", "This trade fell through, because Cash was taken off the exchange."]
      expect swaps_in(ann.send(Server.matches.find(boone.id))).is_empty()
      wait(20s)
      expect since_disabled.outgoing_calls("MAIL").is_empty()
    }
  })
}

test "a ranch can make 20 proposals in a day" {
  play(() => {
    Association { ann, bo, boone, cash, .. } = association()
    for _ in 0..20 { ann.send(Server.trading.withdraw(boone.propose_for(cash))) }
    expect boone.propose_for(cash) fails e and e.message.contains("Try again tomorrow")
    bo.send(Server.trading.withdraw(cash.propose_for(boone)))
    wait(24h)
    _ = boone.propose_for(cash)
  })
}
