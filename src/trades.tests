import test_tabs { css }
import server/scenarios { becomes_true, wait }
import ./helpers { outside_bull, page_of, pass_both, sell, served }
import ./main { play }
import ./trading { trader }

with scenarios, test_tabs

test "one rancher proposes from their matches, the other accepts, and both confirm" {
  play(() => {
    (ann, bo) = (trader("ann", "Boone"), trader("bo", "Cash"))
    (anns, bos) = (ann.client.open_tab("/matches"), bo.client.open_tab("/trades"))
    expect bos.is_visible("Proposals that you make or get will be listed here.")
    anns.click("Propose Boone for Cash")
    anns.click("Send the proposal")
    expect anns.is_visible("Their turn") and anns.count(css(".count")) == 0
    expect anns.texts(css(".answers button")) == ["Withdraw"]
    expect anns.has_text(css(".answers"), "This is open until Mar 31, 2027")

    expect becomes_true(15s, () => bos.texts(css(".count")) == ["1"])
    bos.click("Cash for Boone")
    expect bos.texts(css(".eyebrow, .pair h3"))
      == ["You would get", "Boone", "You would give", "Cash"]
    bos.click("Accept")
    bos.click("Agree to the trade")
    expect bos.texts(css(".badge, .confirmed li")) == ["Agreed", "Neither ranch yet"]
    for party in [ann, bo] { pass_both(party.client, party.bull_id) }
    for tab in [anns, bos] {
      expect becomes_true(15s, () => tab.is_visible("Confirm the handover"))
      tab.click("Confirm the handover")
      tab.click("Confirm")
    }

    expect bos.is_visible("This trade has been made, and both bulls have changed hands.")
    expect becomes_true(15s, () => anns.is_visible("Traded"))
    anns.visit("/")
    expect anns.texts(css(".tile h3")) == ["Cash"]
  })
}

test "the list puts each trade under whose turn it is, and says how each has ended" {
  play(() => {
    (ann, bo, cy) = (trader("ann", "Boone"), trader("bo", "Cash"), trader("cy", "Drifter"))
    di = trader("di", "Ember")
    tab = ann.client.open_tab("/trades/{ann.propose_to(bo)}")
    tab.click("Withdraw")
    tab.visit("/trades/{bo.propose_to(ann)}")
    tab.click("Decline")
    _ = (ann.propose_to(di), ann.propose_to(bo), cy.propose_to(ann))
    sell(di.client, di.bull_id)

    tab.visit("/trades")
    expect tab.texts(css("h2, .trade-row h3, .trade-row .badge")) == [
      "Waiting for your answer", "Boone for Drifter", "Your turn",
      "Waiting for theirs", "Boone for Cash", "Their turn",
      "Ended", "Boone for Ember", "Fell through", "Boone for Cash", "Declined", "Boone for Cash",
      "Withdrawn",
    ]
    expect tab.texts(css(".count")) == ["1"]
    tab.visit("/matches")
    expect tab.texts(css(".match .button, .match button"))
      == ["See the proposal", "See the proposal"]
  })
}

test "a rancher whose Accept is overtaken is told that the bull is off the exchange" {
  play(() => {
    (ann, bo, cy) = (trader("ann", "Boone"), trader("bo", "Cash"), trader("cy", "Drifter"))
    tab = bo.client.open_tab("/trades/{ann.propose_to(bo)}")
    faster = cy.acceptance(ann.propose_to(cy))
    tab.click("Accept")
    tab.set_network(:late_request(2s))
    tab.click("Agree to the trade")
    cy.client.send(faster)
    wait(15s)
    expect tab.texts(css(".alert"))
      == ["This trade fell through, because Boone was taken off the exchange."]
    expect bo.bulls() == ["Cash"]
  })
}

test "a trade is proposed once, whatever the network does" {
  play(() => {
    (ann, bo) = (trader("ann", "Boone"), trader("bo", "Cash"))
    tab = ann.client.open_tab("/matches")
    tab.click("Propose Boone for Cash")
    tab.set_network(each(:lost_request(1), :lost_reply(1), :repeat(5s)))
    tab.click("Send the proposal")
    wait(45s)
    expect bo.client.send(Server.trades.list()).size == 1 and tab.is_visible("Their turn")
  })
}

test "a proposal that the records now rule out says why, and has no Accept" {
  play(() => {
    (ann, bo) = (trader("ann", "Boone"), trader("bo", "Cash"))
    id = ann.propose_to(bo)
    served(bo.client, page_of(bo.client, ann.bull_id).bull.father?.id else "", 2019)
    tab = bo.client.open_tab("/trades/{id}")
    expect tab.is_visible("Now ruled out") and tab.texts(css(".answers button")) == ["Decline"]
    expect tab.texts(css(".incoming .bar"))
      == ["His father Old Boone served this herd (2019). He could meet his half sisters."]
  })
}

test "a rancher who stops offering a bull ends the proposals for him" {
  play(() => {
    (ann, bo) = (trader("ann", "Boone"), trader("bo", "Cash"))
    id = ann.propose_to(bo)
    tab = bo.client.open_tab("/")
    tab.click("Stop offering Cash")
    tab.click(css("dialog button", text: "Stop offering"))
    expect tab.is_visible("Offer Cash for trade") and tab.count(css(".count")) == 0
    expect ann.client.open_tab("/trades/{id}").texts(css(".alert"))
      == ["This trade fell through, because Cash was taken off the exchange."]
  })
}

test "a rancher who changes a bull's breed ends the proposals for him, and both are told why" {
  play(() => {
    (ann, bo) = (trader("ann", "Boone"), trader("bo", "Cash"))
    id = ann.propose_to(bo)
    tab = bo.client.open_tab("/bulls/{bo.bull_id}")
    tab.click("More")
    tab.click("Edit his details")
    expect tab.is_visible("Changing his breed ends any proposals or agreed trade for him.")
    tab.type("Breed", "Hereford")
    tab.click("Save")
    for party in [ann, bo] {
      expect party.client.open_tab("/trades/{id}").texts(css(".badge, .alert"))
        == ["Fell through", "This trade fell through, because Cash's record has changed."]
    }
  })
}

test "a flagged trade says so before it's accepted" {
  play(() => {
    (ann, bo) = (trader("ann", "Boone"), trader("bo", "Cash"))
    served(bo.client, outside_bull(bo.client, "Stray", 2015), 2019)
    tab = bo.client.open_tab("/trades/{ann.propose_to(bo)}")
    tab.click("Accept")
    expect tab.has_text(css("dialog"), "This match is flagged")
  })
}
