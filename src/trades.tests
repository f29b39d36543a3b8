import test_tabs { css }
import server/scenarios { becomes_true, wait }
import ./association { Association, association }
import ./helpers { acceptance_by, bulls_of, outside_bull, pass_both, rancher, sell, served }
import ./main { play }
import ./offered_bulls { offered_bull }

with scenarios, test_tabs

test "one rancher proposes from their matches, the other accepts, and both confirm" {
  play(() => {
    Association { ann, bo, boone, cash, .. } = association()
    (anns, bos) = (ann.open_tab("/matches"), bo.open_tab("/trades"))
    expect bos.is_visible("Proposals that you make or get will be listed here.")
    anns.click("Propose Boone for Cash")
    anns.click("Send the proposal")
    expect anns.is_visible("Their turn") and anns.count(css(".count")) == 0
    expect anns.texts(css(".answers button")) == ["Withdraw"]
    expect anns.has_text(css(".answers"), "This is open until Mar 31, 2027")

    expect becomes_true(15s, () => bos.texts(css(".count")) == ["1"])
    bos.click("Cash for Boone")
    expect bos.texts(css(".eyebrow, .pair h3"))
      == ["You would get", "Boone", "You would give", "Cash"]
    bos.click("Accept")
    bos.click("Agree to the trade")
    expect bos.texts(css(".badge, .confirmed li")) == ["Agreed", "Neither ranch yet"]
    for bull in [boone, cash] { pass_both(bull.rancher, bull.id) }
    for tab in [anns, bos] {
      expect becomes_true(15s, () => tab.is_visible("Confirm the handover"))
      tab.click("Confirm the handover")
      tab.click("Confirm")
    }

    expect bos.is_visible("This trade has been made, and both bulls have changed hands.")
    expect becomes_true(15s, () => anns.is_visible("Traded"))
    anns.visit("/")
    expect anns.texts(css(".tile h3")) == ["Cash"]
  })
}

test "the list puts each trade under whose turn it is, and says how each has ended" {
  play(() => {
    Association { ann, cy, boone, cash, .. } = association()
    drifter = offered_bull(cy, "Drifter")
    di = rancher("di")
    ember = offered_bull(di, "Ember")
    tab = ann.open_tab("/trades/{boone.propose_for(cash)}")
    tab.click("Withdraw")
    tab.visit("/trades/{cash.propose_for(boone)}")
    tab.click("Decline")
    _ = (boone.propose_for(ember), boone.propose_for(cash), drifter.propose_for(boone))
    sell(di, ember.id)

    tab.visit("/trades")
    expect tab.texts(css("h2, .trade-row h3, .trade-row .badge")) == [
      "Waiting for your answer", "Boone for Drifter", "Your turn",
      "Waiting for theirs", "Boone for Cash", "Their turn",
      "Ended", "Boone for Ember", "Fell through", "Boone for Cash", "Declined", "Boone for Cash",
      "Withdrawn",
    ]
    expect tab.texts(css(".count")) == ["1"]
    tab.visit("/matches")
    expect tab.texts(css(".match .button, .match button"))
      == ["See the proposal", "See the proposal"]
  })
}

test "a rancher whose Accept is overtaken is told that the bull is off the exchange" {
  play(() => {
    Association { bo, cy, boone, cash, .. } = association()
    drifter = offered_bull(cy, "Drifter")
    tab = bo.open_tab("/trades/{boone.propose_for(cash)}")
    faster = acceptance_by(cy, boone.propose_for(drifter))
    tab.click("Accept")
    tab.set_network(:late_request(2s))
    tab.click("Agree to the trade")
    cy.send(faster)
    wait(15s)
    expect tab.texts(css(".alert"))
      == ["This trade fell through, because Boone was taken off the exchange."]
    expect bulls_of(bo) == ["Cash"]
  })
}

test "a trade is proposed once, whatever the network does" {
  play(() => {
    Association { ann, bo, .. } = association()
    tab = ann.open_tab("/matches")
    tab.click("Propose Boone for Cash")
    tab.set_network(each(:lost_request(1), :lost_reply(1), :repeat(5s)))
    tab.click("Send the proposal")
    wait(45s)
    expect bo.send(Server.trades.list()).size == 1 and tab.is_visible("Their turn")
  })
}

test "a proposal that the records now rule out says why, and has no Accept" {
  play(() => {
    Association { bo, boone, cash, atlas, .. } = association()
    id = boone.propose_for(cash)
    served(bo, atlas, 2019)
    tab = bo.open_tab("/trades/{id}")
    expect tab.is_visible("Now ruled out") and tab.texts(css(".answers button")) == ["Decline"]
    expect tab.texts(css(".incoming .bar"))
      == ["His father Atlas served this herd (2019). He could meet his half sisters."]
  })
}

test "a rancher who stops offering a bull ends the proposals for him" {
  play(() => {
    Association { ann, bo, boone, cash, .. } = association()
    id = boone.propose_for(cash)
    tab = bo.open_tab("/")
    tab.click("Stop offering Cash")
    tab.click(css("dialog button", text: "Stop offering"))
    expect tab.is_visible("Offer Cash for trade") and tab.count(css(".count")) == 0
    expect ann.open_tab("/trades/{id}").texts(css(".alert"))
      == ["This trade fell through, because Cash was taken off the exchange."]
  })
}

test "a rancher who changes a bull's breed ends the proposals for him, and both are told why" {
  play(() => {
    Association { ann, bo, boone, cash, .. } = association()
    id = boone.propose_for(cash)
    tab = bo.open_tab("/bulls/{cash.id}")
    tab.click("More")
    tab.click("Edit his details")
    expect tab.is_visible("Changing his breed ends any proposals or agreed trade for him.")
    tab.type("Breed", "Hereford")
    tab.click("Save")
    for party in [ann, bo] {
      expect party.open_tab("/trades/{id}").texts(css(".badge, .alert"))
        == ["Fell through", "This trade fell through, because Cash's record has changed."]
    }
  })
}

test "a flagged trade says so before it's accepted" {
  play(() => {
    Association { bo, boone, cash, .. } = association()
    served(bo, outside_bull(bo, "Stray", 2015), 2019)
    tab = bo.open_tab("/trades/{boone.propose_for(cash)}")
    tab.click("Accept")
    expect tab.has_text(css("dialog"), "This match is flagged")
  })
}
