// What an agreed trade's ranchers are told when something other than their own steps changes it.
import calls { Seen }
import tasks
import test_tabs { css }
import server/scenarios { checkpoint, kill, set_peer, start, wait }
import ./association { Association, FiveOffers, association, five_offers }
import ./bulls { NewBull }
import ./disputes
import ./handover
import ./helpers {
  all_to, amend, bulls_of, confirm_trade, confirmation_by, dispute, herd_of, last_to, new_bull,
  page_of, phase_of, record_test, redescribe, sell, served,
}
import ./keeping
import ./main { play }
import ./messages
import ./people
import ./races { each_gap, race }
import ./rulings
import ./trades

with scenarios

const anns_loss = "Your trade with bo's ranch has fallen through: Boone for Cash."
const bos_loss = "Your trade with ann's ranch has fallen through: Cash for Boone."
const bo_wrote = "bo's ranch has written about the trade: Boone for Cash."

test "both ranchers are emailed once as their agreed trade falls through, and can still write"
    with test_tabs {
  cause = each("trich", "sale", "birth")
  play(() => {
    FiveOffers { ann, bo, sue, boone, cash, .. } = five_offers()
    (id, since) = (boone.ready_for(cash), checkpoint())
    match cause {
      "trich" => _ = record_test(bo, cash.id, :trich, :failed)
      "sale" => sell(bo, cash.id)
      else => amend(sue, cash.id, it => { it.born = 2021 })
    }

    expect all_to("ann", since) == [anns_loss] and all_to("bo", since) == [bos_loss]
    expect last_to("ann", since) == [anns_loss, "", "https://app.example/trades/{id}"]
    expect not since.outgoing_calls("MAIL").any(it => it.text.lower_ascii().contains("trich"))

    tab = bo.open_tab("/trades/{id}")
    tab.type("Message", "Don't come")
    tab.click("Send")
    expect all_to("ann", since) == [anns_loss, bo_wrote]
    expect ann.open_tab("/trades/{id}").texts(css(".badge, .message p"))
      == ["Fell through", "Don't come"]
  })
}

test "a run of messages goes on across a trade's falling through, until the other answers" {
  play(() => {
    Association { ann, bo, boone, cash, .. } = association()
    (id, since) = (boone.ready_for(cash), checkpoint())
    bo.send(Server.messages.send(id, "I'll haul on Friday."))
    expect all_to("ann", since) == [bo_wrote]

    sell(bo, cash.id)
    bo.send(Server.messages.send(id, "Don't come."))
    expect all_to("ann", since) == [bo_wrote, anns_loss]

    ann.send(Server.messages.send(id, "What happened?"))
    bo.send(Server.messages.send(id, "He was sold."))
    expect all_to("ann", since) == [bo_wrote, anns_loss, bo_wrote]
    expect all_to("bo", since)
      == [bos_loss, "ann's ranch has written about the trade: Cash for Boone."]
  })
}

test "if a rancher is disabled, only the other is emailed" {
  play(() => {
    FiveOffers { bo, sue, boone, cash, .. } = five_offers()
    (_, since) = (boone.ready_for(cash), checkpoint())
    sue.send(Server.people.set_disabled(herd_of(bo).ranch.id, true))
    expect all_to("ann", since) == [anns_loss] and all_to("bo", since).is_empty()
  })
}

test "that email outlasts a restart, and a mail relay that's down for days" {
  set_time_limit(2m)
  play(() => {
    FiveOffers { bo, boone, cash, .. } = five_offers()
    _ = boone.ready_for(cash)
    set_peer("smtp", :down)
    sell(bo, cash.id)
    kill()
    start([])
    wait(96h)
    since = checkpoint()
    set_peer("smtp", :ok)
    wait(1h)
    expect all_to("ann", since) == [anns_loss] and all_to("bo", since) == [bos_loss]
  })
}

test "a proposal that was never agreed falls through with no email, and takes no more messages" {
  play(() => {
    FiveOffers { bo, boone, cash, .. } = five_offers()
    id = boone.propose_for(cash)
    wait(20s)
    since = checkpoint()
    _ = record_test(bo, cash.id, :trich, :failed)
    expect bo.send(Server.messages.send(id, "Sorry")) fails e and e.message.contains("has ended")
    expect all_to("ann", since).is_empty() and all_to("bo", since).is_empty()
  })
}

test "a trade that's called off brings only the email about that, and both can still write" {
  play(() => {
    FiveOffers { ann, bo, boone, cash, .. } = five_offers()
    (id, since) = (boone.ready_for(cash), checkpoint())
    bo.send(Server.handover.call_off(id, "Cash is lame."))
    expect all_to("ann", since) == ["bo's ranch has called off the trade: Boone for Cash."]
    expect all_to("bo", since).is_empty()
    for party in [bo, ann] { party.send(Server.messages.send(id, "A pity.")) }
    expect ann.send(Server.messages.thread(id)).messages.size == 2
  })
}

// ## Disputes

const confirm_again =
  "Your trade with bo's ranch needs your confirmation again, after a new dispute: Boone for Cash."

test "a dispute about a promised bull cancels a confirmation, and both are told why"
    with test_tabs {
  play(() => {
    FiveOffers { ann, bo, cy, boone, cash, .. } = five_offers()
    (id, since) = (boone.ready_for(cash), checkpoint())
    _ = dispute(cy, cash.id)
    expect all_to("ann", since) == [confirm_again]
    expect all_to("bo", since).is_empty() and all_to("cy", since).is_empty()
    expect cy.send(Server.trades.show(id)) fails e and e.kind is :not_found

    why = "confirmation was canceled, because Cash's pedigree was disputed afterwards."
    shown = css(".count, .badge, .confirmed li")
    expect ann.open_tab("/trades/{id}").texts(shown)
      == ["1", "Agreed", "Neither ranch yet", "Your {why}"]
    expect bo.open_tab("/trades/{id}").texts(shown)
      == ["1", "Agreed", "Neither ranch yet", "ann's ranch's {why}"]

    confirm_trade(bo, id)
    expect phase_of(ann, id) is :agreed and bulls_of(ann) == ["Boone", "Dan"]
    tab = ann.open_tab("/trades/{id}")
    expect tab.count(css(".flag", text: "The pedigree of Cash is in dispute.")) > 0
    tab.click("Confirm the handover")
    tab.click("Confirm")
    expect bulls_of(ann).sorted() + bulls_of(bo).sorted() == ["Cash", "Dan", "Boone", "Ely"]
  })
}

test "a dispute about a herd's sire cancels a confirmation, which its withdrawal doesn't restore" {
  play(() => {
    FiveOffers { ann, bo, cy, boone, cash, ely, .. } = five_offers()
    id = boone.ready_for(cash)
    cy.send(Server.disputes.withdraw(dispute(cy, ely.id)))
    confirm_trade(bo, id)
    expect phase_of(ann, id) is :agreed
    confirm_trade(ann, id)
    expect phase_of(ann, id) is :completed
  })
}

test "a dispute about another herd's sire, or a father who is no sire, cancels nothing" {
  play(() => {
    FiveOffers { ann, bo, cy, boone, cash, rio, zeus, .. } = five_offers()
    (id, since) = (boone.ready_for(cash), checkpoint())
    _ = dispute(cy, each(rio.id, zeus))
    expect all_to("ann", since).is_empty()
    confirm_trade(bo, id)
    expect phase_of(ann, id) is :completed
  })
}

test "each new dispute cancels whichever confirmation stands, and a ruling restores none"
    with test_tabs {
  play(() => {
    FiveOffers { ann, bo, cy, sue, boone, dan, cash, .. } = five_offers()
    id = boone.ready_for(cash)
    first = dispute(cy, cash.id)
    confirm_trade(bo, id)
    since = checkpoint()
    _ = dispute(sue, cash.id)
    sue.send(Server.rulings.uphold(first, Seen.of(page_of(sue, cash.id).bull), "It stands."))
    expect all_to("bo", since).size == 1

    confirm_trade(ann, id)
    _ = dispute(ann, dan.id)
    kill()
    start([])
    expect ann.open_tab("/trades/{id}").texts(css(".confirmed li")) == [
      "Neither ranch yet",
      "Your confirmation was canceled, because Dan's pedigree was disputed afterwards.",
      "bo's ranch's confirmation was canceled, because Cash's pedigree was disputed afterwards.",
    ]
  })
}

test "a canceled confirmation keeps its first cause, as he was named, until it's given again"
    with test_tabs {
  play(() => {
    Association { ann, bo, cy, boone, cash, .. } = association()
    id = boone.ready_for(cash)
    _ = dispute(cy, cash.id)
    redescribe(bo, cash.id, it => { it.name = "Big Cash" })
    wait(20s)
    since = checkpoint()
    _ = dispute(cy, boone.id)
    wait(20s)
    expect since.outgoing_calls("MAIL").is_empty()

    why = "confirmation was canceled, because Cash's pedigree was disputed afterwards."
    expect [ann, bo].map(it => it.open_tab("/trades/{id}").texts(css(".confirmed li")))
      == [["Neither ranch yet", "Your {why}"], ["Neither ranch yet", "ann's ranch's {why}"]]
    confirm_trade(ann, id)
    expect [ann, bo].map(it => it.open_tab("/trades/{id}").texts(css(".confirmed li")))
      == [["You"], ["ann's ranch"]]
  })
}

test "a trade's page still gives the cause once the disputed sire has been deleted" {
  play(() => {
    FiveOffers { bo, boone, cash, .. } = five_offers()
    id = boone.ready_for(cash)
    slip = bo.send(Server.bulls.record(NewBull { ..new_bull("Slip", 2020), first_year: 2022 }))
    bo.send(Server.disputes.withdraw(dispute(bo, slip)))
    bo.send(Server.keeping.delete(Seen.of(page_of(bo, slip).bull)))
    expect bo.send(Server.trades.show(id)).theirs_canceled_over == "Slip"
  })
}

test "a confirmation outlasts any other flag, such as a new sire who was already in dispute" {
  play(() => {
    FiveOffers { ann, bo, cy, boone, cash, rio, .. } = five_offers()
    id = boone.ready_for(cash)
    _ = dispute(cy, rio.id)
    served(bo, rio.id, 2025)
    expect ann.send(Server.trades.show(id)).swap?.verdict == :flagged
    confirm_trade(bo, id)
    expect phase_of(ann, id) is :completed
  })
}

// Cash is in dispute already, so a second dispute doesn't make Bo's screen stale.
test "if a dispute and the last confirmation are sent at once, the bulls only move before it" {
  (delay, gap) = (each(0, 1, 2), each_gap())
  play(() => {
    FiveOffers { ann, bo, cy, sue, boone, cash, .. } = five_offers()
    _ = dispute(sue, cash.id)
    (id, since) = (boone.ready_for(cash), checkpoint())
    confirming = bo.new_call(confirmation_by(bo, id))
    disputing = cy.new_call(Server.disputes.raise(cash.id, "He's by Atlas."))
    statuses = race([confirming, disputing], [gap, gap * delay])

    (shown, mail) = (ann.send(Server.trades.show(id)), all_to("ann", since))
    is_made = shown.phase is :completed
    expect statuses == [200, 200] and mail.has(confirm_again) == not is_made
    if gap == 50ms and delay != 1 { expect is_made == (delay == 2) }
    expect shown.have_they_confirmed and shown.have_i_confirmed == is_made
  })
}
