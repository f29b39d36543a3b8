import calls { Seen }
import test_tabs { css }
import server/scenarios { TestClient, move_clock }
import ./account { signed_in }
import ./association { Association, association }
import ./helpers {
  amend, ask_for, day, ending_of, give_role, page_of, pass_both, phase_of, record_test, sell,
  working_bull,
}
import ./keeping
import ./main { play }
import ./offered_bulls { offer, offered_bull }
import ./requests
import ./offers
import ./trading

with scenarios

test "a rancher records a test, and every member sees it" with test_tabs {
  play(() => {
    Association { ann, cy, boone, .. } = association()
    tab = ann.open_tab("/bulls/{boone.id}")
    expect tab.is_visible("No tests are on record.")
    tab.click("Record a test")
    tab.click("Breeding soundness")
    tab.click("Failed")
    tab.type("Date of the test", "2027-03-02")
    tab.type("Vet's name", "Dr. Ortiz")
    tab.click("Save the test")
    expect tab.is_visible("That day hasn't come yet, in UTC.")
    tab.type("Date of the test", "2027-03-01")
    tab.click("Save the test")
    _ = record_test(ann, boone.id, :trich, :passed, on: -3)

    neighbor = cy.open_tab("/bulls/{boone.id}")
    expect neighbor.texts(css(".tests p, .tests small")) == [
      "Breeding soundness: Failed on Mar 1, 2027",
      "Vet: Dr. Ortiz · recorded by ann",
      "Trich: Passed on Feb 26, 2027",
      "Vet: Dr. Lee · recorded by ann",
    ]
    expect not neighbor.is_visible("Record a test")
  })
}

test "only the ranch where a bull stands records his tests" {
  play(() => {
    Association { ann, bo, sue, cash, .. } = association()
    for other in [ann, sue] {
      expect record_test(other, cash.id, :trich, :passed) fails e and e.kind is :forbidden
    }

    sell(bo, cash.id)
    expect record_test(bo, cash.id, :trich, :passed) fails e and e.kind is :forbidden
  })
}

test "a test can't be dated before his year of birth, but never blocks a correction" {
  play(() => {
    Association { ann, sue, boone, .. } = association()
    expect "{day(-1885)}" == "2022-01-01"
    expect record_test(ann, boone.id, :trich, :passed, on: -1886) fails e
      and e.message == "Boone wasn't born until 2022."
    _ = record_test(ann, boone.id, :trich, :passed, on: -1885)
    amend(sue, boone.id, it => { it.born = 2023 })
    expect page_of(sue, boone.id).tests.map(it => it.date) == [day(-1885)]
  })
}

test "a bull who fails a soundness test stays on offer, and can no longer be deleted" {
  play(() => {
    Association { cy, .. } = association()
    colt = offer(cy, working_bull(cy, "Colt", 2024)).id
    expect page_of(cy, colt).actions.has(:delete)
    _ = record_test(cy, colt, :soundness, :failed)
    page = page_of(cy, colt)
    expect page.standing is :offered and not page.actions.has(:delete)
    expect cy.send(Server.keeping.delete(Seen.of(page.bull))) fails e and e.kind is :forbidden
  })
}

test "a secretary who isn't his keeper strikes out a test, once, and it stays shown"
    with test_tabs {
  play(() => {
    Association { ann, cy, sue, boone, .. } = association()
    id = record_test(ann, boone.id, :soundness, :failed)
    striking = Server.health.strike_out(boone.id, id, "No.")
    give_role(ann, :secretary)
    for other in [ann, cy] {
      expect other.send(striking) fails e and e.kind is :forbidden
      expect other.open_tab("/bulls/{boone.id}").count(css(".tests button")) == 0
    }

    tab = sue.open_tab("/bulls/{boone.id}")
    tab.click("Strike out Breeding soundness: Failed on Mar 1, 2027")
    tab.type("Your reason", "It was another bull's.")
    tab.click("Strike it out")
    expect tab.texts(css(".tests s, .tests .ruling, .tests button"))
      == ["Breeding soundness: Failed on Mar 1, 2027", "Struck out by sue: It was another bull's."]
    expect sue.send(striking) fails e and e.message == "That test has already been struck out."
  })
}

test "a secretary can't strike out a test that they recorded, even once the bull has left them"
    with test_tabs {
  play(() => {
    Association { ann, bo, sue, boone, .. } = association()
    give_role(ann, :secretary)
    hers = record_test(ann, boone.id, :trich, :failed)
    sell(ann, boone.id)
    ann.send(Server.requests.approve(ask_for(bo, boone.id)))
    tab = ann.open_tab("/bulls/{boone.id}")
    expect tab.count(css(".tests li")) == 1 and tab.count(css(".tests button")) == 0
    striking = Server.health.strike_out(boone.id, hers, "The lab mixed them up.")
    expect ann.send(striking) fails e and e.kind is :forbidden

    _ = record_test(bo, boone.id, :soundness, :failed)
    tab.reload()
    expect tab.count(css(".tests button")) == 1
    tab.click("Strike out Breeding soundness: Failed on Mar 1, 2027")
    tab.type("Your reason", "It was another bull's.")
    tab.click("Strike it out")
    sue.send(striking)
    tab.reload()
    expect tab.texts(css(".tests .ruling"))
      == ["Struck out by ann: It was another bull's.", "Struck out by sue: The lab mixed them up."]
  })
}

test "a secretary whose ranch is only trading for a bull can strike out his test" {
  play(() => {
    Association { ann, bo, boone, cash, .. } = association()
    give_role(ann, :secretary)
    _ = boone.agree_for(cash)
    id = record_test(bo, cash.id, :soundness, :failed)
    expect page_of(ann, cash.id).tests[0].may_strike
    ann.send(Server.health.strike_out(cash.id, id, "It was another bull's."))
    expect page_of(bo, cash.id).tests[0].strike?.secretary == "ann"
  })
}

test "a bull who leaves and comes back needs new tests, whatever the clock says" with test_tabs {
  play(() => {
    Association { ann, boone, .. } = association()
    pass_both(ann, boone.id)
    tab = ann.open_tab("/bulls/{boone.id}")
    expect tab.texts(css(".papers p")) == ["Papers in order until Apr 30, 2027."]

    move_clock(-1h)
    sell(ann, boone.id)
    ann.send(Server.keeping.take_in(boone.id))
    tab.reload()
    expect tab.texts(css(".papers p")) == [
      "His trich pass was recorded before he last moved.",
      "His soundness pass was recorded before he last moved.",
    ]

    pass_both(ann, boone.id, on: -10)
    expect page_of(ann, boone.id).papers == :in_order(day(50))
  })
}

test "my herd, matches and trades show papers, which change no verdict or order" with test_tabs {
  play(() => {
    Association { ann, bo, cy, boone, cash, .. } = association()
    colt = offered_bull(cy, "Colt", born: 2023).id
    proposal = Server.trading.propose(Seen.of(boone.swap_with(cash)))
    _ = record_test(cy, colt, :soundness, :failed)
    _ = record_test(ann, boone.id, :trich, :passed, on: -61)
    pass_both(bo, cash.id)
    boones: List<Text> = ["His trich pass of Dec 30, 2026 is too old.", "He has no soundness pass."]

    tab = ann.open_tab("/")
    expect tab.texts(css(".tile .papers p")) == boones
    tab.visit("/matches")
    expect tab.texts(css(".match h3, .match .badge, .their-papers p")) == [
      "Colt",
      "No kin on record",
      "He has no trich pass.",
      "He has no soundness pass.",
      "He failed a soundness test on Mar 1, 2027, and needs a later pass.",
      "Cash",
      "No kin on record",
      "Papers in order until Apr 30, 2027.",
    ]
    expect tab.texts(css(".match:first-child .my-papers p")) == boones

    id = ann.send(proposal)
    for shown in [ann.open_tab("/trades"), ann.open_tab("/trades/{id}")] {
      expect shown.texts(css(".my-papers p")) == boones
      expect shown.texts(css(".their-papers h4, .their-papers p"))
        == ["Cash's papers", "Papers in order until Apr 30, 2027."]
    }
  })
}

test "a failed trich test takes a bull off the exchange, until every such test is struck out"
    with test_tabs {
  play(() => {
    Association { ann, bo, sue, boone, cash, .. } = association()
    id = boone.propose_for(cash)
    failures = [0, -300].map(on => record_test(bo, cash.id, :trich, :failed, on: on))
    offering = Server.offers.set_offered(cash.id, true)
    for failure in failures {
      expect page_of(ann, cash.id).standing is :on_ranch
      expect bo.open_tab("/").count(css(".tile button")) == 0
      expect bo.send(offering) fails e
        and e.message == "Cash has failed a trich test, so he can't be offered."
      sue.send(Server.health.strike_out(cash.id, failure, "The lab mixed them up."))
    }

    bo.send(offering)
    expect ending_of(ann, id) == "This trade fell through, because Cash failed a trich test."
  })
}

test "a clock that's set back doesn't revive an expired proposal for a bull with trich" {
  play(() => {
    Association { boone, cash, .. } = association()
    id = boone.propose_for(cash)
    move_clock(720h)
    bo_again = signed_in("bo")
    _ = record_test(bo_again, cash.id, :trich, :failed)
    move_clock(-48h)
    expect phase_of(bo_again, id) is :expired
  })
}
