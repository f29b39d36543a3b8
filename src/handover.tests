import tasks
import test_tabs { css }
import server/scenarios { TestClient, checkpoint, kill, move_clock, start, wait }
import ./account { signed_in }
import ./association { Association, association }
import ./cards { Years }
import ./health
import ./helpers {
  amend, ask_for, bulls_of, confirm_trade, confirmation_by, count_to, day, ending_of, give_role,
  herd_of, last_to, page_of, pass_both, phase_of, record_test, redescribe, sell,
}
import ./main { play }
import ./matches
import ./messages
import ./offered_bulls { offer, offered_bull }
import ./people
import ./races { each_gap, race }
import ./records { Outcome }
import ./requests
import ./sires

with scenarios

fn sires_of(member: TestClient) -> List<Text> {
  herd_of(member).sires.map(
    it => "{it.bull.name} {it.years.first_year}-{it.years.last_year.map(year => "{year}") else ""}"
  )
}

test "accepting moves nothing, and takes both bulls off the exchange" {
  play(() => {
    Association { ann, bo, cy, sue, boone, cash, .. } = association()
    colt = offered_bull(cy, "Colt")
    beaten = colt.propose_for(cash)
    id = boone.agree_for(cash)
    expect bulls_of(ann) + bulls_of(bo) == ["Boone", "Cash"]
    expect sires_of(ann) + sires_of(bo) == ["Boone 2024-", "Cash 2024-"]
    expect [boone, cash].all(it => page_of(cy, it.id).history.is_empty())
    expect ending_of(cy, beaten)
      == "This trade fell through, because Cash was taken off the exchange."
    found = cy.send(Server.matches.find(colt.id))
    expect found.suggested.is_empty() and found.ruled_out.is_empty()
    expect cash.offer_again() fails e
      and e.message == "Cash is promised in an agreed trade, so he can't be offered."

    for outsider in [cy, sue] {
      expect outsider.send(Server.trades.show(id)) fails e and e.kind is :not_found
      expect outsider.send(confirmation_by(ann, id)) fails e and e.kind is :not_found
      expect outsider.send(Server.handover.call_off(id, "No.")) fails e and e.kind is :not_found
    }
  })
}

test "both bulls move at the second ranch's confirmation, and then need new tests" with test_tabs {
  play(() => {
    Association { ann, bo, boone, cash, .. } = association()
    id = boone.agree_for(cash)
    expect confirm_trade(ann, id) fails e and e.message == "Boone's papers aren't in order."
    missing: List<Text> = ["He has no trich pass.", "He has no soundness pass."]
    expect ann.open_tab("/trades/{id}").texts(css(".papers p")) == missing + missing

    wait(20s)
    since = checkpoint()
    boone.confirm_first(cash, id)
    confirm_trade(ann, id)
    expect bulls_of(ann) + bulls_of(bo) == ["Boone", "Cash"]
    expect last_to("bo", since)[0] == "ann's ranch has confirmed the handover: Cash for Boone."

    kill()
    start([])
    confirm_trade(bo, id)
    expect bulls_of(ann) + bulls_of(bo) == ["Cash", "Boone"]
    expect last_to("ann", since)[0]
      == "bo's ranch has confirmed too, so the trade is made: Boone for Cash."
    expect count_to("ann", since) == 1 and count_to("bo", since) == 1
    for bull in [boone, cash] {
      page = page_of(ann, bull.id)
      expect page.tests.size == 2
        and page.papers == :wanting([:before_move(:trich), :before_move(:soundness)])
    }
  })
}

test "papers that lapse stop the second confirmation, and leave the first standing" with test_tabs {
  play(() => {
    first = association()
    id = first.boone.agree_for(first.cash)
    pass_both(first.ann, first.boone.id)
    _ = record_test(first.bo, first.cash.id, :trich, :passed, on: -60)
    _ = record_test(first.bo, first.cash.id, :soundness, :passed, on: -180)
    expect page_of(first.cy, first.cash.id).papers == :in_order(day(0))
    confirm_trade(first.ann, id)

    Association { ann, bo, cash, .. } = first.days_later(1)
    expect confirm_trade(bo, id) fails e and e.message == "Cash's papers aren't in order."
    for party in [ann, bo] {
      tab = party.open_tab("/trades/{id}")
      expect tab.is_visible("His trich pass of Dec 31, 2026 is too old.")
      expect tab.is_visible("His soundness pass of Sep 2, 2026 is too old.")
      expect tab.count(css(".count")) == 0
    }

    expect pass_both(bo, cash.id, on: 2) fails e and e.field == "date"
    pass_both(bo, cash.id, on: 1)
    confirm_trade(bo, id)
    expect bulls_of(ann) + bulls_of(bo) == ["Cash", "Boone"]
  })
}

test "a failed soundness test holds a trade up until there's a later pass" {
  play(() => {
    Association { ann, bo, boone, cash, .. } = association()
    id = boone.agree_for(cash)
    pass_both(ann, boone.id)
    _ = record_test(bo, cash.id, :trich, :passed)
    _ = record_test(bo, cash.id, :soundness, :passed, on: -10)
    for outcome in [Outcome.failed, :passed] {
      _ = record_test(bo, cash.id, :soundness, outcome, on: -5)
      for party in [ann, bo] {
        expect confirm_trade(party, id) fails e and e.message == "Cash's papers aren't in order."
        expect phase_of(party, id) is :agreed
      }
    }

    _ = record_test(bo, cash.id, :soundness, :passed, on: -4)
    expect page_of(ann, cash.id).papers == :in_order(day(60))
    for party in [bo, ann] { confirm_trade(party, id) }
    expect phase_of(ann, id) is :completed
  })
}

test "trich ends an agreed trade, and follows a bull until another secretary strikes it out" {
  play(() => {
    Association { ann, bo, cy, sue, boone, cash, .. } = association()
    id = boone.ready_for(cash)
    failure = record_test(bo, cash.id, :trich, :failed, on: -300)
    ending = "This trade fell through, because Cash failed a trich test."
    expect ending_of(ann, id) == ending and ending_of(bo, id) == ending
    boone.offer_again()
    pass_both(bo, cash.id)
    expect cash.offer_again() fails e and e.message.contains("failed a trich test")

    sell(bo, cash.id)
    bo.send(Server.requests.approve(ask_for(cy, cash.id)))
    expect offer(cy, cash.id) fails e and e.message.contains("failed a trich test")
    give_role(cy, :secretary)
    striking = Server.health.strike_out(cash.id, failure, "The lab mixed them up.")
    expect cy.send(striking) fails e and e.kind is :forbidden
    sue.send(striking)
    expect page_of(cy, cash.id).tests.last()?.strike?.secretary == "sue"

    _ = offer(cy, cash.id)
    expect page_of(cy, cash.id).papers == :wanting([:before_move(:trich), :before_move(:soundness)])
    pass_both(cy, cash.id)
    expect page_of(cy, cash.id).papers == :in_order(day(60)) and ending_of(ann, id) == ending
  })
}

test "close kin stop a confirmation while they're listed, and so does a stale screen"
    with test_tabs {
  play(() => {
    Association { ann, bo, boone, cash, zeus, .. } = association()
    id = boone.ready_for(cash)
    years = Years { first_year: 2016, last_year: 2018 }
    ann.send(Server.sires.add(zeus, years))
    stale = confirmation_by(bo, id)
    expect bo.send(stale) fails e
      and e.message
        == "Cash can't join the herd at ann's ranch, because his father Zeus has served it."
    for party in [ann, bo] {
      expect party.open_tab("/trades/{id}")
          .texts(css(".count, .badge, .bar, .needed li:first-child"))
        == [
          "Agreed, but barred",
          "His father Zeus served this herd (2016–2018). He could meet his half sisters.",
          "Cash has to be clear of close kin in his new herd.",
        ]
    }

    ann.send(Server.sires.remove(zeus, Seen.of(years)))
    expect bo.send(stale) fails e and e.message.contains("Look again")
    confirm_trade(bo, id)
    expect bulls_of(ann) + bulls_of(bo) == ["Cash", "Boone"]
  })
}

test "an agreed trade never expires, and its bulls move in the year of the handover" {
  play(() => {
    expect "{day(294)} {day(294 + 36)}" == "2027-12-20 2028-01-25"
    december = association().days_later(294)
    id = december.boone.agree_for(december.cash)
    Association { ann, bo, boone, cash, .. } = december.days_later(36)
    expect phase_of(ann, id) is :agreed
    ann.send(Server.messages.send(id, "The vet comes today."))
    for bull in [boone, cash] { pass_both(bull.rancher, bull.id, on: 294 + 36) }
    for party in [ann, bo] { confirm_trade(party, id) }
    expect phase_of(ann, id) is :completed
    expect sires_of(ann) == ["Boone 2024-2028", "Cash 2028-"]
    expect sires_of(bo) == ["Cash 2024-2028", "Boone 2028-"]
  })
}

test "either ranch calls a trade off with a reason, and one that's agreed anew starts afresh"
    with test_tabs {
  play(() => {
    Association { ann, bo, boone, cash, .. } = association()
    id = boone.ready_for(cash)
    too_late = [ann, bo].map(it => (it, confirmation_by(it, id)))
    since = checkpoint()
    tab = bo.open_tab("/trades/{id}")
    tab.click("Call it off")
    tab.type("Your reason", "Cash is lame")
    tab.click("Call off the trade")

    expect last_to("ann", since)[0] == "bo's ranch has called off the trade: Boone for Cash."
    for shown in [tab, ann.open_tab("/trades/{id}")] {
      expect shown.texts(css(".badge, .alert, .answers button"))
        == ["Called off", "bo's ranch called off this trade: Cash is lame"]
    }

    for (client, confirmation) in too_late {
      expect client.send(confirmation) fails e and e.message.contains("Cash is lame")
    }

    for bull in [boone, cash] {
      page = page_of(bull.rancher, bull.id)
      expect page.history.is_empty() and page.standing is :on_ranch
      bull.offer_again()
    }

    found = ann.send(Server.matches.find(boone.id))
    expect found.suggested.map(it => it.verdict) == [:clear]
    expect found.my_papers == :in_order(day(60)) and found.suggested[0].papers == :in_order(day(60))

    anew = boone.agree_for(cash)
    confirm_trade(bo, anew)
    expect phase_of(ann, anew) is :agreed
      and phase_of(ann, id) is :called_off
      and bulls_of(ann) == ["Boone"]
  })
}

test "if the last confirmation and a calling off are sent at once, exactly one goes through" {
  (delay, gap) = (each(0, 1, 2), each_gap())
  play(() => {
    Association { ann, bo, boone, cash, .. } = association()
    id = boone.ready_for(cash)
    confirming = bo.new_call(confirmation_by(bo, id))
    calling_off = ann.new_call(Server.handover.call_off(id, "No trailer."))
    statuses = race([confirming, calling_off], [gap, gap * delay])

    if statuses[0] == 200 {
      expect statuses[1] == 400
        and phase_of(ann, id) is :completed
        and bulls_of(ann) + bulls_of(bo) == ["Cash", "Boone"]
    } else {
      expect statuses == [400, 200]
        and phase_of(ann, id) is :called_off
        and bulls_of(ann) + bulls_of(bo) == ["Boone", "Cash"]
    }
  })
}

test "two confirmations that are sent at once both go through, and move each bull once" {
  play(() => {
    Association { ann, bo, boone, cash, .. } = association()
    id = boone.agree_for(cash)
    for bull in [boone, cash] { pass_both(bull.rancher, bull.id) }
    statuses = race([ann, bo].map(it => it.new_call(confirmation_by(it, id))))
    expect statuses == [200, 200] and bulls_of(ann) + bulls_of(bo) == ["Cash", "Boone"]
    expect [boone, cash].all(it => page_of(it.rancher, it.id).history.size == 1)
  })
}

test "an agreed trade of any age falls through if a bull changes or leaves, or a rancher is disabled" {
  (cause, why) = each(
    ("breed", "Big Cash's record has changed"),
    ("birth", "Boone's record has changed"),
    ("sale", "Big Cash has gone elsewhere"),
    ("bo", "the account for bo's ranch was disabled"),
    ("ann", "the account for ann's ranch was disabled"),
  )
  days = each(0, 40)
  play(() => {
    first = association()
    id = first.boone.agree_for(first.cash)
    Association { ann, bo, sue, boone, cash, .. } = first.days_later(days)
    redescribe(bo, cash.id, it => { it.name = "Big Cash" })
    cash.stop_offering()
    expect phase_of(ann, id) is :agreed
    match cause {
      "breed" => redescribe(bo, cash.id, it => { it.breed = "Hereford" })
      "birth" => amend(sue, boone.id, it => { it.born = 2021 })
      "sale" => sell(bo, cash.id)
      else => {
        ranch = herd_of(signed_in(cause)).ranch
        for is_disabled in [true, false] {
          sue.send(Server.people.set_disabled(ranch.id, is_disabled))
        }
      }
    }

    last = first.days_later(0)
    for party in [last.ann, last.bo] {
      expect phase_of(party, id) is :fell_through
        and ending_of(party, id) == "This trade fell through, because {why}."
    }

    expect bulls_of(last.ann) == ["Boone"] and not bulls_of(last.bo).has("Boone")
    expect page_of(sue, boone.id).standing is :on_ranch
    last.boone.offer_again()
  })
}

test "only My herd shows a bull as promised, and Trades counts what the rancher could confirm"
    with test_tabs {
  play(() => {
    Association { ann, bo, cy, boone, cash, .. } = association()
    id = boone.agree_for(cash)
    neighbor = cy.open_tab("/ranches/{herd_of(ann).ranch.id}")
    expect neighbor.texts(css(".tile h3, .tile .badge")) == ["Boone"]
    for (member, is_keeper) in [(ann, true), (bo, false), (cy, false)] {
      expect member.open_tab("/bulls/{boone.id}").is_visible("See the trade for Boone") == is_keeper
    }

    tab = ann.open_tab("/")
    expect tab.texts(css(".count, .tile .badge, .tile button, .tile .button"))
      == ["Promised", "See the trade"]
    tab.click("See the trade for Boone")
    expect tab.texts(css(".needed li, .answers button")) == [
      "Cash's papers have to be put in order.",
      "Boone's papers have to be put in order.",
      "You have to confirm.",
      "bo's ranch has to confirm.",
      "Call it off",
    ]

    cash.confirm_first(boone, id)
    tab.reload()
    expect tab.texts(css(".count, .confirmed li, .needed li"))
      == ["1", "bo's ranch", "You have to confirm."]
    tab.visit("/trades")
    expect tab.texts(css("h2")) == ["Waiting for your confirmation"]

    bos = bo.open_tab("/trades")
    expect bos.texts(css(".count, h2")) == ["Agreed"]
    bos.click("Cash for Boone")
    expect bos.texts(css(".confirmed li, .needed li, .answers button"))
      == ["You", "ann's ranch has to confirm.", "Call it off"]
  })
}
