import tasks
import test_tabs { css }
import server/scenarios { checkpoint, kill, move_clock, start, wait }
import ./account { signed_in }
import ./association { Association, association }
import ./cards { Years }
import ./health
import ./helpers {
  amend, ask_for, count_to, day, give_role, herd_of, last_to, page_of, pass_both, record_test,
  redescribe, sell,
}
import ./main { play }
import ./matches { offered_bull }
import ./messages
import ./offers
import ./people
import ./records { Outcome }
import ./requests
import ./sires
import ./trading { Trader }

with scenarios

fn Trader.offer(self) { @client.send(Server.offers.set_offered(@bull_id, true)) }

fn Trader.ending(self, id: Str) -> Text? { @client.send(Server.trades.show(id)).ending }

fn Trader.sires(self) -> List<Text> {
  herd_of(@client).sires.map(
    it => "{it.bull.name} {it.years.first_year}-{it.years.last_year.map(year => "{year}") else ""}"
  )
}

// Sessions don't last, so everyone signs in again.
fn Association.days_later(self, days: Int) -> Association {
  move_clock(24h * days)
  Association {
    ..self,
    ann: Trader { ..@ann, client: signed_in("ann") },
    bo: Trader { ..@bo, client: signed_in("bo") },
    cy: signed_in("cy"),
    sue: signed_in("sue"),
  }
}

test "accepting moves nothing, and takes both bulls off the exchange" {
  play(() => {
    Association { ann, bo, cy, sue, .. } = association()
    rival = Trader { client: cy, bull_id: offered_bull(cy, "Colt") }
    beaten = rival.propose_to(bo)
    id = ann.agree_with(bo)
    expect ann.bulls() + bo.bulls() == ["Boone", "Cash"]
    expect ann.sires() + bo.sires() == ["Boone 2024-", "Cash 2024-"]
    expect [ann, bo].all(it => page_of(cy, it.bull_id).history.is_empty())
    expect rival.ending(beaten)
      == "This trade fell through, because Cash was taken off the exchange."
    found = cy.send(Server.matches.find(rival.bull_id))
    expect found.suggested.is_empty() and found.ruled_out.is_empty()
    expect bo.offer() fails e
      and e.message == "Cash is promised in an agreed trade, so he can't be offered."

    for outsider in [cy, sue] {
      expect outsider.send(Server.trades.show(id)) fails e and e.kind is :not_found
      expect outsider.send(ann.confirmation(id)) fails e and e.kind is :not_found
      expect outsider.send(Server.handover.call_off(id, "No.")) fails e and e.kind is :not_found
    }
  })
}

test "both bulls move at the second ranch's confirmation, and then need new tests" with test_tabs {
  play(() => {
    Association { ann, bo, .. } = association()
    id = ann.agree_with(bo)
    expect ann.confirm(id) fails e and e.message == "Boone's papers aren't in order."
    missing: List<Text> = ["He has no trich pass.", "He has no soundness pass."]
    expect ann.client.open_tab("/trades/{id}").texts(css(".papers p")) == missing + missing

    wait(20s)
    since = checkpoint()
    ann.confirm_first(bo, id)
    ann.confirm(id)
    expect ann.bulls() + bo.bulls() == ["Boone", "Cash"]
    expect last_to("bo", since)[0] == "ann's ranch has confirmed the handover: Cash for Boone."

    kill()
    start([])
    bo.confirm(id)
    expect ann.bulls() + bo.bulls() == ["Cash", "Boone"]
    expect last_to("ann", since)[0]
      == "bo's ranch has confirmed too, so the trade is made: Boone for Cash."
    expect count_to("ann", since) == 1 and count_to("bo", since) == 1
    for party in [ann, bo] {
      page = page_of(ann.client, party.bull_id)
      expect page.tests.size == 2
        and page.papers == :wanting([:before_move(:trich), :before_move(:soundness)])
    }
  })
}

test "papers that lapse stop the second confirmation, and leave the first standing" with test_tabs {
  play(() => {
    first = association()
    (id, cash) = (first.ann.agree_with(first.bo), first.bo.bull_id)
    pass_both(first.ann.client, first.ann.bull_id)
    _ = record_test(first.bo.client, cash, :trich, :passed, on: -60)
    _ = record_test(first.bo.client, cash, :soundness, :passed, on: -180)
    expect page_of(first.cy, cash).papers == :in_order(day(0))
    first.ann.confirm(id)

    Association { ann, bo, .. } = first.days_later(1)
    expect bo.confirm(id) fails e and e.message == "Cash's papers aren't in order."
    for party in [ann, bo] {
      tab = party.client.open_tab("/trades/{id}")
      expect tab.is_visible("His trich pass of Dec 31, 2026 is too old.")
      expect tab.is_visible("His soundness pass of Sep 2, 2026 is too old.")
      expect tab.count(css(".count")) == 0
    }

    expect pass_both(bo.client, cash, on: 2) fails e and e.field == "date"
    pass_both(bo.client, cash, on: 1)
    bo.confirm(id)
    expect ann.bulls() + bo.bulls() == ["Cash", "Boone"]
  })
}

test "a failed soundness test holds a trade up until there's a later pass" {
  play(() => {
    Association { ann, bo, .. } = association()
    id = ann.agree_with(bo)
    pass_both(ann.client, ann.bull_id)
    _ = record_test(bo.client, bo.bull_id, :trich, :passed)
    _ = record_test(bo.client, bo.bull_id, :soundness, :passed, on: -10)
    for outcome in [Outcome.failed, :passed] {
      _ = record_test(bo.client, bo.bull_id, :soundness, outcome, on: -5)
      for party in [ann, bo] {
        expect party.confirm(id) fails e and e.message == "Cash's papers aren't in order."
        expect party.phase(id) is :agreed
      }
    }

    _ = record_test(bo.client, bo.bull_id, :soundness, :passed, on: -4)
    expect page_of(ann.client, bo.bull_id).papers == :in_order(day(60))
    for party in [bo, ann] { party.confirm(id) }
    expect ann.phase(id) is :completed
  })
}

test "trich ends an agreed trade, and follows a bull until another secretary strikes it out" {
  play(() => {
    Association { ann, bo, cy, sue, .. } = association()
    (id, cash) = (ann.agree_with(bo), bo.bull_id)
    ann.confirm_first(bo, id)
    failure = record_test(bo.client, cash, :trich, :failed, on: -300)
    ending = "This trade fell through, because Cash failed a trich test."
    expect ann.ending(id) == ending and bo.ending(id) == ending
    ann.offer()
    pass_both(bo.client, cash)
    expect bo.offer() fails e and e.message.contains("failed a trich test")

    sell(bo.client, cash)
    bo.client.send(Server.requests.approve(ask_for(cy, cash)))
    buyer = Trader { client: cy, bull_id: cash }
    expect buyer.offer() fails e and e.message.contains("failed a trich test")
    give_role(cy, :secretary)
    striking = Server.health.strike_out(cash, failure, "The lab mixed them up.")
    expect cy.send(striking) fails e and e.kind is :forbidden
    sue.send(striking)
    expect page_of(cy, cash).tests.last()?.strike?.secretary == "sue"

    buyer.offer()
    expect page_of(cy, cash).papers == :wanting([:before_move(:trich), :before_move(:soundness)])
    pass_both(cy, cash)
    expect page_of(cy, cash).papers == :in_order(day(60)) and ann.ending(id) == ending
  })
}

test "close kin stop a confirmation while they're listed, and so does a stale screen"
    with test_tabs {
  play(() => {
    Association { ann, bo, zeus, .. } = association()
    id = ann.agree_with(bo)
    ann.confirm_first(bo, id)
    years = Years { first_year: 2016, last_year: 2018 }
    ann.client.send(Server.sires.add(zeus, years))
    stale = bo.confirmation(id)
    expect bo.client.send(stale) fails e
      and e.message
        == "Cash can't join the herd at ann's ranch, because his father Zeus has served it."
    for party in [ann, bo] {
      expect party.client.open_tab("/trades/{id}")
          .texts(css(".count, .badge, .bar, .needed li:first-child"))
        == [
          "Agreed, but barred",
          "His father Zeus served this herd (2016–2018). He could meet his half sisters.",
          "Cash has to be clear of close kin in his new herd.",
        ]
    }

    ann.client.send(Server.sires.remove(zeus, Seen.of(years)))
    expect bo.client.send(stale) fails e and e.message.contains("Look again")
    bo.confirm(id)
    expect ann.bulls() + bo.bulls() == ["Cash", "Boone"]
  })
}

test "an agreed trade never expires, and its bulls move in the year of the handover" {
  play(() => {
    expect "{day(294)} {day(294 + 36)}" == "2027-12-20 2028-01-25"
    december = association().days_later(294)
    id = december.ann.agree_with(december.bo)
    Association { ann, bo, .. } = december.days_later(36)
    expect ann.phase(id) is :agreed
    ann.client.send(Server.messages.send(id, "The vet comes today."))
    for party in [ann, bo] { pass_both(party.client, party.bull_id, on: 294 + 36) }
    for party in [ann, bo] { party.confirm(id) }
    expect ann.phase(id) is :completed
    expect ann.sires() == ["Boone 2024-2028", "Cash 2028-"]
    expect bo.sires() == ["Cash 2024-2028", "Boone 2028-"]
  })
}

test "either ranch calls a trade off with a reason, and one that's agreed anew starts afresh"
    with test_tabs {
  play(() => {
    Association { ann, bo, .. } = association()
    id = ann.agree_with(bo)
    ann.confirm_first(bo, id)
    too_late = [ann, bo].map(it => (it.client, it.confirmation(id)))
    since = checkpoint()
    tab = bo.client.open_tab("/trades/{id}")
    tab.click("Call it off")
    tab.type("Your reason", "Cash is lame")
    tab.click("Call off the trade")

    expect last_to("ann", since)[0] == "bo's ranch has called off the trade: Boone for Cash."
    for shown in [tab, ann.client.open_tab("/trades/{id}")] {
      expect shown.texts(css(".badge, .alert, .answers button"))
        == ["Called off", "bo's ranch called off this trade: Cash is lame"]
    }

    for (client, confirmation) in too_late {
      expect client.send(confirmation) fails e and e.message.contains("Cash is lame")
    }

    for party in [ann, bo] {
      page = page_of(party.client, party.bull_id)
      expect page.history.is_empty() and page.standing is :on_ranch
      party.offer()
    }

    found = ann.client.send(Server.matches.find(ann.bull_id))
    expect found.suggested.map(it => it.verdict) == [:clear]
    expect found.my_papers == :in_order(day(60)) and found.suggested[0].papers == :in_order(day(60))

    anew = ann.agree_with(bo)
    bo.confirm(anew)
    expect ann.phase(anew) is :agreed and ann.phase(id) is :called_off and ann.bulls() == ["Boone"]
  })
}

test "if the last confirmation and a calling off are sent at once, exactly one goes through" {
  (delay, gap) = (each(0, 1, 2), each(1ms, 50ms))
  play(() => {
    Association { ann, bo, .. } = association()
    id = ann.agree_with(bo)
    ann.confirm_first(bo, id)
    race = [
      (bo.client, bo.confirmation(id)),
      (ann.client, Server.handover.call_off(id, "No trailer.")),
    ]
    statuses = tasks.map_index(2, i => {
      wait(gap * [1, delay][i])
      race[i].0.post_call(race[i].1).status()
    })

    if statuses[0] == 200 {
      expect statuses[1] == 400
        and ann.phase(id) is :completed
        and ann.bulls() + bo.bulls() == ["Cash", "Boone"]
    } else {
      expect statuses == [400, 200]
        and ann.phase(id) is :called_off
        and ann.bulls() + bo.bulls() == ["Boone", "Cash"]
    }
  })
}

test "two confirmations that are sent at once both go through, and move each bull once" {
  play(() => {
    Association { ann, bo, .. } = association()
    (id, parties) = (ann.agree_with(bo), [ann, bo])
    for party in parties { pass_both(party.client, party.bull_id) }
    confirmations = parties.map(it => it.confirmation(id))
    statuses = tasks.map_index(2, i => parties[i].client.post_call(confirmations[i]).status())
    expect statuses == [200, 200] and ann.bulls() + bo.bulls() == ["Cash", "Boone"]
    expect parties.all(it => page_of(it.client, it.bull_id).history.size == 1)
  })
}

test "an agreed trade of any age falls through if a bull changes or leaves, or a rancher is disabled" {
  (cause, why) = each(
    ("breed", "Big Cash's record has changed"),
    ("birth", "Boone's record has changed"),
    ("sale", "Big Cash has gone elsewhere"),
    ("bo", "the account for bo's ranch was disabled"),
    ("ann", "the account for ann's ranch was disabled"),
  )
  days = each(0, 40)
  play(() => {
    first = association()
    id = first.ann.agree_with(first.bo)
    Association { ann, bo, sue, .. } = first.days_later(days)
    redescribe(bo.client, bo.bull_id, it => { it.name = "Big Cash" })
    bo.client.send(Server.offers.set_offered(bo.bull_id, false))
    expect ann.phase(id) is :agreed
    match cause {
      "breed" => redescribe(bo.client, bo.bull_id, it => { it.breed = "Hereford" })
      "birth" => amend(sue, ann.bull_id, it => { it.born = 2021 })
      "sale" => sell(bo.client, bo.bull_id)
      else => {
        ranch = herd_of(signed_in(cause)).ranch
        for is_disabled in [true, false] {
          sue.send(Server.people.set_disabled(ranch.id, is_disabled))
        }
      }
    }

    last = first.days_later(0)
    for party in [last.ann, last.bo] {
      expect party.phase(id) is :fell_through
        and party.ending(id) == "This trade fell through, because {why}."
    }

    expect last.ann.bulls() == ["Boone"] and not last.bo.bulls().has("Boone")
    expect page_of(sue, ann.bull_id).standing is :on_ranch
    last.ann.offer()
  })
}

test "only My herd shows a bull as promised, and Trades counts what the rancher could confirm"
    with test_tabs {
  play(() => {
    Association { ann, bo, cy, .. } = association()
    id = ann.agree_with(bo)
    neighbor = cy.open_tab("/ranches/{herd_of(ann.client).ranch.id}")
    expect neighbor.texts(css(".tile h3, .tile .badge")) == ["Boone"]
    for (member, is_keeper) in [(ann.client, true), (bo.client, false), (cy, false)] {
      expect member.open_tab("/bulls/{ann.bull_id}").is_visible("See the trade for Boone")
        == is_keeper
    }

    tab = ann.client.open_tab("/")
    expect tab.texts(css(".count, .tile .badge, .tile button, .tile .button"))
      == ["Promised", "See the trade"]
    tab.click("See the trade for Boone")
    expect tab.texts(css(".needed li, .answers button")) == [
      "Cash's papers have to be put in order.",
      "Boone's papers have to be put in order.",
      "You have to confirm.",
      "bo's ranch has to confirm.",
      "Call it off",
    ]

    bo.confirm_first(ann, id)
    tab.reload()
    expect tab.texts(css(".count, .confirmed li, .needed li"))
      == ["1", "bo's ranch", "You have to confirm."]
    tab.visit("/trades")
    expect tab.texts(css("h2")) == ["Waiting for your confirmation"]

    bos = bo.client.open_tab("/trades")
    expect bos.texts(css(".count, h2")) == ["Agreed"]
    bos.click("Cash for Boone")
    expect bos.texts(css(".confirmed li, .needed li, .answers button"))
      == ["You", "ann's ranch has to confirm.", "Call it off"]
  })
}
