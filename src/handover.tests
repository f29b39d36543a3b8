import tasks
import test_tabs { css }
import server/scenarios { checkpoint, move_clock, wait }
import ./account { signed_in }
import ./association { Association, association }
import ./health { day, pass_both }
import ./herds { herd_of }
import ./keeping { page_of, redescribe, sell }
import ./main { play }
import ./matches
import ./notices { last_to }
import ./offers
import ./people
import ./rulings { amend }
import ./trading { Trader }

with scenarios

fn Trader.offer(self) { @client.send(Server.offers.set_offered(@bull_id, true)) }

fn Trader.ending(self, id: Str) -> Text? { @client.send(Server.trades.show(id)).ending }

// Sessions don't last, so everyone signs in again.
fn Association.days_later(self, days: Int) -> Association {
  move_clock(24h * days)
  Association {
    ..self,
    ann: Trader { ..@ann, client: signed_in("ann") },
    bo: Trader { ..@bo, client: signed_in("bo") },
    cy: signed_in("cy"),
    sue: signed_in("sue"),
  }
}

test "either ranch calls a trade off with a reason, and one that's agreed anew starts afresh"
    with test_tabs {
  play(() => {
    Association { ann, bo, .. } = association()
    id = ann.agree_with(bo)
    ann.confirm_first(bo, id)
    too_late = [ann, bo].map(it => (it.client, it.confirmation(id)))
    since = checkpoint()
    tab = bo.client.open_tab("/trades/{id}")
    tab.click("Call it off")
    tab.type("Your reason", "Cash is lame")
    tab.click("Call off the trade")

    expect last_to("ann", since)[0] == "bo's ranch has called off the trade: Boone for Cash."
    for shown in [tab, ann.client.open_tab("/trades/{id}")] {
      expect shown.texts(css(".badge, .alert, .answers button"))
        == ["Called off", "bo's ranch called off this trade: Cash is lame"]
    }

    for (client, confirmation) in too_late {
      expect client.send(confirmation) fails e and e.message.contains("Cash is lame")
    }

    for party in [ann, bo] {
      page = page_of(party.client, party.bull_id)
      expect page.history.is_empty() and page.standing is :on_ranch
      party.offer()
    }

    found = ann.client.send(Server.matches.find(none))
    expect found.suggested.map(it => it.verdict) == [:clear]
    expect found.my_papers == :in_order(day(60)) and found.suggested[0].papers == :in_order(day(60))

    anew = ann.agree_with(bo)
    bo.confirm(anew)
    expect ann.phase(anew) is :agreed and ann.phase(id) is :called_off and ann.bulls() == ["Boone"]
  })
}

test "if the last confirmation and a calling off are sent at once, exactly one goes through" {
  (delay, gap) = (each(0, 1, 2), each(1ms, 50ms))
  play(() => {
    Association { ann, bo, .. } = association()
    id = ann.agree_with(bo)
    ann.confirm_first(bo, id)
    race = [
      (bo.client, bo.confirmation(id)),
      (ann.client, Server.handover.call_off(id, "No trailer.")),
    ]
    statuses = tasks.map_index(2, i => {
      wait(gap * [1, delay][i])
      race[i].0.post_call(race[i].1).status()
    })

    if statuses[0] == 200 {
      expect statuses[1] == 400
        and ann.phase(id) is :completed
        and ann.bulls() + bo.bulls() == ["Cash", "Boone"]
    } else {
      expect statuses == [400, 200]
        and ann.phase(id) is :called_off
        and ann.bulls() + bo.bulls() == ["Boone", "Cash"]
    }
  })
}

test "two confirmations that are sent at once both go through, and move each bull once" {
  play(() => {
    Association { ann, bo, .. } = association()
    (id, parties) = (ann.agree_with(bo), [ann, bo])
    for party in parties { pass_both(party.client, party.bull_id) }
    confirmations = parties.map(it => it.confirmation(id))
    statuses = tasks.map_index(2, i => parties[i].client.post_call(confirmations[i]).status())
    expect statuses == [200, 200] and ann.bulls() + bo.bulls() == ["Cash", "Boone"]
    expect parties.all(it => page_of(it.client, it.bull_id).history.size == 1)
  })
}

test "an agreed trade of any age falls through if a bull changes or leaves, or a rancher is disabled" {
  (cause, why) = each(
    ("breed", "Big Cash's record has changed"),
    ("birth", "Boone's record has changed"),
    ("sale", "Big Cash has gone elsewhere"),
    ("bo", "the account for bo's ranch was disabled"),
    ("ann", "the account for ann's ranch was disabled"),
  )
  days = each(0, 40)
  play(() => {
    first = association()
    id = first.ann.agree_with(first.bo)
    Association { ann, bo, sue, .. } = first.days_later(days)
    redescribe(bo.client, bo.bull_id, it => { it.name = "Big Cash" })
    bo.client.send(Server.offers.set_offered(bo.bull_id, false))
    expect ann.phase(id) is :agreed
    match cause {
      "breed" => redescribe(bo.client, bo.bull_id, it => { it.breed = "Hereford" })
      "birth" => amend(sue, ann.bull_id, it => { it.born = 2021 })
      "sale" => sell(bo.client, bo.bull_id)
      else => {
        ranch = herd_of(signed_in(cause)).ranch
        for is_disabled in [true, false] {
          sue.send(Server.people.set_disabled(ranch.id, is_disabled))
        }
      }
    }

    last = first.days_later(0)
    for party in [last.ann, last.bo] {
      expect party.phase(id) is :fell_through
        and party.ending(id) == "This trade fell through, because {why}."
    }

    expect last.ann.bulls() == ["Boone"] and not last.bo.bulls().has("Boone")
    expect page_of(sue, ann.bull_id).standing is :on_ranch
    last.ann.offer()
  })
}

test "only My herd shows a bull as promised, and Trades counts what the rancher could confirm"
    with test_tabs {
  play(() => {
    Association { ann, bo, cy, .. } = association()
    id = ann.agree_with(bo)
    neighbor = cy.open_tab("/ranches/{herd_of(ann.client).ranch.id}")
    expect neighbor.texts(css(".tile h3, .tile .badge")) == ["Boone"]
    expect page_of(cy, ann.bull_id).promised_in is none
      and page_of(ann.client, ann.bull_id).promised_in == id

    tab = ann.client.open_tab("/")
    expect tab.texts(css(".count, .tile .badge, .tile button, .tile .button"))
      == ["Promised", "See the trade"]
    tab.click("See the trade for Boone")
    expect tab.texts(css(".needed li, .answers button")) == [
      "Cash's papers have to be put in order.",
      "Boone's papers have to be put in order.",
      "You have to confirm.",
      "bo's ranch has to confirm.",
      "Call it off",
    ]

    bo.confirm_first(ann, id)
    tab.reload()
    expect tab.texts(css(".count, .confirmed li, .needed li"))
      == ["1", "bo's ranch", "You have to confirm."]
    tab.visit("/trades")
    expect tab.texts(css("h2")) == ["Waiting for your confirmation"]

    bos = bo.client.open_tab("/trades")
    expect bos.texts(css(".count, h2")) == ["Agreed"]
    bos.click("Cash for Boone")
    expect bos.texts(css(".confirmed li, .needed li, .answers button"))
      == ["You", "ann's ranch has to confirm.", "Call it off"]
  })
}
