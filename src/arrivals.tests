import calls { Seen }
import tasks
import test_tabs { css }
import server/scenarios { TestClient, kill, start, wait }
import ./association { Association, association }
import ./handover
import ./helpers {
  accept_trade, acceptance_by, bulls_of, confirm_trade, confirmation_by, give_role, outside_bull,
  pass_both, phase_of, record_test,
}
import ./main { play }
import ./offered_bulls { OfferedBull, offered_bull }
import ./races { race }
import ./trades
import ./trading

with scenarios

// Ann offers Boone and Dan, Bo offers Cash and Duke, and Cy offers Clay and Rio. Cash, Duke and
// Clay are half brothers, and Rio is a year older than the rest.
data SixOffers {
  ann: TestClient,
  bo: TestClient,
  cy: TestClient,
  boone: OfferedBull,
  dan: OfferedBull,
  cash: OfferedBull,
  duke: OfferedBull,
  clay: OfferedBull,
  rio: OfferedBull,
}

fn six_offers() -> SixOffers {
  Association { ann, bo, cy, boone, cash, zeus, .. } = association()
  dan = offered_bull(ann, "Dan", outside_bull(ann, "Titan", 2014))
  (duke, clay) = (offered_bull(bo, "Duke", zeus), offered_bull(cy, "Clay", zeus))
  rio = offered_bull(cy, "Rio", outside_bull(cy, "Rex", 2014), born: 2021)
  SixOffers { ann, bo, cy, boone, dan, cash, duke, clay, rio }
}

const clear = "No kin on record"
const cash_is_promised = "His half brother Cash is promised to this herd."

// Each match's bull and verdict, and then its flags in either herd.
fn matches_for(bull: OfferedBull) -> List<Text> {
  bull.rancher.open_tab("/matches?bull={bull.id}")
    .texts(css(".match h3, .match .badge, .match .flag"))
}

fn flags_at(member: TestClient, path: Str) -> List<Text> {
  tab = member.open_tab(path)
  expect tab.count(css(".findings")) > 0
  tab.texts(css(".flag"))
}

test "once a trade is agreed, the incoming bull's half brothers are flagged, and come last"
    with test_tabs {
  play(() => {
    SixOffers { ann, bo, boone, dan, cash, clay, .. } = six_offers()
    id = boone.propose_for(cash)
    expect matches_for(dan) == ["Cash", clear, "Duke", clear, "Clay", clear, "Rio", clear]

    accept_trade(bo, id)
    expect matches_for(dan)
      == ["Rio", clear, "Duke", "Flagged", cash_is_promised, "Clay", "Flagged", cash_is_promised]
    expect ann.open_tab("/bulls/{clay.id}").texts(css(".prospect .badge, .prospect li"))
      == ["Flagged", cash_is_promised]
    expect flags_at(ann, "/bulls/{cash.id}").is_empty()
    expect flags_at(ann, "/trades/{id}").is_empty()
  })
}

test "the ranch that promised him sees the flag on the bull that it would send" with test_tabs {
  play(() => {
    SixOffers { bo, boone, cash, duke, .. } = six_offers()
    _ = boone.agree_for(cash)
    tab = bo.open_tab("/matches?bull={duke.id}")
    expect tab.texts(css(".flagged h3, .flagged .outgoing li")) == ["Dan", cash_is_promised]
    expect tab.count(css(".flagged .flag")) == 1
  })
}

test "a third ranch gets no flag and no stale screen, even if it's a secretary's" with test_tabs {
  play(() => {
    SixOffers { ann, cy, boone, dan, cash, clay, .. } = six_offers()
    if each(true, false) { give_role(cy, :secretary) }
    proposal = Server.trading.propose(Seen.of(clay.swap_with(dan)))
    _ = boone.agree_for(cash)
    expect matches_for(clay) == ["Dan", clear]

    id = cy.send(proposal)
    expect flags_at(cy, "/trades/{id}").is_empty()
    expect flags_at(ann, "/trades/{id}") == [cash_is_promised]
  })
}

test "a flag stops no step of a trade, and becomes a bar once the relative has come"
    with test_tabs {
  play(() => {
    SixOffers { ann, bo, boone, dan, cash, duke, .. } = six_offers()
    (first, second) = (boone.agree_for(cash), dan.agree_for(duke))
    kill()
    start([])
    for member in [ann, bo] {
      expect flags_at(member, "/trades/{first}")
        == ["His half brother Duke is promised to this herd."]
      expect flags_at(member, "/trades/{second}") == [cash_is_promised]
    }

    for bull in [boone, dan, cash, duke] { pass_both(bull.rancher, bull.id) }
    expect ann.send(Server.trades.waiting()) == 2
    for party in [ann, bo] { confirm_trade(party, first) }
    expect bulls_of(ann).sorted() + bulls_of(bo).sorted() == ["Cash", "Dan", "Boone", "Duke"]
    for party in [ann, bo] {
      expect phase_of(party, second) is :agreed and flags_at(party, "/trades/{second}").is_empty()
      expect party.send(Server.trades.waiting()) == 0
      expect confirm_trade(party, second) fails e
        and e.message.ends_with("because his half brother Cash has served it.")
    }
  })
}

test "the flag goes when the relative's trade is called off, or falls through" with test_tabs {
  play(() => {
    SixOffers { bo, boone, dan, cash, .. } = six_offers()
    id = boone.agree_for(cash)
    if each(true, false) {
      bo.send(Server.handover.call_off(id, "Cash is lame."))
    } else {
      _ = record_test(bo, cash.id, :trich, :failed)
    }

    expect matches_for(dan) == ["Duke", clear, "Clay", clear, "Rio", clear]
  })
}

test "an acceptance from before the flag is stopped, and goes through after another look"
    with test_tabs {
  play(() => {
    SixOffers { ann, boone, dan, cash, duke, .. } = six_offers()
    id = duke.propose_for(dan)
    expect flags_at(ann, "/trades/{id}").is_empty()
    stale = acceptance_by(ann, id)
    _ = boone.agree_for(cash)
    expect ann.send(stale) fails e and e.message.contains("Look again")

    tab = ann.open_tab("/trades/{id}")
    expect tab.texts(css(".flag")) == [cash_is_promised]
    tab.click("Accept")
    expect tab.has_text(css("dialog"), "This match is flagged")
    tab.click("Agree to the trade")
    expect phase_of(ann, id) is :agreed
  })
}

test "a flag that comes stops a proposal from an old screen, and one that goes a confirmation" {
  play(() => {
    SixOffers { ann, bo, boone, dan, cash, clay, .. } = six_offers()
    proposal = Server.trading.propose(Seen.of(dan.swap_with(clay)))
    first = boone.agree_for(cash)
    expect ann.send(proposal) fails e and e.message.contains("Look again")

    second = dan.agree_for(clay)
    clay.confirm_first(dan, second)
    confirmation = confirmation_by(ann, second)
    bo.send(Server.handover.call_off(first, "Cash is lame."))
    expect ann.send(confirmation) fails e and e.message.contains("Look again")
    confirm_trade(ann, second)
    expect phase_of(ann, second) is :completed
  })
}

test "of two half brothers who are accepted at once from clear screens, only one is agreed" {
  delay = each(0ms, 50ms, 100ms)
  play(() => {
    SixOffers { ann, boone, dan, cash, clay, .. } = six_offers()
    ids = [cash.propose_for(boone), clay.propose_for(dan)]
    statuses = race(ids.map(id => ann.new_call(acceptance_by(ann, id))), [50ms, delay])

    expect statuses.sorted() == [200, 400]
    expect ids.map(id => phase_of(ann, id) is :agreed) == statuses.map(it => it == 200)
  })
}

test "a promised father or son is flagged, and a promised uncle or nephew isn't" with test_tabs {
  play(() => {
    SixOffers { cy, boone, dan, cash, duke, .. } = six_offers()
    chip = offered_bull(cy, "Chip", cash.id, born: 2025, first_year: none)
    _ = offered_bull(cy, "Nip", duke.id, born: 2025, first_year: none)
    if each(true, false) {
      _ = boone.agree_for(cash)
      expect matches_for(dan) == [
        "Nip",
        clear,
        "Rio",
        clear,
        "Chip",
        "Flagged",
        "His father Cash is promised to this herd.",
        "Duke",
        "Flagged",
        cash_is_promised,
        "Clay",
        "Flagged",
        cash_is_promised,
      ]
    } else {
      _ = boone.agree_for(chip)
      expect matches_for(dan) == [
        "Nip", clear,
        "Duke", clear,
        "Clay", clear,
        "Rio", clear,
        "Cash", "Flagged", "His son Chip is promised to this herd.",
      ]
    }
  })
}
