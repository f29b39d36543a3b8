import calls { Seen }
import tasks
import test_tabs { css }
import server/scenarios { TestClient, kill, start, wait }
import ./association { association, offering }
import ./bulls
import ./handover
import ./helpers { give_role, new_bull, outside_bull, pass_both, record_test }
import ./main { play }
import ./offers
import ./records { BullName }
import ./trades
import ./trading { Trader }

with scenarios

// Ann offers Boone and Dan, Bo offers Cash and Duke, and Cy offers Clay and Rio. Cash, Duke and
// Clay are half brothers, and Rio is a year older than the rest.
data Offers { boone: Trader, dan: Trader, cash: Trader, duke: Trader, clay: Trader, rio: Trader }

fn six_offers() -> Offers {
  first = association()
  (ann, cy) = (copy first.ann.client, copy first.cy)
  Offers {
    boone: first.ann,
    dan: offering(ann, "Dan", outside_bull(ann, "Titan", 2014)),
    cash: first.bo,
    duke: offering(first.bo.client, "Duke", first.zeus),
    clay: offering(cy, "Clay", first.zeus),
    rio: offering(cy, "Rio", outside_bull(cy, "Rex", 2014), born: 2021),
  }
}

const clear = "No kin on record"
const cash_is_promised = "His half brother Cash is promised to this herd."

// Each match's bull and verdict, and then its flags in either herd.
fn Trader.matches(self) -> List<Text> {
  @client.open_tab("/matches?bull={@bull_id}").texts(css(".match h3, .match .badge, .match .flag"))
}

fn flags_at(member: TestClient, path: Str) -> List<Text> {
  tab = member.open_tab(path)
  expect tab.count(css(".findings")) > 0
  tab.texts(css(".flag"))
}

test "once a trade is agreed, the incoming bull's half brothers are flagged, and come last"
    with test_tabs {
  play(() => {
    Offers { boone, dan, cash, clay, .. } = six_offers()
    id = boone.propose_to(cash)
    expect dan.matches() == ["Cash", clear, "Duke", clear, "Clay", clear, "Rio", clear]

    cash.client.send(cash.acceptance(id))
    expect dan.matches()
      == ["Rio", clear, "Duke", "Flagged", cash_is_promised, "Clay", "Flagged", cash_is_promised]
    ann = boone.client
    expect ann.open_tab("/bulls/{clay.bull_id}").texts(css(".prospect .badge, .prospect li"))
      == ["Flagged", cash_is_promised]
    expect flags_at(ann, "/bulls/{cash.bull_id}").is_empty()
    expect flags_at(ann, "/trades/{id}").is_empty()
  })
}

test "the ranch that promised him sees the flag on the bull that it would send" with test_tabs {
  play(() => {
    Offers { boone, cash, duke, .. } = six_offers()
    _ = boone.agree_with(cash)
    tab = duke.client.open_tab("/matches?bull={duke.bull_id}")
    expect tab.texts(css(".flagged h3, .flagged .outgoing li")) == ["Dan", cash_is_promised]
    expect tab.count(css(".flagged .flag")) == 1
  })
}

test "a third ranch gets no flag and no stale screen, even if it's a secretary's" with test_tabs {
  play(() => {
    Offers { boone, dan, cash, clay, .. } = six_offers()
    if each(true, false) { give_role(clay.client, :secretary) }
    proposal = Server.trading.propose(Seen.of(clay.swap_with(dan)))
    _ = boone.agree_with(cash)
    expect clay.matches() == ["Dan", clear]

    id = clay.client.send(proposal)
    expect flags_at(clay.client, "/trades/{id}").is_empty()
    expect flags_at(dan.client, "/trades/{id}") == [cash_is_promised]
  })
}

test "a flag stops no step of a trade, and becomes a bar once the relative has come"
    with test_tabs {
  play(() => {
    Offers { boone, dan, cash, duke, .. } = six_offers()
    (first, second) = (boone.agree_with(cash), dan.agree_with(duke))
    kill()
    start([])
    for member in [dan.client, duke.client] {
      expect flags_at(member, "/trades/{first}")
        == ["His half brother Duke is promised to this herd."]
      expect flags_at(member, "/trades/{second}") == [cash_is_promised]
    }

    for party in [boone, dan, cash, duke] { pass_both(party.client, party.bull_id) }
    expect dan.client.send(Server.trades.waiting()) == 2
    for party in [boone, cash] { party.confirm(first) }
    expect dan.bulls().sorted() + duke.bulls().sorted() == ["Cash", "Dan", "Boone", "Duke"]
    for party in [dan, duke] {
      expect party.phase(second) is :agreed
        and flags_at(party.client, "/trades/{second}").is_empty()
      expect party.client.send(Server.trades.waiting()) == 0
      expect party.confirm(second) fails e
        and e.message.ends_with("because his half brother Cash has served it.")
    }
  })
}

test "the flag goes when the relative's trade is called off, or falls through" with test_tabs {
  play(() => {
    Offers { boone, dan, cash, .. } = six_offers()
    id = boone.agree_with(cash)
    if each(true, false) {
      cash.client.send(Server.handover.call_off(id, "Cash is lame."))
    } else {
      _ = record_test(cash.client, cash.bull_id, :trich, :failed)
    }

    expect dan.matches() == ["Duke", clear, "Clay", clear, "Rio", clear]
  })
}

test "an acceptance from before the flag is stopped, and goes through after another look"
    with test_tabs {
  play(() => {
    Offers { boone, dan, cash, duke, .. } = six_offers()
    id = duke.propose_to(dan)
    expect flags_at(dan.client, "/trades/{id}").is_empty()
    stale = dan.acceptance(id)
    _ = boone.agree_with(cash)
    expect dan.client.send(stale) fails e and e.message.contains("Look again")

    tab = dan.client.open_tab("/trades/{id}")
    expect tab.texts(css(".flag")) == [cash_is_promised]
    tab.click("Accept")
    expect tab.has_text(css("dialog"), "This match is flagged")
    tab.click("Agree to the trade")
    expect dan.phase(id) is :agreed
  })
}

test "a flag that comes stops a proposal from an old screen, and one that goes a confirmation" {
  play(() => {
    Offers { boone, dan, cash, clay, .. } = six_offers()
    proposal = Server.trading.propose(Seen.of(dan.swap_with(clay)))
    first = boone.agree_with(cash)
    expect dan.client.send(proposal) fails e and e.message.contains("Look again")

    second = dan.agree_with(clay)
    clay.confirm_first(dan, second)
    confirmation = dan.confirmation(second)
    cash.client.send(Server.handover.call_off(first, "Cash is lame."))
    expect dan.client.send(confirmation) fails e and e.message.contains("Look again")
    dan.confirm(second)
    expect dan.phase(second) is :completed
  })
}

test "of two half brothers who are accepted at once from clear screens, only one is agreed" {
  delay = each(0ms, 50ms, 100ms)
  play(() => {
    Offers { boone, dan, cash, clay, .. } = six_offers()
    ids = [cash.propose_to(boone), clay.propose_to(dan)]
    acceptances = ids.map(id => dan.acceptance(id))
    statuses = tasks.map_index(2, i => {
      wait([50ms, delay][i])
      dan.client.post_call(acceptances[i]).status()
    })

    expect statuses.sorted() == [200, 400]
    expect ids.map(id => dan.phase(id) is :agreed) == statuses.map(it => it == 200)
  })
}

// Offers a bull who was born in 2025, and has served no herd.
fn calf(member: TestClient, name: BullName, father: Trader) -> Trader {
  bull_id = member.send(Server.bulls.record(new_bull(name, 2025, father.bull_id)))
  member.send(Server.offers.set_offered(bull_id, true))
  Trader { client: copy member, bull_id }
}

test "a promised father or son is flagged, and a promised uncle or nephew isn't" with test_tabs {
  play(() => {
    Offers { boone, dan, cash, duke, clay, .. } = six_offers()
    (chip, _) = (calf(clay.client, "Chip", cash), calf(clay.client, "Nip", duke))
    if each(true, false) {
      _ = boone.agree_with(cash)
      expect dan.matches() == [
        "Nip",
        clear,
        "Rio",
        clear,
        "Chip",
        "Flagged",
        "His father Cash is promised to this herd.",
        "Duke",
        "Flagged",
        cash_is_promised,
        "Clay",
        "Flagged",
        cash_is_promised,
      ]
    } else {
      _ = boone.agree_with(chip)
      expect dan.matches() == [
        "Nip", clear,
        "Duke", clear,
        "Clay", clear,
        "Rio", clear,
        "Cash", "Flagged", "His son Chip is promised to this herd.",
      ]
    }
  })
}
