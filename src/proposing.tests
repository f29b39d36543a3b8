// What Matches shows and sends while the exchange changes around it.
import test_tabs { BrowserTab, css }
import server/scenarios { checkpoint, wait }
import ./association { FiveOffers, five_offers, offering }
import ./helpers { count_to, dispute, redescribe, sell }
import ./main { play }
import ./offers
import ./trades
import ./trading { Trader }

with scenarios, test_tabs

fn Trader.stop_offering(self) { @client.send(Server.offers.set_offered(@bull_id, false)) }

// The rancher's trades, newest first.
fn Trader.trades(self) -> List<Text> {
  @client.send(Server.trades.list()).map(it => "{it.mine.name} for {it.theirs.name}")
}

fn expect_only_a_link(tab: BrowserTab, gone: Str, other: Str) {
  expect tab.texts(css("h1, .empty p, .chooser a"))
    == ["Matches for {gone}", other, "{gone} is no longer on offer from your ranch."]
  expect tab.count(css(".match, main button")) == 0
}

test "Matches stays with a bull whose trade is accepted, and links to the rancher's other" {
  play(() => {
    FiveOffers { dan, rio, .. } = five_offers()
    id = dan.propose_to(rio)
    tab = dan.client.open_tab("/matches?bull={dan.bull_id}")
    rio.client.send(rio.acceptance(id))
    wait(15s)
    expect_only_a_link(tab, "Dan", "Boone")
    tab.reload()
    expect_only_a_link(tab, "Dan", "Boone")
    tab.click(css(".chooser a", text: "Boone"))
    expect tab.texts(css("h1, .match h3")) == ["Matches for Boone", "Cash", "Ely"]
  })
}

test "Matches stays with the bull that it first showed, though none was chosen" {
  play(() => {
    FiveOffers { boone, .. } = five_offers()
    tab = boone.client.open_tab("/matches")
    expect tab.is_visible("Matches for Boone")
    boone.stop_offering()
    wait(15s)
    expect_only_a_link(tab, "Boone", "Dan")
    tab.reload()
    expect_only_a_link(tab, "Boone", "Dan")
  })
}

test "the Matches link opens the first bull afresh, and Back returns to the one before" {
  play(() => {
    FiveOffers { dan, .. } = five_offers()
    tab = dan.client.open_tab("/matches?bull={dan.bull_id}")
    for _ in 0..2 {
      tab.click(css("nav a", text: "Matches"))
      expect tab.is_visible("Matches for Boone")
    }

    for _ in 0..2 { tab.back() }
    expect tab.is_visible("Matches for Dan")
  })
}

test "Propose asks first, and sends that pair though another bull has taken the card's place" {
  play(() => {
    FiveOffers { boone, rio, rex, .. } = five_offers()
    (tab, since) = (boone.client.open_tab("/matches"), checkpoint())
    tab.click("Propose Boone for Cash")
    expect boone.trades().is_empty() and tab.has_text(css("dialog"), "Propose Boone for Cash?")
    tab.click("Cancel")
    expect count_to("bo", since) == 0 and boone.trades().is_empty()

    tab.click("Propose Boone for Cash")
    _ = offering(rio.client, "Nip", rex, born: 2023)
    wait(15s)
    expect tab.has_text(css("dialog"), "Propose Boone for Cash?")
    tab.click("Send the proposal")
    expect boone.trades() == ["Boone for Cash"] and tab.is_visible("Their turn")
    tab.back()
    expect tab.texts(css(".match h3")) == ["Nip", "Cash", "Ely", "Rio"]
  })
}

type Change = crowded_out | withdrawn | sold | promised | renamed | other_breed | disputed

// What the rancher is told if that happens to a bull of the pair. It's none if nothing is wrong.
fn refusal(change: Change, name: Str) -> Text? {
  match change {
    :crowded_out => none
    :withdrawn | :promised => "{name} isn't on offer now."
    :sold => "{name} has already gone elsewhere."
    :renamed | :other_breed | :disputed =>
      "These bulls' records or flags have changed since you saw them."
  }
}

test "whatever changes while a rancher is asked, just that pair is proposed, or they're told why not" {
  set_time_limit(2m)
  (change, is_mine, delay) =
    (Change.all[each(0..Change.all.size)], each(true, false), each(0s, 15s))
  play(() => {
    FiveOffers { boone, cash, rio, rex, .. } = five_offers()
    (changed, name) = if is_mine { (boone, "Boone") } else { (cash, "Cash") }
    tab = boone.client.open_tab("/matches")
    tab.click("Propose Boone for Cash")
    expect tab.has_text(css("dialog"), "Propose Boone for Cash?")
    match change {
      // They fill the first batch of cards.
      :crowded_out => for i in 0..20 { _ = offering(rio.client, "Nip {i}", rex, born: 2023) }
      :withdrawn => changed.stop_offering()
      :sold => sell(changed.client, changed.bull_id)
      :promised => _ = changed.agree_with(rio)
      :renamed => redescribe(changed.client, changed.bull_id, it => { it.name = "Big {name}" })
      :other_breed => redescribe(changed.client, changed.bull_id, it => { it.breed = "Red Angus" })
      :disputed => _ = dispute(rio.client, changed.bull_id)
    }

    wait(delay)
    earlier = boone.trades()
    expect tab.has_text(css("dialog"), "Propose Boone for Cash?")
    tab.click("Send the proposal")
    if refusal(change, name) is some(reason) {
      expect boone.trades() == earlier and tab.screen().contains(reason)
    } else {
      expect boone.trades() == ["Boone for Cash"]
    }
  })
}

test "a flag that comes as a rancher reads stops their first Propose, and not their second" {
  play(() => {
    FiveOffers { boone, cash, rio, .. } = five_offers()
    tab = boone.client.open_tab("/matches")
    _ = dispute(rio.client, cash.bull_id)
    wait(15s)
    tab.click("Propose Boone for Cash")
    tab.click("Send the proposal")
    expect boone.trades().is_empty() and tab.screen().contains("Look again")
    tab.click("Cancel")
    tab.click("Propose Boone for Cash")
    expect tab.has_text(css("dialog"), "This match is flagged")
    tab.click("Send the proposal")
    expect boone.trades() == ["Boone for Cash"]
  })
}
