// What Matches shows and sends while the exchange changes around it.
import test_tabs { BrowserTab, css }
import server/scenarios { TestClient, checkpoint, wait }
import ./association { Association, FiveOffers, association, five_offers }
import ./helpers { accept_trade, count_to, dispute, redescribe, sell }
import ./main { play }
import ./offered_bulls { offered_bull }
import ./trades

with scenarios, test_tabs

// The rancher's trades, newest first.
fn trades_of(member: TestClient) -> List<Text> {
  member.send(Server.trades.list()).map(it => "{it.mine.name} for {it.theirs.name}")
}

fn expect_only_a_link(tab: BrowserTab, gone: Str, other: Str) {
  expect tab.texts(css("h1, .empty p, .chooser a"))
    == ["Matches for {gone}", other, "{gone} is no longer on offer from your ranch."]
  expect tab.count(css(".match, main button")) == 0
}

test "Matches stays with a bull whose trade is accepted, and links to the rancher's other" {
  play(() => {
    FiveOffers { ann, cy, dan, rio, .. } = five_offers()
    id = dan.propose_for(rio)
    tab = ann.open_tab("/matches?bull={dan.id}")
    accept_trade(cy, id)
    wait(15s)
    expect_only_a_link(tab, "Dan", "Boone")
    tab.reload()
    expect_only_a_link(tab, "Dan", "Boone")
    tab.click(css(".chooser a", text: "Boone"))
    expect tab.texts(css("h1, .match h3")) == ["Matches for Boone", "Cash", "Ely"]
  })
}

test "Matches stays with the bull that it first showed, though none was chosen" {
  play(() => {
    FiveOffers { ann, boone, .. } = five_offers()
    tab = ann.open_tab("/matches")
    expect tab.is_visible("Matches for Boone")
    boone.stop_offering()
    wait(15s)
    expect_only_a_link(tab, "Boone", "Dan")
    tab.reload()
    expect_only_a_link(tab, "Boone", "Dan")
  })
}

test "Matches for a bull who is deleted can't name him, and links to the rancher's other" {
  play(() => {
    Association { ann, atlas, .. } = association()
    typo = offered_bull(ann, "Typo", atlas)
    (tab, other_tab) = (ann.open_tab("/matches?bull={typo.id}"), ann.open_tab("/bulls/{typo.id}"))
    expect tab.is_visible("Matches for Typo")
    for label in ["More", "Delete his record", "Delete"] { other_tab.click(label) }
    wait(15s)
    expect tab.texts(css("h1, .empty p, .chooser a"))
      == ["Matches", "Boone", "That bull is no longer on offer from your ranch."]
    tab.click(css(".chooser a", text: "Boone"))
    expect tab.texts(css("h1, .match h3")) == ["Matches for Boone", "Cash"]
  })
}

test "the Matches link opens the first bull afresh, and Back returns to the one before" {
  play(() => {
    FiveOffers { ann, dan, .. } = five_offers()
    tab = ann.open_tab("/matches?bull={dan.id}")
    for _ in 0..2 {
      tab.click(css("nav a", text: "Matches"))
      expect tab.is_visible("Matches for Boone")
    }

    for _ in 0..2 { tab.back() }
    expect tab.is_visible("Matches for Dan")
  })
}

test "Propose asks first, and sends that pair though another bull has taken the card's place" {
  play(() => {
    FiveOffers { ann, cy, rex, .. } = five_offers()
    (tab, since) = (ann.open_tab("/matches"), checkpoint())
    tab.click("Propose Boone for Cash")
    expect trades_of(ann).is_empty() and tab.has_text(css("dialog"), "Propose Boone for Cash?")
    tab.click("Cancel")
    expect count_to("bo", since) == 0 and trades_of(ann).is_empty()

    tab.click("Propose Boone for Cash")
    _ = offered_bull(cy, "Nip", rex, born: 2023)
    wait(15s)
    expect tab.has_text(css("dialog"), "Propose Boone for Cash?")
    tab.click("Send the proposal")
    expect trades_of(ann) == ["Boone for Cash"] and tab.is_visible("Their turn")
    tab.back()
    expect tab.texts(css(".match h3")) == ["Nip", "Cash", "Ely", "Rio"]
  })
}

type Change = crowded_out | withdrawn | sold | promised | renamed | other_breed | disputed

// What the rancher is told if that happens to a bull of the pair. It's none if nothing is wrong.
fn refusal(change: Change, name: Str) -> Text? {
  match change {
    :crowded_out => none
    :withdrawn | :promised => "{name} isn't on offer now."
    :sold => "{name} has already gone elsewhere."
    :renamed | :other_breed | :disputed =>
      "These bulls' records or flags have changed since you saw them."
  }
}

test "whatever changes while a rancher is asked, just that pair is proposed, or they're told why not" {
  set_time_limit(2m)
  (change, is_mine, delay) =
    (Change.all[each(0..Change.all.size)], each(true, false), each(0s, 15s))
  play(() => {
    FiveOffers { ann, cy, boone, cash, rio, rex, .. } = five_offers()
    (changed, name) = if is_mine { (boone, "Boone") } else { (cash, "Cash") }
    tab = ann.open_tab("/matches")
    tab.click("Propose Boone for Cash")
    expect tab.has_text(css("dialog"), "Propose Boone for Cash?")
    match change {
      // They fill the first batch of cards.
      :crowded_out => for i in 0..20 { _ = offered_bull(cy, "Nip {i}", rex, born: 2023) }
      :withdrawn => changed.stop_offering()
      :sold => sell(changed.rancher, changed.id)
      :promised => _ = changed.agree_for(rio)
      :renamed => redescribe(changed.rancher, changed.id, it => { it.name = "Big {name}" })
      :other_breed => redescribe(changed.rancher, changed.id, it => { it.breed = "Red Angus" })
      :disputed => _ = dispute(cy, changed.id)
    }

    wait(delay)
    earlier = trades_of(ann)
    expect tab.has_text(css("dialog"), "Propose Boone for Cash?")
    tab.click("Send the proposal")
    if refusal(change, name) is some(reason) {
      expect trades_of(ann) == earlier and tab.screen().contains(reason)
    } else {
      expect trades_of(ann) == ["Boone for Cash"]
    }
  })
}

test "a flag that comes as a rancher reads stops their first Propose, and not their second" {
  play(() => {
    FiveOffers { ann, cy, cash, .. } = five_offers()
    tab = ann.open_tab("/matches")
    _ = dispute(cy, cash.id)
    wait(15s)
    tab.click("Propose Boone for Cash")
    tab.click("Send the proposal")
    expect trades_of(ann).is_empty() and tab.screen().contains("Look again")
    tab.click("Cancel")
    tab.click("Propose Boone for Cash")
    expect tab.has_text(css("dialog"), "This match is flagged")
    tab.click("Send the proposal")
    expect trades_of(ann) == ["Boone for Cash"]
  })
}
