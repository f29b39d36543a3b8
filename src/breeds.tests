// Breeds that differ only in capitals or spaces are one breed, wherever they're compared.
import calls { Seen }
import test_tabs { css }
import extra/data_table { Query }
import server/scenarios { TestClient, wait }
import ./association { Association, FiveOffers, association, five_offers }
import ./helpers { bulls_of, dispute, new_bull, page_of, phase_of, redescribe }
import ./herd_book
import ./main { play }
import ./offered_bulls { OfferedBull, offered_bull }
import ./records { Breed, BullName, Year }
import ./rulings
import ./trades
import ./bulls

with scenarios, test_tabs

test "an Angus's matches have an angus and an 'Angus ' above a younger Hereford" {
  play(() => {
    FiveOffers { ann, cy, rex, .. } = five_offers()
    _ = offered_bull(cy, "Low", rex, born: 2021, breed: "angus", first_year: none)
    _ = offered_bull(cy, "Spa", rex, born: 2020, breed: "Angus ", first_year: none)
    _ = offered_bull(cy, "Herf", rex, born: 2023, breed: "Hereford", first_year: none)
    expect ann.open_tab("/matches").texts(css(".match h3"))
      == ["Cash", "Ely", "Rio", "Low", "Spa", "Herf"]
  })
}

test "a retyped breed leaves a trade agreed and confirmed, and another breed ends it" {
  play(() => {
    FiveOffers { ann, bo, boone, cash, .. } = five_offers()
    id = boone.ready_for(cash)
    redescribe(bo, cash.id, it => { it.breed = "angus " })
    shown = ann.send(Server.trades.show(id))
    expect shown.phase is :agreed and shown.have_i_confirmed
    redescribe(bo, cash.id, it => { it.breed = "Red Angus" })
    expect phase_of(ann, id) is :fell_through
  })
}

test "a breed that's respelled while a rancher is asked doesn't stop their acceptance" {
  delay = each(0s, 15s)  // After the longer, the page has had the change.
  play(() => {
    Association { ann, bo, boone, cash, .. } = association()
    id = boone.propose_for(cash)
    tab = bo.open_tab("/trades/{id}")
    tab.click("Accept")
    redescribe(ann, boone.id, it => { it.breed = "ANGUS" })
    wait(delay)
    tab.click("Agree to the trade")
    expect phase_of(ann, id) is :agreed
  })
}

test "nor does it stop a deletion, which another breed does" {
  (is_respelled, delay) = (each(true, false), each(0s, 15s))
  play(() => {
    Association { ann, sue, atlas, .. } = association()
    slip = ann.send(Server.bulls.record(new_bull("Slip", 2025, atlas)))
    tab = ann.open_tab("/bulls/{slip}")
    tab.click("More")
    tab.click("Delete his record")
    redescribe(sue, slip, it => {
      it.breed = if is_respelled { "angus " } else { "Hereford" }
    })

    wait(delay)
    tab.click("Delete")
    expect bulls_of(ann).has("Slip") == not is_respelled
    expect tab.screen().contains("this has changed") == not is_respelled
  })
}

table Gap     | text: Str {
  none_at_all | ""
  space       | " "
  tab         | "\t"
  no_break    | "\u{a0}"
}

// "Red Angus", with any capitals, and a gap before any letter or at the end.
fn respelled(capitals: u8, gaps: [Gap; 9]) -> Breed {
  var text = ""
  for i, letter in ["r", "e", "d", "a", "n", "g", "u", "s"] {
    text.add(gaps[i].text)
    text.add(if (capitals >> i) & 1 == 1 { letter.upper_ascii() } else { Text(letter) })
  }

  Breed(text + gaps[8].text)
}

// Each list whose bulls, or whose order, depend on breeds.
fn lists_by_breed(dan: OfferedBull, sue: TestClient) -> List<List<Text>> {
  tab = dan.rancher.open_tab("/matches?bull={dan.id}")
  var lists: List<List<Text>> = [tab.texts(css(".match h3"))]
  for search in ["", "Red Angus", "redangus"] {
    tab.type("Search", search)
    lists.push(tab.texts(css(".match h3")))
    found = sue.send(Server.herd_book.list(Query { search, sort: "breed" }))
    lists.push(found.rows.map(it => it.name))
  }

  lists
}

test "however a breed is respelled, no list changes, no trade ends and no screen goes stale" (
  capitals: u8,
  gaps: [Gap; 9],
) {
  set_time_limit(2m)
  play(() => {
    FiveOffers { ann, bo, cy, sue, boone, dan, cash, ely, rio, rex, .. } = five_offers()
    _ = offered_bull(cy, "Poll", rex, born: 2023, breed: "Red Poll", first_year: none)
    for it in [dan, cash, ely, rio] {
      redescribe(it.rancher, it.id, bull => { bull.breed = "Red Angus" })
    }

    (doubt, card) = (dispute(sue, cash.id), page_of(sue, cash.id).bull)
    (agreed, proposed) = (boone.ready_for(cash), ely.propose_for(dan))
    tabs = [
      (bo.open_tab("/trades/{agreed}"), "Confirm the handover", "Confirm"),
      (ann.open_tab("/matches?bull={dan.id}"), "Propose Dan for Rio", "Send the proposal"),
    ]
    lists = lists_by_breed(dan, sue)
    expect lists[0] == ["Rio", "Poll", "Ely"]

    for it in [cash, ely, rio] {
      redescribe(it.rancher, it.id, bull => { bull.breed = respelled(capitals, gaps) })
    }

    wait(15s)
    expect lists_by_breed(dan, sue) == lists
    expect phase_of(ann, agreed) is :agreed and phase_of(ann, proposed) is :your_turn
    for (tab, button, answer) in tabs.reversed() {
      tab.click(button)
      tab.click(answer)
    }

    expect cy.send(Server.trades.list()).size == 1 and phase_of(ann, agreed) is :completed
    sue.send(Server.rulings.uphold(doubt, Seen.of(card), "It stands."))
  })
}
