// Breeds that differ only in capitals or spaces are one breed, wherever they're compared.
import calls { Seen }
import test_tabs { css }
import extra/data_table { Query }
import server/scenarios { wait }
import ./association { FiveOffers, five_offers }
import ./bulls { NewBull }
import ./helpers { dispute, new_bull, page_of, redescribe }
import ./herd_book
import ./main { play }
import ./offers
import ./records { Breed, BullName, Year }
import ./rulings
import ./trades

with scenarios, test_tabs

// Cy offers another son of Rex.
fn FiveOffers.offer(self, name: BullName, breed: Breed, born: Year) {
  id = @rio.client.send(Server.bulls.record(NewBull { ..new_bull(name, born, @rex), breed }))
  @rio.client.send(Server.offers.set_offered(id, true))
}

test "an Angus's matches have an angus and an 'Angus ' above a younger Hereford" {
  play(() => {
    five = five_offers()
    five.offer("Low", "angus", 2021)
    five.offer("Spa", "Angus ", 2020)
    five.offer("Herf", "Hereford", 2023)
    expect five.boone.client.open_tab("/matches").texts(css(".match h3"))
      == ["Cash", "Ely", "Rio", "Low", "Spa", "Herf"]
  })
}

test "a retyped breed leaves a trade agreed and confirmed, and another breed ends it" {
  play(() => {
    five = five_offers()
    FiveOffers { boone, cash, .. } = five
    id = five.make_ready()
    redescribe(cash.client, cash.bull_id, it => { it.breed = "angus " })
    shown = boone.client.send(Server.trades.show(id))
    expect shown.phase is :agreed and shown.have_i_confirmed
    redescribe(cash.client, cash.bull_id, it => { it.breed = "Red Angus" })
    expect boone.phase(id) is :fell_through
  })
}

table Gap     | text: Str {
  none_at_all | ""
  space       | " "
  tab         | "\t"
  no_break    | "\u{a0}"
}

// "Red Angus", with any capitals, and a gap before any letter or at the end.
fn respelled(capitals: u8, gaps: [Gap; 9]) -> Breed {
  var text = ""
  for i, letter in ["r", "e", "d", "a", "n", "g", "u", "s"] {
    text.add(gaps[i].text)
    text.add(if (capitals >> i) & 1 == 1 { letter.upper_ascii() } else { Text(letter) })
  }

  Breed(text + gaps[8].text)
}

// Each list whose bulls, or whose order, depend on breeds.
fn FiveOffers.lists(self) -> List<List<Text>> {
  tab = @dan.client.open_tab("/matches?bull={@dan.bull_id}")
  var lists: List<List<Text>> = [tab.texts(css(".match h3"))]
  for search in ["", "Red Angus", "redangus"] {
    tab.type("Search", search)
    lists.push(tab.texts(css(".match h3")))
    found = @sue.send(Server.herd_book.list(Query { search, sort: "breed" }))
    lists.push(found.rows.map(it => it.name))
  }

  lists
}

test "however a breed is respelled, no list changes, no trade ends and no screen goes stale" (
  capitals: u8,
  gaps: [Gap; 9],
) {
  set_time_limit(2m)
  play(() => {
    five = five_offers()
    FiveOffers { boone, dan, cash, ely, rio, sue, .. } = five
    five.offer("Poll", "Red Poll", 2023)
    for it in [dan, cash, ely, rio] {
      redescribe(it.client, it.bull_id, bull => { bull.breed = "Red Angus" })
    }

    (doubt, card) = (dispute(sue, cash.bull_id), page_of(sue, cash.bull_id).bull)
    (agreed, proposed) = (five.make_ready(), ely.propose_to(dan))
    tabs = [
      (cash.client.open_tab("/trades/{agreed}"), "Confirm the handover", "Confirm"),
      (
        dan.client.open_tab("/matches?bull={dan.bull_id}"),
        "Propose Dan for Rio",
        "Send the proposal",
      ),
    ]
    lists = five.lists()
    expect lists[0] == ["Rio", "Poll", "Ely"]

    for it in [cash, ely, rio] {
      redescribe(it.client, it.bull_id, bull => { bull.breed = respelled(capitals, gaps) })
    }

    wait(15s)
    expect five.lists() == lists
    expect boone.phase(agreed) is :agreed and dan.phase(proposed) is :your_turn
    for (tab, button, answer) in tabs.reversed() {
      tab.click(button)
      tab.click(answer)
    }

    expect rio.client.send(Server.trades.list()).size == 1 and boone.phase(agreed) is :completed
    sue.send(Server.rulings.uphold(doubt, Seen.of(card), "It stands."))
  })
}
