// Breeds that differ only in capitals or spaces are one breed, wherever they're compared.
import test_tabs { css }
import server/scenarios
import ./association { FiveOffers, five_offers }
import ./bulls { NewBull, new_bull }
import ./keeping { redescribe }
import ./main { play }
import ./offers
import ./records { Breed, BullName, Year }
import ./trades

with scenarios, test_tabs

// Cy offers another son of Rex.
fn FiveOffers.offer(self, name: BullName, breed: Breed, born: Year) {
  id = @rio.client.send(Server.bulls.record(NewBull { ..new_bull(name, born, @rex), breed }))
  @rio.client.send(Server.offers.set_offered(id, true))
}

test "an Angus's matches have an angus and an 'Angus ' above a younger Hereford" {
  play(() => {
    five = five_offers()
    five.offer("Low", "angus", 2021)
    five.offer("Spa", "Angus ", 2020)
    five.offer("Herf", "Hereford", 2023)
    expect five.boone.client.open_tab("/matches").texts(css(".match h3"))
      == ["Cash", "Ely", "Rio", "Low", "Spa", "Herf"]
  })
}

test "a retyped breed leaves a trade agreed and confirmed, and another breed ends it" {
  play(() => {
    five = five_offers()
    FiveOffers { boone, cash, .. } = five
    id = five.make_ready()
    redescribe(cash.client, cash.bull_id, it => { it.breed = "angus " })
    shown = boone.client.send(Server.trades.show(id))
    expect shown.phase is :agreed and shown.have_i_confirmed
    redescribe(cash.client, cash.bull_id, it => { it.breed = "Red Angus" })
    expect boone.phase(id) is :fell_through
  })
}
