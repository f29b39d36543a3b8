// How a scene offers a bull, and trades him for another.
import calls { Seen }
import server/scenarios { TestClient, wait }
import ./bulls { NewBull }
import ./helpers { accept_trade, confirm_trade, new_bull, outside_bull, pass_both, swaps_in }
import ./matches
import ./offers
import ./records { Breed, BullName, Year }
import ./swaps { Swap }
import ./trading

// `rancher` is whoever offered him, even once he has moved.
pub data OfferedBull { id: Text, rancher: TestClient }

// Records a bull and offers him. Unless his father is given, he gets one who is nobody else's.
pub fn offered_bull(
  rancher: TestClient,
  name: BullName,
  father_id: Text? = none,
  born: Year = 2022,
  breed: Breed = "Angus",
  first_year: Year? = 2024,
) -> OfferedBull {
  father = father_id else outside_bull(rancher, "Old {name}", 2015)
  new = NewBull { ..new_bull(name, born, father), breed, first_year }
  offer(rancher, rancher.send(Server.bulls.record(new)))
}

// For a bull who is already on that ranch.
pub fn offer(rancher: TestClient, id: Str) -> OfferedBull {
  rancher.send(Server.offers.set_offered(id, true))
  OfferedBull { id, rancher }
}

pub fn OfferedBull.offer_again(self) { _ = offer(@rancher, @id) }
pub fn OfferedBull.stop_offering(self) { @rancher.send(Server.offers.set_offered(@id, false)) }

// The swap as his Matches screen would show it, even if it's ruled out.
pub fn OfferedBull.swap_with(self, other: OfferedBull) -> Swap {
  found = @rancher.send(Server.matches.find(@id))
  swaps_in(found).first_where(it => it.theirs.id == other.id) else panic("not listed")
}

// ## The steps of a trade
// Each of these goes one step further than the last, and returns the trade's id.

pub fn OfferedBull.propose_for(self, other: OfferedBull) -> Text {
  @rancher.send(Server.trading.propose(Seen.of(@swap_with(other))))
}

pub fn OfferedBull.agree_for(self, other: OfferedBull) -> Text {
  id = @propose_for(other)
  accept_trade(other.rancher, id)
  id
}

// Both bulls have passed both tests, only his rancher has confirmed, and the mail has gone.
pub fn OfferedBull.ready_for(self, other: OfferedBull) -> Text {
  id = @agree_for(other)
  @confirm_first(other, id)
  wait(20s)
  id
}

pub fn OfferedBull.trade_for(self, other: OfferedBull) -> Text {
  id = @agree_for(other)
  @confirm_first(other, id)
  confirm_trade(other.rancher, id)
  id
}

// Has both bulls of an agreed trade tested, and then his rancher confirms.
pub fn OfferedBull.confirm_first(self, other: OfferedBull, trade_id: Str) {
  for bull in [self, other] { pass_both(bull.rancher, bull.id) }
  confirm_trade(@rancher, trade_id)
}
