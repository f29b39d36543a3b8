// A small association for scenes to start from. Ann offers Boone, by Atlas, and Bo offers Cash, by
// Zeus, and that match is clear. Cy has an empty ranch, and Sue the secretary has none.
import server/scenarios { TestClient, wait }
import ./bulls { NewBull }
import ./helpers { new_bull, outside_bull, rancher }
import ./offers
import ./people { invited }
import ./records { BullName, Year }
import ./trading { Trader }

pub data Association {
  ann: Trader,
  bo: Trader,
  cy: TestClient,
  sue: TestClient,
  atlas: Text,
  zeus: Text,
}

pub fn association() -> Association {
  (ann, bo) = (rancher("ann"), rancher("bo"))
  (atlas, zeus) = (outside_bull(ann, "Atlas", 2014), outside_bull(bo, "Zeus", 2014))
  Association {
    ann: offering(ann, "Boone", atlas),
    bo: offering(bo, "Cash", zeus),
    cy: rancher("cy"),
    sue: invited("sue", :secretary).0,
    atlas,
    zeus,
  }
}

// The same, but Ann also offers Dan, by Atlas, Bo offers Ely, by Zeus, and Cy offers Rio, by Rex.
// Every match is clear.
pub data FiveOffers {
  boone: Trader,
  dan: Trader,
  cash: Trader,
  ely: Trader,
  rio: Trader,
  sue: TestClient,
  zeus: Text,
  rex: Text,
}

pub fn five_offers() -> FiveOffers {
  Association { ann, bo, cy, sue, atlas, zeus } = association()
  (dan, ely) = (offering(ann.client, "Dan", atlas), offering(bo.client, "Ely", zeus))
  rex = outside_bull(cy, "Rex", 2014)
  FiveOffers { boone: ann, dan, cash: bo, ely, rio: offering(cy, "Rio", rex), sue, zeus, rex }
}

// Boone for Cash is agreed, both have passed both tests, only Ann has confirmed, and the mail about
// that has gone. Returns the trade's id.
pub fn FiveOffers.make_ready(self) -> Text {
  id = @boone.agree_with(@cash)
  @boone.confirm_first(@cash, id)
  wait(20s)
  id
}

pub fn offering(client: TestClient, name: BullName, father_id: Text, born: Year = 2022) -> Trader {
  bull = NewBull { ..new_bull(name, born, father_id), first_year: 2024 }
  bull_id = client.send(Server.bulls.record(bull))
  client.send(Server.offers.set_offered(bull_id, true))
  Trader { client, bull_id }
}

// Ann's sire from 2014 to 2017, whose father is unknown. He's on no ranch, and she's his keeper.
pub fn old_tom(ann: Trader) -> Text {
  ann.client.send(Server.bulls.record(NewBull {
    ..new_bull("Old Tom", 2012),
    is_on_ranch: false,
    first_year: 2014,
    last_year: 2017,
  }))
}
