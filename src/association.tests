// The small association that scenes start from. A person's name, such as `ann`, is always a member,
// and a bull's name, such as `boone`, is that bull.
import server/scenarios { TestClient, move_clock }
import ./account { signed_in }
import ./bulls { NewBull }
import ./helpers { new_bull, outside_bull, rancher }
import ./offered_bulls { OfferedBull, offered_bull }
import ./people { invited }

// Ann offers Boone, by Atlas, and Bo offers Cash, by Zeus, and that match is clear. Cy has an empty
// ranch.
pub data ThreeRanches {
  ann: TestClient,
  bo: TestClient,
  cy: TestClient,
  boone: OfferedBull,
  cash: OfferedBull,
  atlas: Text,
  zeus: Text,
}

// Use `association`, unless one more member takes a test past the runner's limits, as in
// access.tests or a simulation of crashes.
pub fn three_ranches() -> ThreeRanches {
  (ann, bo) = (rancher("ann"), rancher("bo"))
  (atlas, zeus) = (outside_bull(ann, "Atlas", 2014), outside_bull(bo, "Zeus", 2014))
  (boone, cash) = (offered_bull(ann, "Boone", atlas), offered_bull(bo, "Cash", zeus))
  ThreeRanches { ann, bo, cy: rancher("cy"), boone, cash, atlas, zeus }
}

// The same, with Sue the secretary, who has no ranch.
pub data Association {
  ann: TestClient,
  bo: TestClient,
  cy: TestClient,
  sue: TestClient,
  boone: OfferedBull,
  cash: OfferedBull,
  atlas: Text,
  zeus: Text,
}

pub fn association() -> Association {
  ThreeRanches { ann, bo, cy, boone, cash, atlas, zeus } = three_ranches()
  Association { ann, bo, cy, sue: invited("sue", :secretary).0, boone, cash, atlas, zeus }
}

// Sessions don't last, so everyone signs in again.
pub fn Association.days_later(self, days: Int) -> Association {
  move_clock(24h * days)
  (ann, bo, cy, sue) = (signed_in("ann"), signed_in("bo"), signed_in("cy"), signed_in("sue"))
  boone = OfferedBull { ..@boone, rancher: ann }
  cash = OfferedBull { ..@cash, rancher: bo }
  Association { ..self, ann, bo, cy, sue, boone, cash }
}

// The same, but Ann also offers Dan, by Atlas, Bo offers Ely, by Zeus, and Cy offers Rio, by Rex.
// Every match is clear.
pub data FiveOffers {
  ann: TestClient,
  bo: TestClient,
  cy: TestClient,
  sue: TestClient,
  boone: OfferedBull,
  dan: OfferedBull,
  cash: OfferedBull,
  ely: OfferedBull,
  rio: OfferedBull,
  zeus: Text,
  rex: Text,
}

pub fn five_offers() -> FiveOffers {
  Association { ann, bo, cy, sue, boone, cash, atlas, zeus } = association()
  (dan, ely) = (offered_bull(ann, "Dan", atlas), offered_bull(bo, "Ely", zeus))
  rex = outside_bull(cy, "Rex", 2014)
  rio = offered_bull(cy, "Rio", rex)
  FiveOffers { ann, bo, cy, sue, boone, dan, cash, ely, rio, zeus, rex }
}

// Ann's sire from 2014 to 2017, whose father is unknown. He's on no ranch, and she's his keeper.
pub fn old_tom(ann: TestClient) -> Text {
  ann.send(Server.bulls.record(NewBull {
    ..new_bull("Old Tom", 2012),
    is_on_ranch: false,
    first_year: 2014,
    last_year: 2017,
  }))
}
