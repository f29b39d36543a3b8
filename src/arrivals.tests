import test_tabs { css }
import server/scenarios { TestClient }
import ./association { association, offering }
import ./bulls { NewBull, new_bull, outside_bull }
import ./main { play }
import ./offers
import ./trading { Trader }

with scenarios

// Ann offers Boone and Dan, Bo offers Cash and Duke, and Cy offers Clay and Rio. Cash, Duke and
// Clay are half brothers, and Rio is a year older than the rest.
data Offers { boone: Trader, dan: Trader, cash: Trader, duke: Trader, clay: Trader, rio: Trader }

fn six_offers() -> Offers {
  start = association()
  (ann, cy) = (copy start.ann.client, copy start.cy)
  Offers {
    boone: start.ann,
    dan: offering(ann, "Dan", outside_bull(ann, "Titan", 2014)),
    cash: start.bo,
    duke: offering(start.bo.client, "Duke", start.zeus),
    clay: offering(cy, "Clay", start.zeus),
    rio: offering(cy, "Rio", outside_bull(cy, "Rex", 2014), born: 2021),
  }
}

const clear = "No kin on record"
const cash_is_promised = "His half brother Cash is promised to this herd."

// Each match's bull and verdict, and then its flags in either herd.
fn Trader.matches(self) -> List<Text> {
  @client.open_tab("/matches?bull={@bull_id}").texts(css(".match h3, .match .badge, .match .flag"))
}

fn flags_at(member: TestClient, path: Str) -> List<Text> {
  tab = member.open_tab(path)
  expect tab.count(css(".findings")) > 0
  tab.texts(css(".flag"))
}

test "once a trade is agreed, the incoming bull's half brothers are flagged, and come last"
    with test_tabs {
  play(() => {
    Offers { boone, dan, cash, clay, .. } = six_offers()
    id = boone.propose_to(cash)
    expect dan.matches() == ["Cash", clear, "Duke", clear, "Clay", clear, "Rio", clear]

    cash.client.send(cash.acceptance(id))
    expect dan.matches()
      == ["Rio", clear, "Duke", "Flagged", cash_is_promised, "Clay", "Flagged", cash_is_promised]
    ann = boone.client
    expect ann.open_tab("/bulls/{clay.bull_id}").texts(css(".prospect .badge, .prospect li"))
      == ["Flagged", cash_is_promised]
    expect flags_at(ann, "/bulls/{cash.bull_id}").is_empty()
    expect flags_at(ann, "/trades/{id}").is_empty()
  })
}

test "the ranch that promised him sees the flag on the bull that it would send" with test_tabs {
  play(() => {
    Offers { boone, cash, duke, .. } = six_offers()
    _ = boone.agree_with(cash)
    tab = duke.client.open_tab("/matches?bull={duke.bull_id}")
    expect tab.texts(css(".flagged h3, .flagged .outgoing li")) == ["Dan", cash_is_promised]
    expect tab.count(css(".flagged .flag")) == 1
  })
}
