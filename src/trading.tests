import calls { Edit }
import tasks
import server/scenarios { TestClient, kill, move_clock, start, wait }
import ./account { signed_in }
import ./association { Association, association }
import ./bulls
import ./handover
import ./helpers {
  amend, dispute, herd_of, new_bull, outside_bull, page_of, pass_both, rancher, redescribe, sell,
  served, suggested_to, swaps_in,
}
import ./keeping { Description }
import ./main { play }
import ./matches { offered_bull }
import ./offers
import ./records { BullName, Event }
import ./trades { Phase }

with scenarios

// A rancher, and the one bull that they offer.
pub data Trader { client: TestClient, bull_id: Text }

pub fn trader(name: Str, bull: BullName) -> Trader {
  client = rancher(name)
  Trader { bull_id: offered_bull(client, bull), client }
}

// The swap as the Matches screen would show it, even if it's ruled out.
pub fn Trader.swap_with(self, other: Trader) -> Swap {
  found = @client.send(Server.matches.find(@bull_id))
  swaps_in(found).first_where(it => it.theirs.id == other.bull_id) else panic("not listed")
}

pub fn Trader.propose_to(self, other: Trader) -> Text {
  @client.send(Server.trading.propose(Seen.of(@swap_with(other))))
}

// The call that the Accept button would make, from a screen that was drawn now.
pub fn Trader.acceptance(self, id: Str) -> calls.ExportCall<()> {
  Server.trading.accept(
    id,
    Seen.of(@client.send(Server.trades.show(id)).swap else panic("it has ended")),
  )
}

// Likewise for the Confirm button.
pub fn Trader.confirmation(self, id: Str) -> calls.ExportCall<()> {
  Server.handover.confirm(
    id,
    Seen.of(@client.send(Server.trades.show(id)).swap else panic("it has ended")),
  )
}

pub fn Trader.confirm(self, id: Str) { @client.send(@confirmation(id)) }

// Proposes a trade, which the other accepts.
pub fn Trader.agree_with(self, other: Trader) -> Text {
  id = @propose_to(other)
  other.client.send(other.acceptance(id))
  id
}

// Has both bulls of an agreed trade tested, and confirms. Only the other's confirmation is left.
pub fn Trader.confirm_first(self, other: Trader, id: Str) {
  pass_both(@client, @bull_id)
  pass_both(other.client, other.bull_id)
  @confirm(id)
}

pub fn Trader.trade_with(self, other: Trader) {
  id = @agree_with(other)
  @confirm_first(other, id)
  other.confirm(id)
}

pub fn Trader.bulls(self) -> List<Text> { herd_of(@client).bulls.map(it => it.bull.name) }
pub fn Trader.phase(self, id: Str) -> Phase { @client.send(Server.trades.show(id)).phase }

test "a trade moves both bulls, and each old herd remembers its sire" {
  play(() => {
    (ann, bo) = (trader("ann", "Boone"), trader("bo", "Cash"))
    id = ann.propose_to(bo)
    expect ann.bulls() == ["Boone"] and ann.phase(id) is :their_turn and bo.phase(id) is :your_turn
    bo.client.send(bo.acceptance(id))
    ann.confirm_first(bo, id)
    bo.confirm(id)
    expect ann.bulls() == ["Cash"] and bo.bulls() == ["Boone"]
    expect herd_of(ann.client).sires
        .map(it => (it.bull.name, it.years.first_year, it.years.last_year))
      == [("Boone", 2024, some(2027)), ("Cash", 2027, none)]

    // Neither can ever be traded back.
    ann.client.send(Server.offers.set_offered(bo.bull_id, true))
    bo.client.send(Server.offers.set_offered(ann.bull_id, true))
    expect suggested_to(ann.client).is_empty()
  })
}

test "a trade fails, and moves nothing, if either bull has been traded elsewhere" {
  play(() => {
    (ann, bo, cy) = (trader("ann", "Boone"), trader("bo", "Cash"), trader("cy", "Drifter"))
    id = ann.propose_to(bo)
    too_late = bo.acceptance(id)
    (faster, gone, left_waiting, kept) =
      each((ann, "Boone", bo, "Cash"), (bo, "Cash", ann, "Boone"))
    faster.trade_with(cy)

    expect bo.client.send(too_late) fails e
      and e.message == "This trade fell through, because {gone} was taken off the exchange."
    expect faster.bulls() == ["Drifter"] and left_waiting.bulls() == [kept] and cy.bulls() == [gone]
  })
}

test "a proposal doesn't revive when a bull who was sold or withdrawn is offered again" {
  play(() => {
    (ann, bo) = (trader("ann", "Boone"), trader("bo", "Cash"))
    id = ann.propose_to(bo)
    too_late = bo.acceptance(id)
    if each(true, false) {
      sell(ann.client, ann.bull_id)
      ann.client.send(Server.keeping.take_in(ann.bull_id))
    } else {
      ann.client.send(Server.offers.set_offered(ann.bull_id, false))
    }

    ann.client.send(Server.offers.set_offered(ann.bull_id, true))
    expect bo.client.send(too_late) fails e and e.message.contains("fell through, because Boone")
  })
}

test "a proposal falls through when a bull's record changes, even if it's changed back" {
  is_correction = each(false, true)
  play(() => {
    Association { ann, bo, sue, .. } = association()
    id = ann.propose_to(bo)
    too_late = bo.acceptance(id)
    ending = "This trade fell through, because Cash's record has changed."
    for is_back in [false, true] {
      if is_correction {
        amend(sue, bo.bull_id, it => {
          it.born = if is_back { 2022 } else { 2018 }
        })
      } else {
        redescribe(bo.client, bo.bull_id, it => {
          it.breed = if is_back { "Angus" } else { "Hereford" }
        })
      }

      for party in [ann, bo] {
        shown = party.client.send(Server.trades.show(id))
        expect shown.phase is :fell_through and shown.ending == ending
      }
    }

    expect bo.client.send(too_late) fails e and e.message == ending
    ann.trade_with(bo)
    expect ann.bulls() == ["Cash"] and bo.bulls() == ["Boone"]
  })
}

test "a new number, a new father, or naming one who was unknown ends a proposal for either bull" {
  (change, is_proposers) = (each("number", "father", "named"), each(false, true))
  play(() => {
    Association { ann, cy, sue, zeus, .. } = association()
    stray = Trader { bull_id: cy.send(Server.bulls.record(new_bull("Stray", 2022))), client: cy }
    stray.client.send(Server.offers.set_offered(stray.bull_id, true))
    id = if is_proposers { stray.propose_to(ann) } else { ann.propose_to(stray) }
    match change {
      "number" => amend(sue, stray.bull_id, it => { it.number = "Stray-2" })
      "father" => amend(sue, stray.bull_id, it => { it.father_id = zeus })
      else => stray.client.send(Server.keeping.name_father(stray.bull_id, :listed(zeus)))
    }

    expect ann.client.send(Server.trades.show(id)).ending
      == "This trade fell through, because Stray's record has changed."
    expect suggested_to(ann.client).sorted() == ["Cash", "Stray"]
  })
}

test "a clock that's set back doesn't revive an expired proposal for a bull who has changed" {
  play(() => {
    (ann, bo) = (trader("ann", "Boone"), trader("bo", "Cash"))
    id = ann.propose_to(bo)
    acceptance = bo.acceptance(id)
    wait(720h)
    bo_again = Trader { ..bo, client: signed_in("bo") }
    redescribe(bo_again.client, bo.bull_id, it => { it.breed = "Hereford" })
    redescribe(bo_again.client, bo.bull_id, it => { it.breed = "Angus" })
    expect bo_again.phase(id) is :expired
    move_clock(-48h)
    expect bo_again.client.send(acceptance) fails e and e.message.contains("expired")
    expect bo_again.phase(id) is :expired
  })
}

test "in older data, a bull's history shows whether his pedigree changed after a proposal" {
  (summary, is_pedigree) = each(
    ("The secretary changed his year of birth from 2022 to 2018. DNA.", true),
    ("His father was named as Zeus.", true),
    ("Renamed from Cash to The secretary changed.", false),
  )

  var db = State {}
  db.history.insert(("cash", "2"), Event { at: Clock.now(), author_id: "sue", summary })
  expect has_newer_pedigree(db, "cash", "1") == is_pedigree
  expect not has_newer_pedigree(db, "cash", "3")
  expect not has_newer_pedigree(db, "boone", "1")
}

test "a new name, new notes, a dispute and another bull's correction end no proposal" {
  play(() => {
    Association { ann, bo, cy, sue, zeus, .. } = association()
    id = ann.propose_to(bo)
    redescribe(bo.client, bo.bull_id, it => { (it.name, it.notes) = ("Big Cash", "Calm") })
    _ = dispute(cy, bo.bull_id)
    amend(sue, zeus, it => { it.number = "Zeus-2" })
    expect ann.phase(id) is :their_turn
    bo.client.send(bo.acceptance(id))
    ann.confirm_first(bo, id)
    bo.confirm(id)
    expect ann.bulls() == ["Big Cash"] and bo.bulls() == ["Boone"]
  })
}

test "a bull who has gone can't be proposed from an old screen" {
  play(() => {
    (ann, bo) = (trader("ann", "Boone"), trader("bo", "Cash"))
    swap = ann.swap_with(bo)
    sell(bo.client, bo.bull_id)
    expect ann.client.send(Server.trading.propose(Seen.of(swap))) fails e
      and e.message == "Cash has already gone elsewhere."
  })
}

test "three ranches accept one bull at once, and exactly one is promised him" {
  play(() => {
    ann = trader("ann", "Boone")
    rivals = [trader("bo", "Cash"), trader("cy", "Drifter"), trader("di", "Ember")]
    acceptances = rivals.map(rival => rival.acceptance(ann.propose_to(rival)))
    simulate(only: [], () => {
      replies = tasks.map_index(rivals.size, i => rivals[i].client.post_call(acceptances[i]))
      expect replies.count(reply => reply.status() == 200) == 1
      for i, name in ["Cash", "Drifter", "Ember"] {
        has_won = replies[i].status() == 200
        expect rivals[i].client.send(Server.trades.list()).map(it => it.phase)
          == [if has_won { :agreed } else { :fell_through }]
        expect rivals[i].bulls() == [name] and ann.bulls() == ["Boone"]
      }
    })
  })
}

// The store makes one change at a time, so a race comes down to the order that its calls arrive in.
// This tries all 24, both while the earlier calls are still being saved and just after.
test "in whatever order four calls for one bull arrive, he's promised once at most" {
  set_time_limit(2m)
  var waiting: List<Int> = [0, 1, 2, 3], order = List<Int>()
  for left in [4, 3, 2, 1] { order.push(waiting.remove(each(0..left))) }
  gap = each(1ms, 50ms)
  play(() => {
    (ann, bo, cy, di) =
      (trader("ann", "Boone"), trader("bo", "Cash"), trader("cy", "Drifter"), trader("di", "Ember"))
    sale = Server.keeping.mark_gone(ann.bull_id, Seen.of(Text(herd_of(ann.client).ranch.id)))
    race = [
      (bo.client, bo.acceptance(ann.propose_to(bo))),
      (cy.client, cy.acceptance(ann.propose_to(cy))),
      (ann.client, ann.acceptance(di.propose_to(ann))),
      (ann.client, sale),
    ]

    statuses = tasks.map_index(4, i => {
      wait(gap * order[i])
      race[i].0.post_call(race[i].1).status()
    })

    // An acceptance leaves him on Ann's ranch, so she can still sell him after it.
    expect statuses[3] == 200 and statuses.all(it => it is 200 | 400)
    accepted = statuses[..3].count(it => it == 200)
    expect accepted <= 1
    if gap == 50ms {
      expect statuses[..3].map(it => it == 200) == order[..3].map(it => it == 0)
    }

    herds = [ann, bo, cy, di].map(it => "[{it.bulls().join(" ")}]").join(" ")
    expect herds == "[] [Cash] [Drifter] [Ember]"
    for i, rival in [bo, cy, di] {
      id = rival.client.send(Server.trades.list())[0].id
      cause = if accepted == 1 and statuses[i] == 400 {
        "was taken off the exchange"
      } else {
        "has gone elsewhere"
      }

      expect rival.client.send(Server.trades.show(id)).ending
        == "This trade fell through, because Boone {cause}."
    }
  })
}

test "a proposer who changes their bull's breed as the other confirms trades no changed bull" {
  (change_delay, gap) = (each(0, 2), each(1ms, 50ms))
  play(() => {
    (ann, bo) = (trader("ann", "Boone"), trader("bo", "Cash"))
    id = ann.agree_with(bo)
    ann.confirm_first(bo, id)
    confirmation = bo.confirmation(id)
    was = page_of(ann.client, ann.bull_id).description
    change =
      Server.keeping.describe(ann.bull_id, Edit.of(was, Description { ..was, breed: "Jersey" }))
    statuses = tasks.map_index(2, i => {
      wait(gap * [1, change_delay][i])
      if i == 0 {
        bo.client.post_call(confirmation).status()
      } else {
        ann.client.post_call(change).status()
      }
    })

    (breed, bos_bulls) = (page_of(bo.client, ann.bull_id).bull.breed, bo.bulls())
    if statuses[0] == 200 {
      expect statuses[1] == 403 and breed == "Angus" and bos_bulls == ["Boone"]
    } else {
      expect statuses == [400, 200] and breed == "Jersey" and bos_bulls == ["Cash"]
    }
  })
}

test "a crash or a failing disk never moves just one bull, and a retry trades them once" {
  play(() => {
    (ann, bo) = (trader("ann", "Boone"), trader("bo", "Cash"))
    id = ann.agree_with(bo)
    ann.confirm_first(bo, id)
    confirmation = bo.confirmation(id)
    wait(20s)  // The earlier steps' mail goes first, so that every fault is aimed at this one.
    same_call = bo.client.with_header("idempotency-key", "handshake")
    _ = simulate(() => same_call.post_call(confirmation))
    expect (ann.bulls() + bo.bulls()).sorted() == ["Boone", "Cash"] and ann.bulls().size == 1

    same_call.send(confirmation)
    kill()
    start([])
    expect ann.bulls() == ["Cash"] and bo.bulls() == ["Boone"]
    expect page_of(ann.client, ann.bull_id).history.map(it => it.summary)
      == ["Traded from ann's ranch to bo's ranch."]
  })
}

test "close kin stop a proposal, and an acceptance if they come to light after it" {
  play(() => {
    (ann, bo) = (trader("ann", "Boone"), trader("bo", "Cash"))
    id = ann.propose_to(bo)
    acceptance = bo.acceptance(id)
    old_cash = page_of(bo.client, bo.bull_id).bull.father?.id else panic("he has a father")
    served(ann.client, outside_bull(ann.client, "Rex", 2018, Text(old_cash)), 2020)

    expect bo.client.send(acceptance) fails e
      and e.message
        == "Cash can't join the herd at ann's ranch, because his half brother Rex has served it."
    ann.client.send(Server.trading.withdraw(id))
    forged = Swap { ..ann.swap_with(bo), verdict: :clear }
    expect ann.client.send(Server.trading.propose(Seen.of(forged))) fails e
      and e.message == "Cash can't join your herd, because his half brother Rex has served it."
  })
}

test "a flag that appears after the rancher looked makes them look again" {
  play(() => {
    (ann, bo) = (trader("ann", "Boone"), trader("bo", "Cash"))
    id = ann.propose_to(bo)
    acceptance = bo.acceptance(id)
    served(ann.client, outside_bull(ann.client, "Stray", 2018), 2020)
    expect bo.client.send(acceptance) fails e and e.message.contains("Look again")
    bo.client.send(bo.acceptance(id))
  })
}

test "a proposal expires after 30 days, and can then be made afresh" {
  play(() => {
    (ann, bo) = (trader("ann", "Boone"), trader("bo", "Cash"))
    id = ann.propose_to(bo)
    acceptance = bo.acceptance(id)
    wait(719h)
    expect signed_in("bo").send(Server.trades.show(id)).phase is :your_turn
    wait(1h)
    (ann_again, bo_again) =
      (Trader { ..ann, client: signed_in("ann") }, Trader { ..bo, client: signed_in("bo") })
    expect bo_again.client.send(acceptance) fails e and e.message.contains("expired")
    _ = ann_again.propose_to(bo_again)
  })
}

test "each ranch only speaks for itself, and nobody else can see the trade" {
  play(() => {
    (ann, bo, cy) = (trader("ann", "Boone"), trader("bo", "Cash"), trader("cy", "Drifter"))
    id = ann.propose_to(bo)
    expect bo.propose_to(ann) fails e and e.message.contains("already been proposed")
    expect cy.client.send(Server.trading.propose(Seen.of(ann.swap_with(bo)))) fails e
      and e.kind is :invalid
    expect ann.client.send(ann.acceptance(id)) fails e and e.kind is :forbidden
    expect ann.client.send(Server.trading.decline(id)) fails e and e.kind is :forbidden
    expect bo.client.send(Server.trading.withdraw(id)) fails e and e.kind is :forbidden
    for outsider in [cy.client, signed_in("admin")] {
      expect outsider.send(Server.trades.list()).is_empty()
      expect outsider.send(Server.trades.show(id)) fails e and e.kind is :not_found
      expect outsider.send(bo.acceptance(id)) fails e and e.kind is :not_found
    }

    acceptance = bo.acceptance(id)
    bo.client.send(Server.trading.decline(id))
    expect bo.client.send(acceptance) fails e and e.message == "bo's ranch declined this proposal."
  })
}
