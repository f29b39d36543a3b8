// Pairs one of a rancher's offered bulls with every bull that the other ranches offer.
import server/backend { User }
import ./cards { BullCard }
import ./records { Side }
import ./state { State }
import ./swaps { Swap }

pub data Matches {
  my_bulls: List<BullCard>,  // These are the rancher's offered bulls.
  chosen: BullCard?,         // It's none if there aren't any.
  suggested: List<Swap>,
  ruled_out: List<Swap>,
}

// If `bull_id` isn't one of the rancher's offered bulls, as when he has just been traded, this
// chooses the first of those.
export query find(user: User, db: State, bull_id: Text?) -> Matches {
  // No bull is suggested for a herd that his close kin has served.
  claim succeeds and every swap in result.suggested {
    swap.is_safe(db, user.id) and swap.is_judged_rightly(db, user.id)
  }

  // Whatever counts as kin, no bull is sent back among his own daughters.
  claim succeeds and every swap in result.suggested {
    db.services.row((user.id, swap.theirs.id)) is none
      and db.services.row((swap.their_ranch.id, swap.mine.id)) is none
  }

  // The chosen bull is one that the rancher offers, and is the one they asked for if he can be.
  claim succeeds and if result.chosen is some(chosen) { is_offered_by(db, chosen.id, user.id) }
  claim succeeds
    and if bull_id is some(id) and is_offered_by(db, id, user.id) { result.chosen?.id == id }
  claim succeeds and every id: Text {
    (any it in result.my_bulls { it.id == id }) == is_offered_by(db, id, user.id)
  }

  // Every swap gives up the chosen bull, for one that another ranch really offers.
  claim succeeds and every swap in result.suggested + result.ruled_out {
    swap.mine.id == result.chosen?.id and is_with_another_ranch(db, swap, user.id)
  }

  // Nothing is ruled out without cause, and the cause is given.
  claim succeeds and every swap in result.ruled_out {
    not swap.is_safe(db, user.id) and swap.is_judged_rightly(db, user.id)
  }

  // If the rancher offers a bull, every bull that another ranch offers is in one list or the other.
  claim every id: Text {
    if succeeds and is_offered_by(db, id, user.id) { result.chosen is not none }
  }

  claim every id: Text {
    if succeeds and result.chosen is not none and is_on_offer_to(db, id, user.id) {
      (any swap in result.suggested { swap.theirs.id == id })
        or (any swap in result.ruled_out { swap.theirs.id == id })
    }
  }

  my_bulls = offered_by(db, user.id)
  chosen = (my_bulls.first_where(bull => bull.id == bull_id) else my_bulls.first())
    else return Matches { my_bulls: [], chosen: none, suggested: [], ruled_out: [] }
  all = pair_with_others(db, Side { ranch_id: user.id, bull_id: chosen.id })
  Matches {
    chosen: copy chosen,
    my_bulls,
    suggested: all.filter(swap => swap.verdict is not :ruled_out),
    ruled_out: all.filter(swap => swap.verdict is :ruled_out),
  }
}

fn offered_by(db: State, ranch_id: Str) -> List<BullCard> {
  claim every id: Text {
    (any it in result { it.id == id }) == is_offered_by(db, id, ranch_id)
  }

  ids = db.offered_bulls().filter(id => db.bulls.get(id)?.keeper_id == ranch_id)
  ids.map(id => cards.bull_card(db, id))
}

fn pair_with_others(db: State, mine: Side) -> List<Swap> {
  claim every swap in result { swap.is_judged_rightly(db, mine.ranch_id) }
  claim every swap in result {
    swap.mine.id == mine.bull_id and is_with_another_ranch(db, swap, mine.ranch_id)
  }

  claim every id: Text {
    if is_on_offer_to(db, id, mine.ranch_id) {
      any swap in result { swap.theirs.id == id }
    }
  }

  ids = on_offer_to(db, mine.ranch_id)
  all = ids.map(id => swaps.assess(db, mine, swaps.side_of(db, id)))
  prove every i in 0..ids.size { all[i].theirs.id == ids[i] }
  all.sorted_by(rank)
}

// Those with the fewest flags come first. Among equals, so do bulls of the same breed, and then the
// younger.
fn rank(swap: Swap) -> (Int, Bool, Int) {
  flags = swap.incoming.flag_count() + swap.outgoing.flag_count()
  (flags, swap.theirs.breed != swap.mine.breed, -swap.theirs.born)
}

fn on_offer_to(db: State, ranch_id: Str) -> List<Text> {
  claim every id: Text { result.has(id) == is_on_offer_to(db, id, ranch_id) }

  db.offered_bulls().filter(id => db.bulls.get(id)?.keeper_id != ranch_id)
}

spec fn is_with_another_ranch(db: State, swap: Swap, ranch_id: Str) -> Bool {
  swap.their_ranch.id != ranch_id and is_offered_by(db, swap.theirs.id, swap.their_ranch.id)
}

spec fn is_on_offer_to(db: State, bull_id: Str, ranch_id: Str) -> Bool {
  db.bulls.row(bull_id) is some(bull) and bull.standing is :offered and bull.keeper_id != ranch_id
}

spec fn is_offered_by(db: State, bull_id: Str, ranch_id: Str) -> Bool {
  db.bulls.row(bull_id) is some(bull) and bull.standing is :offered and bull.keeper_id == ranch_id
}
