// Pairs one of a rancher's offered bulls with every bull that the other ranches offer.
import server/backend { Now, User }
import ../share/breeds
import ./arrivals { Arrivals }
import ./cards { BullCard, RanchLink }
import ./fit { Fit, Verdict }
import ./kinship
import ./papers { Papers }
import ./state { State }
import ./swaps { Swap }

pub data Matches {
  my_bulls: List<BullCard>,  // These are the rancher's offered bulls.
  chosen: BullCard?,         // It's the one that they asked about, if he's among those.
  name: Text?,               // That's his even if he isn't, so long as he's in the herd book.
  my_papers: Papers?,        // They're the chosen bull's.
  suggested: List<Match>,
  ruled_out: List<Match>,

  // How the chosen bull would suit each ranch's herd, by its id. That can name all of a herd's
  // sires, so it isn't repeated for each bull that the ranch offers.
  outgoing: Map<Text, Fit>,
}

// Another ranch's bull. `incoming` is how he would suit my herd, and `verdict` is for both herds.
pub data Match {
  theirs: BullCard,
  their_ranch: RanchLink,
  incoming: Fit,
  verdict: Verdict,
  papers: Papers,
}

// All that the rancher decides on, for the claims and tests. The page puts it together in the same
// way, and `propose` refuses it unless it's what the server would make.
pub fn Matches.swap(self, it: Match) -> Swap? { it.as_swap(try @chosen, @outgoing) }

fn Match.as_swap(self, mine: BullCard, outgoing: Map<Text, Fit>) -> Swap? {
  Swap {
    mine,
    theirs: @theirs,
    their_ranch: @their_ranch,
    incoming: @incoming,
    outgoing: try outgoing.get(@their_ranch.id),
    verdict: @verdict,
  }
}

// If `bull_id` isn't one of the rancher's offered bulls, this only lists those. It never chooses
// another, since an open screen asks again whenever anything changes.
export query find(user: User, db: State, now: Now, bull_id: Text?) -> Matches {
  // No bull is suggested for a herd that his close kin has served.
  claim succeeds and every it in result.suggested {
    result.swap(it) is some(swap)
      and swap.is_safe(db, user.id)
      and swap.is_judged_rightly(db, user.id)
  }

  // Whatever counts as kin, no bull is sent back among his own daughters.
  claim succeeds and every it in result.suggested {
    db.services.row((user.id, it.theirs.id)) is none
      and result.chosen is some(mine)
      and db.services.row((it.their_ranch.id, mine.id)) is none
  }

  // Whatever the lists of sires say, no match is clear if close kin have stood on either ranch.
  claim succeeds and every it in result.suggested {
    if it.verdict is :clear {
      kinship.is_stranger_to(db, it.theirs.id, user.id)
        and result.chosen is some(mine)
        and kinship.is_stranger_to(db, mine.id, it.their_ranch.id)
    }
  }

  // Nor is one clear if close kin are on their way to the rancher's herd.
  claim succeeds and every it in result.suggested {
    if it.verdict is :clear { kinship.has_no_kin_coming(db, it.theirs.id, user.id) }
  }

  // The matches are never for any bull but the one that the rancher asked about.
  claim succeeds and if result.chosen is some(chosen) { chosen.id == bull_id }

  // That bull is chosen exactly when the rancher offers him, and all that they offer are listed.
  claim succeeds and if result.chosen is some(chosen) { is_offered_by(db, chosen.id, user.id) }
  claim succeeds
    and if bull_id is some(id) and is_offered_by(db, id, user.id) { result.chosen?.id == id }
  claim succeeds and every id: Text {
    (any it in result.my_bulls { it.id == id }) == is_offered_by(db, id, user.id)
  }

  // Every swap gives up the chosen bull, for one that another ranch really offers.
  claim succeeds and every it in result.suggested + result.ruled_out {
    result.swap(it)?.mine.id == result.chosen?.id and is_with_another_ranch(db, it, user.id)
  }

  // Nothing is ruled out without cause, and the cause is given.
  claim succeeds and every it in result.ruled_out {
    result.swap(it) is some(swap)
      and not swap.is_safe(db, user.id)
      and swap.is_judged_rightly(db, user.id)
  }

  // Every bull that another ranch offers is in one list or the other.
  claim every id: Text {
    if succeeds and result.chosen is not none and is_on_offer_to(db, id, user.id) {
      (any it in result.suggested { it.theirs.id == id })
        or (any it in result.ruled_out { it.theirs.id == id })
    }
  }

  my_bulls = offered_by(db, user.id)
  chosen = my_bulls.first_where(bull => bull.id == bull_id) else return Matches {
    my_bulls,
    chosen: none,
    name: db.bulls.get(bull_id else "")?.name,
    my_papers: none,
    suggested: [],
    ruled_out: [],
    outgoing: Map(),
  }

  known = arrivals.known_to(db, user.id)
  outgoing = fits_by_ranch(db, chosen.id, on_offer_to(db, user.id), known)
  all = pair_with_others(db, chosen, user.id, outgoing, known, now)
  Matches {
    chosen: copy chosen,
    name: chosen.name,
    my_papers: papers.assess(db, chosen.id, now),
    my_bulls,
    suggested: all.filter(it => it.verdict is not :ruled_out),
    ruled_out: all.filter(it => it.verdict is :ruled_out),
    outgoing,
  }
}

fn offered_by(db: State, ranch_id: Str) -> List<BullCard> {
  claim every id: Text {
    (any it in result { it.id == id }) == is_offered_by(db, id, ranch_id)
  }

  ids = db.offered_bulls().filter(id => db.bulls.get(id)?.keeper_id == ranch_id)
  ids.map(id => cards.bull_card(db, id))
}

// How the bull would suit the herd of each ranch that keeps one of the others.
fn fits_by_ranch(db: State, bull_id: Str, other_ids: [Text], known: Arrivals) -> Map<Text, Fit> {
  proved require known.are_current(db)
  claim every ranch_id, found in result { found.explains(db, bull_id, ranch_id, known.reader_id) }

  var fits = Map<Text, Fit>()
  for id in other_ids {
    invariant every ranch_id, found in fits {
      found.explains(db, bull_id, ranch_id, known.reader_id)
    }

    keeper_id = db.bull(id).keeper_id
    if not fits.has(keeper_id) { fits[keeper_id] = fit.assess(db, bull_id, keeper_id, known) }
  }

  fits
}

fn pair_with_others(
  db: State,
  mine: BullCard,
  ranch_id: Str,
  outgoing: Map<Text, Fit>,
  known: Arrivals,
  now: Moment,
) -> List<Match> {
  proved require known.reader_id == ranch_id and known.are_current(db)
  proved require every id, found in outgoing { found.explains(db, mine.id, id, ranch_id) }
  claim every it in result {
    it.as_swap(mine, outgoing) is some(swap) and swap.is_judged_rightly(db, ranch_id)
  }

  claim every it in result { is_with_another_ranch(db, it, ranch_id) }
  claim every id: Text {
    if is_on_offer_to(db, id, ranch_id) {
      any it in result { it.theirs.id == id }
    }
  }

  ids = on_offer_to(db, ranch_id)
  all = ids.map(id => pair_with(db, id, ranch_id, outgoing, known, now))
  prove every i in 0..ids.size { all[i].theirs.id == ids[i] }
  all.sorted_by(it => rank(it, mine, outgoing))
}

fn pair_with(
  db: State,
  id: Str,
  ranch_id: Str,
  outgoing: Map<Text, Fit>,
  known: Arrivals,
  now: Moment,
) -> Match {
  proved require known.reader_id == ranch_id and known.are_current(db)
  claim result.theirs.id == id and result.their_ranch.id == db.bulls.row(id)?.keeper_id
  claim result.incoming.explains(db, id, ranch_id, ranch_id)
  claim outgoing.get(result.their_ranch.id) is some(found)
    and result.verdict == swaps.worse(result.incoming.verdict(), found.verdict())

  their_ranch = cards.ranch_link(db, db.bull(id).keeper_id)
  incoming = fit.assess(db, id, ranch_id, known)
  verdict = swaps.worse(incoming.verdict(), fit_for(their_ranch, outgoing).verdict())
  Match {
    theirs: cards.bull_card(db, id),
    their_ranch,
    incoming,
    verdict,
    papers: papers.assess(db, id, now),
  }
}

fn fit_for(ranch: RanchLink, outgoing: Map<Text, Fit>) -> read Fit {
  from outgoing

  outgoing.get(ranch.id) else panic("each ranch that offers a bull has been assessed")
}

// Those with the fewest flags come first. Among equals, so do bulls of the same breed, and then the
// younger.
fn rank(it: Match, mine: BullCard, outgoing: Map<Text, Fit>) -> (Int, Bool, Int) {
  flags = it.incoming.flag_count() + fit_for(it.their_ranch, outgoing).flag_count()
  (flags, not breeds.are_same(it.theirs.breed, mine.breed), -it.theirs.born)
}

fn on_offer_to(db: State, ranch_id: Str) -> List<Text> {
  claim every id: Text { result.has(id) == is_on_offer_to(db, id, ranch_id) }

  db.offered_bulls().filter(id => db.bulls.get(id)?.keeper_id != ranch_id)
}

spec fn is_with_another_ranch(db: State, it: Match, ranch_id: Str) -> Bool {
  it.their_ranch.id != ranch_id and is_offered_by(db, it.theirs.id, it.their_ranch.id)
}

spec fn is_on_offer_to(db: State, bull_id: Str, ranch_id: Str) -> Bool {
  db.bulls.row(bull_id) is some(bull) and bull.standing is :offered and bull.keeper_id != ranch_id
}

spec fn is_offered_by(db: State, bull_id: Str, ranch_id: Str) -> Bool {
  db.bulls.row(bull_id) is some(bull) and bull.standing is :offered and bull.keeper_id == ranch_id
}
