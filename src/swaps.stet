// A swap of two bulls, as one of their ranches sees it.
import calls { Seen }
import ../share/breeds
import ../share/stale { stale_swap }
import ./arrivals { Arrivals }
import ./cards { BullCard, RanchLink }
import ./fit { Fit, Verdict }
import ./kinship
import ./records { Side }
import ./state { State }

// This is all that a rancher decides on, so a proposal, an acceptance or a confirmation is stopped
// if any of it has changed since they looked.
pub data Swap {
  mine: BullCard,
  theirs: BullCard,
  their_ranch: RanchLink,
  incoming: Fit,  // How their bull would suit my herd.
  outgoing: Fit,  // How mine would suit theirs.
  verdict: Verdict,
}

pub fn assess(db: State, mine: Side, theirs: Side, known: Arrivals) -> Swap {
  proved require known.reader_id == mine.ranch_id and known.are_current(db)
  claim result.mine.id == mine.bull_id
  claim result.theirs.id == theirs.bull_id and result.their_ranch.id == theirs.ranch_id
  claim result.is_judged_rightly(db, mine.ranch_id)

  incoming = fit.assess(db, theirs.bull_id, mine.ranch_id, known)
  outgoing = fit.assess(db, mine.bull_id, theirs.ranch_id, known)
  Swap {
    mine: cards.bull_card(db, mine.bull_id),
    theirs: cards.bull_card(db, theirs.bull_id),
    their_ranch: cards.ranch_link(db, theirs.ranch_id),
    verdict: worse(incoming.verdict(), outgoing.verdict()),
    incoming,
    outgoing,
  }
}

// Refuses a decision about a swap that has changed since it was seen.
pub fn check_unchanged(swap: Swap, seen: Seen<Swap>) {
  claim succeeds == swap.is_as_seen(seen.value)

  Seen.of(seen.value.with_breed_keys()).check_unchanged(swap.with_breed_keys(), stale_swap)
}

fn Swap.with_breed_keys(self) -> Swap {
  Swap { ..self, mine: @mine.with_breed_key(), theirs: @theirs.with_breed_key() }
}

// A sentence for a refusal, which gives the first reason.
pub fn Swap.why_ruled_out(self) -> Text {
  (bull, herd, relative) = if @incoming.close_kin.first() is some(found) {
    (@theirs.name, Text("your herd"), found)
  } else {
    (@mine.name, Text("the herd at {@their_ranch.name}"), @outgoing.close_kin[0])
  }

  who: Text = match relative.kin {
    :himself => "he"
    else => "his {relative.kin.name.replace("_", " ")} {relative.sire.name}"
  }

  "{bull} can't join {herd}, because {who} has served it."
}

pub table worse(first: Verdict, second: Verdict) -> Verdict {
  :ruled_out | _          => :ruled_out
  _          | :ruled_out => :ruled_out
  :clear     | :clear     => :clear
  _          | _          => :flagged
}

// Nothing differs but how a breed is spelled.
pub spec fn Swap.is_as_seen(self, seen: Swap) -> Bool {
  breeds.are_same(@mine.breed, seen.mine.breed)
    and breeds.are_same(@theirs.breed, seen.theirs.breed)
    and seen == Swap {
      ..self,
      mine: BullCard { ..@mine, breed: seen.mine.breed },
      theirs: BullCard { ..@theirs, breed: seen.theirs.breed },
    }
}

// Neither bull would meet close kin in the other's herd.
pub spec fn Swap.is_safe(self, db: State, my_ranch_id: Str) -> Bool {
  kinship.may_join(db, @theirs.id, my_ranch_id) and kinship.may_join(db, @mine.id, @their_ranch.id)
}

// It's ruled out exactly when it's unsafe, and clear exactly when there's nothing to flag.
pub spec fn Swap.is_judged_rightly(self, db: State, my_ranch_id: Str) -> Bool {
  (@verdict is :ruled_out) == not @is_safe(db, my_ranch_id)
    and @incoming.explains(db, @theirs.id, my_ranch_id, my_ranch_id)
    and @outgoing.explains(db, @mine.id, @their_ranch.id, my_ranch_id)
    and (@verdict is :clear) == (@incoming.has_no_findings() and @outgoing.has_no_findings())
}
