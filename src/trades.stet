// A ranch's trades, as its screens show them.
import server/backend { Now, User }
import ./access
import ./arrivals { Arrivals }
import ./cards { BullCard, RanchLink }
import ./fit { Verdict }
import ./kinship
import ./papers { Papers }
import ./records { Side, Trade, TradeStatus }
import ./state { State }
import ./swaps { Swap }

pub type Phase =
  | your_turn
  | their_turn
  | agreed
  | completed
  | declined
  | withdrawn
  | called_off
  | expired
  | fell_through

pub data TradeView {
  key id: Text,
  phase: Phase,
  mine: BullCard,  // The bull that the reader would give up, or did.
  theirs: BullCard,
  their_ranch: RanchLink,
  proposed_at: Moment,
  expires_at: Moment,
  have_i_confirmed: Bool,
  have_they_confirmed: Bool,
  can_confirm: Bool,  // The reader could confirm it now, and hasn't.

  // The name of the bull whose dispute canceled that confirmation, until it's given again.
  mine_canceled_over: Text?,
  theirs_canceled_over: Text?,

  // Until it has ended, these are how the bulls would suit the herds, and their papers, as of
  // today.
  swap: Swap?,
  papers: BothPapers?,
  ending: Text?,  // Once it has, this says why.
}

pub data BothPapers { mine: Papers, theirs: Papers }

// A list leaves out the findings, since each trade's can name all of a herd's sires.
pub data TradeRow {
  key id: Text,
  phase: Phase,
  mine: BullCard,
  theirs: BullCard,
  their_ranch: RanchLink,
  proposed_at: Moment,
  can_confirm: Bool,

  // These are none once the trade has ended.
  verdict: Verdict?,
  papers: BothPapers?,
}

pub data Promise { bull_id: Text, trade_id: Text }

// The newest comes first.
export query list(user: User, db: State, now: Now) -> List<TradeRow> {
  rows_of(db, access.trades_of(db, user.id), user.id, arrivals.known_to(db, user.id), now)
}

// It's given the trades, so that privacy.stet's proof needn't look inside.
fn rows_of(
  db: State,
  own: [(Text, Trade)],
  ranch_id: Str,
  known: Arrivals,
  now: Moment,
) -> List<TradeRow> {
  proved require every (_, it) in own {
    it.proposer.ranch_id == ranch_id or it.recipient.ranch_id == ranch_id
  }

  proved require known.reader_id == ranch_id and known.are_current(db)

  own.map(((id, trade)) => {
    shown = view_of(db, ranch_id, id, trade, known, now)
    TradeRow {
      id,
      phase: shown.phase,
      mine: shown.mine,
      theirs: shown.theirs,
      their_ranch: shown.their_ranch,
      proposed_at: shown.proposed_at,
      can_confirm: shown.can_confirm,
      verdict: shown.swap?.verdict,
      papers: shown.papers,
    }
  })
}

export query show(user: User, db: State, now: Now, id: Text) -> TradeView {
  claim if succeeds and result.swap is some(swap) {
    swap.theirs.id == result.theirs.id
      and swap.mine.id == result.mine.id
      and swap.is_judged_rightly(db, user.id)
  }

  // It isn't clear if close kin are on their way to the rancher's herd.
  claim if succeeds and result.swap?.verdict == :clear {
    kinship.has_no_kin_coming(db, result.theirs.id, user.id)
  }

  view_of(db, user.id, id, access.trade(db, user.id, id), arrivals.known_to(db, user.id), now)
}

// How many trades the reader has to answer, or could confirm now and hasn't.
export query waiting(user: User, db: State, now: Now) -> Int {
  count_waiting(db, access.trades_of(db, user.id), user.id, now)
}

// It's given the trades, so that privacy.stet's proof needn't look inside.
fn count_waiting(db: State, own: [(Text, Trade)], ranch_id: Str, now: Moment) -> Int {
  own.count(((_, trade)) => {
    phase(trade, ranch_id, now) is :your_turn or can_confirm(db, trade, ranch_id, now)
  })
}

// The agreed trade of each of the reader's own bulls who is in one. It's kept out of a herd and a
// bull's page, since every member reads those.
export query promises(user: User, db: State) -> List<Promise> {
  agreed = access.trades_of(db, user.id).filter(((_, trade)) => trade.status is :agreed)
  agreed.map(((trade_id, trade)) => Promise {
    bull_id: trade.sides_for(user.id).0.bull_id,
    trade_id,
  })
}

fn view_of(
  db: State,
  ranch_id: Str,
  id: Str,
  trade: Trade,
  known: Arrivals,
  now: Moment,
) -> TradeView {
  proved require trade.proposer.ranch_id == ranch_id or trade.recipient.ranch_id == ranch_id
  proved require known.reader_id == ranch_id and known.are_current(db)

  (mine, theirs) = trade.sides_for(ranch_id)
  is_pending = trade.is_live(now) or trade.status is :agreed
  TradeView {
    id,
    phase: phase(trade, ranch_id, now),
    mine: cards.bull_card(db, mine.bull_id),
    theirs: cards.bull_card(db, theirs.bull_id),
    their_ranch: cards.ranch_link(db, theirs.ranch_id),
    proposed_at: trade.proposed_at,
    expires_at: trade.expires_at(),
    have_i_confirmed: trade.is_confirmed_by(mine.ranch_id),
    have_they_confirmed: trade.is_confirmed_by(theirs.ranch_id),
    can_confirm: can_confirm(db, trade, ranch_id, now),
    mine_canceled_over: trade.confirmation(mine.ranch_id).canceled_over(),
    theirs_canceled_over: trade.confirmation(theirs.ranch_id).canceled_over(),
    swap: if is_pending { swaps.assess(db, mine, theirs, known) } else { none },
    papers: if is_pending { both_papers(db, mine, theirs, now) } else { none },
    ending: if is_pending { none } else { ending(db, trade) },
  }
}

fn can_confirm(db: State, trade: Trade, ranch_id: Str, now: Moment) -> Bool {
  trade.status is :agreed
    and not trade.is_confirmed_by(ranch_id)
    and papers.assess(db, trade.proposer.bull_id, now) is :in_order(_)
    and papers.assess(db, trade.recipient.bull_id, now) is :in_order(_)
    and not fit.is_barred(db, trade.proposer.bull_id, trade.recipient.ranch_id)
    and not fit.is_barred(db, trade.recipient.bull_id, trade.proposer.ranch_id)
}

fn both_papers(db: State, mine: Side, theirs: Side, now: Moment) -> BothPapers {
  BothPapers {
    mine: papers.assess(db, mine.bull_id, now),
    theirs: papers.assess(db, theirs.bull_id, now),
  }
}

fn phase(trade: Trade, ranch_id: Str, now: Moment) -> Phase {
  match status_in_time(trade) {
    :open if not trade.is_live(now) => :expired
    :open => if trade.recipient.ranch_id == ranch_id { :your_turn } else { :their_turn }
    :agreed => :agreed
    :completed => :completed
    :declined => :declined
    :withdrawn => :withdrawn
    :called_off(_, _) => :called_off
    :rancher_disabled(_) => :fell_through
    :bull_gone(_) | :offer_ended(_) | :record_changed(_) | :failed_trich(_) => :fell_through
  }
}

// What became of a trade that's no longer live.
pub fn ending(db: State, trade: Trade) -> Text {
  match status_in_time(trade) {
    :open => "This proposal expired, with no answer in 30 days."
    :agreed => "This trade has already been agreed."
    :completed => "This trade has been made, and both bulls have changed hands."
    :declined => "{db.ranch(trade.recipient.ranch_id).name} declined this proposal."
    :withdrawn => "{db.ranch(trade.proposer.ranch_id).name} withdrew this proposal."
    :called_off(id, reason) => "{db.ranch(id).name} called off this trade: {reason}"
    :rancher_disabled(id) =>
      "This trade fell through, because the account for {db.ranch(id).name} was disabled."
    :bull_gone(id) => "This trade fell through, because {db.bull(id).name} has gone elsewhere."
    :offer_ended(id) =>
      "This trade fell through, because {db.bull(id).name} was taken off the exchange."
    :record_changed(id) =>
      "This trade fell through, because {db.bull(id).name}'s record has changed."
    :failed_trich(id) => "This trade fell through, because {db.bull(id).name} failed a trich test."
  }
}

// A proposal that had expired before a bull's record changed is still shown as expired. A trade
// that was agreed never expires.
fn status_in_time(trade: Trade) -> TradeStatus {
  if trade.was_agreed { return trade.status }
  if trade.ended_at is some(at) and at >= trade.expires_at() { :open } else { trade.status }
}
