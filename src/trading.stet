// Proposing a trade, and answering one. handover.stet has what follows an acceptance.
import calls { Seen }
import server/backend { Tx }
import ./access
import ./arrivals
import ./kinship
import ./notices
import ./offers
import ./older_data
import ./records { Side, Trade, TradeStatus }
import ./state { State }
import ./swaps { Swap }
import ./trades

// Each proposal sends an email, so nobody may make them without end.
const most_proposals_a_day = 20

// Returns the trade's id.
export mutation propose(edit db: State, edit tx: Tx, seen: Seen<Swap>) -> Text {
  // A fair proposal is always taken, and no other is.
  spec asked = Side { ranch_id: seen.value.their_ranch.id, bull_id: seen.value.theirs.id }
  spec given = Side { ranch_id: (old tx).user_id, bull_id: seen.value.mine.id }
  claim succeeds
    == (is_fair(old db, given, asked, seen.value)
      and not is_already_proposed(old db, given, asked, (old tx).now)
      and proposals_in_a_day(old db, given.ranch_id, (old tx).now) < 20)
  claim if succeeds {
    db.trades.row(result) == Trade { proposer: given, recipient: asked, proposed_at: (old tx).now }
  }

  mine = Side { ranch_id: tx.user_id, bull_id: seen.value.mine.id }
  theirs = Side { ranch_id: seen.value.their_ranch.id, bull_id: seen.value.theirs.id }
  if theirs.ranch_id == mine.ranch_id { fail calls.invalid("You can't trade with yourself.") }

  check_swap(db, mine, theirs, seen)
  check_not_proposed(db, mine, theirs, tx.now)
  check_daily_limit(db, tx)
  id = tx.new_id()
  db.trades.insert(id, Trade { proposer: mine, recipient: theirs, proposed_at: tx.now })
  notices.tell(db, edit tx, theirs.ranch_id, id, :proposed)
  id
}

export mutation accept(edit db: State, edit tx: Tx, id: Text, seen: Seen<Swap>) {
  // A fair acceptance always makes the trade agreed, and no other does.
  claim succeeds
    == ((old db).trades.row(id) is some(was)
      and was.recipient.ranch_id == (old tx).user_id
      and was.is_live((old tx).now)
      and not older_data.has_newer_pedigree(old db, was.proposer.bull_id, id)
      and not older_data.has_newer_pedigree(old db, was.recipient.bull_id, id)
      and is_fair(old db, was.recipient, was.proposer, seen.value))
  claim if succeeds { db.trades.row(id)?.status == :agreed }

  // No history or list of sires changes.
  claim identical(db, State { ..old db, bulls: db.bulls, trades: db.trades })

  trade = access.trade_to_answer(db, tx.user_id, id)
  check_live(db, trade, tx.now)
  older_data.check_pedigree_stands(db, trade.proposer.bull_id, id)
  older_data.check_pedigree_stands(db, trade.recipient.bull_id, id)
  check_swap(db, trade.recipient, trade.proposer, seen)

  db.trades.put(id, Trade { ..trade, status: :agreed, was_agreed: true })
  offers.withdraw(edit db, tx, trade.proposer.bull_id)
  offers.withdraw(edit db, tx, trade.recipient.bull_id)
  notices.tell(db, edit tx, trade.proposer.ranch_id, id, :accepted)
}

export mutation decline(edit db: State, edit tx: Tx, id: Text) {
  trade = access.trade_to_answer(db, tx.user_id, id)
  check_live(db, trade, tx.now)
  end(edit db, tx, id, trade, :declined)
  notices.tell(db, edit tx, trade.proposer.ranch_id, id, :declined)
}

export mutation withdraw(edit db: State, edit tx: Tx, id: Text) {
  trade = access.trade_to_withdraw(db, tx.user_id, id)
  check_live(db, trade, tx.now)
  end(edit db, tx, id, trade, :withdrawn)
}

fn check_not_proposed(db: State, mine: Side, theirs: Side, now: Moment) {
  claim fails == is_already_proposed(db, mine, theirs, now)

  if db.live_trades_of(mine.bull_id, now).any(((_, trade)) => trade.has_bull(theirs.bull_id)) {
    fail calls.invalid("That trade has already been proposed. You'll find it under Trades.")
  }
}

fn check_daily_limit(db: State, tx: Tx) {
  if proposals_in_a_day(db, tx.user_id, tx.now) >= most_proposals_a_day {
    fail calls.invalid("You've made {most_proposals_a_day} proposals in a day. Try again tomorrow.")
  }
}

fn proposals_in_a_day(db: State, ranch_id: Str, now: Moment) -> Int {
  access.trades_of(db, ranch_id)
    .count(((_, trade)) => trade.proposer.ranch_id == ranch_id and now < trade.proposed_at + 24h)
}

fn check_live(db: State, trade: Trade, now: Moment) {
  if not trade.is_live(now) { fail calls.invalid(trades.ending(db, trade)) }
}

// Goes by the records as they are now. `seen` is only compared with them.
fn check_swap(db: State, mine: Side, theirs: Side, seen: Seen<Swap>) {
  require mine.ranch_id != theirs.ranch_id
  claim succeeds == is_fair(db, mine, theirs, seen.value)

  check_offering(db, mine)
  check_offering(db, theirs)
  check_kin_and_screen(db, mine, theirs, seen)
}

pub fn check_kin_and_screen(db: State, mine: Side, theirs: Side, seen: Seen<Swap>) {
  claim succeeds == is_safe_as_seen(db, mine, theirs, seen.value)

  swap = swaps.assess(db, mine, theirs, arrivals.known_to(db, mine.ranch_id))
  if swap.verdict is :ruled_out { fail calls.invalid(swap.why_ruled_out()) }
  swaps.check_unchanged(swap, seen)
}

fn check_offering(db: State, side: Side) {
  if db.is_offering(side) { return }
  bull = access.bull(db, side.bull_id)
  fail calls.invalid(
    if bull.is_on(side.ranch_id) {
      "{bull.name} isn't on offer now."
    } else {
      "{bull.name} has already gone elsewhere."
    }
  )
}

pub fn end(edit db: State, tx: Tx, id: Str, trade: Trade, status: TradeStatus) {
  db.trades.put(id, Trade { ..trade, status, ended_at: tx.now })
}

// ## What it takes for a trade to go through

// Two ranches offer the bulls, neither would meet close kin, and the rancher's screen is up to
// date.
spec fn is_fair(db: State, mine: Side, theirs: Side, seen: Swap) -> Bool {
  mine.ranch_id != theirs.ranch_id
    and is_offered(db, mine)
    and is_offered(db, theirs)
    and is_safe_as_seen(db, mine, theirs, seen)
}

pub spec fn is_safe_as_seen(db: State, mine: Side, theirs: Side, seen: Swap) -> Bool {
  kinship.may_join(db, mine.bull_id, theirs.ranch_id)
    and kinship.may_join(db, theirs.bull_id, mine.ranch_id)
    and swaps.assess(db, mine, theirs, arrivals.known_to(db, mine.ranch_id)).is_as_seen(seen)
}

spec fn is_offered(db: State, side: Side) -> Bool {
  db.bulls.row(side.bull_id) is some(bull)
    and bull.standing is :offered
    and bull.keeper_id == side.ranch_id
}

spec fn is_already_proposed(db: State, mine: Side, theirs: Side, now: Moment) -> Bool {
  any id: Text {
    db.trades.row(id) is some(trade)
      and trade.is_live(now)
      and trade.has_bull(mine.bull_id)
      and trade.has_bull(theirs.bull_id)
  }
}
