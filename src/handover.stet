// What the two ranches do about a trade that they've agreed.
import calls { Seen }
import time
import server/backend { Tx }
import ./access
import ./moves
import ./notices
import ./papers
import ./records { Reason, Side, Trade }
import ./state { State }
import ./swaps { Swap }
import ./trades
import ./trading

// A mutation is one transaction, so both bulls move or neither does.
export mutation confirm(edit db: State, edit tx: Tx, id: Text, seen: Seen<Swap>) {
  // A fair confirmation is always taken, and no other is.
  spec user_id = (old tx).user_id
  claim succeeds
    == ((old db).trades.row(id) is some(was)
      and was.status is :agreed
      and (if was.proposer.ranch_id == user_id {
        is_fair(old db, was.proposer, was.recipient, seen.value, (old tx).now)
      } else {
        was.recipient.ranch_id == user_id
          and is_fair(old db, was.recipient, was.proposer, seen.value, (old tx).now)
      })
      and (if is_last_to_confirm(was, user_id) {
        is_born(old db, was.proposer, (old tx).now) and is_born(old db, was.recipient, (old tx).now)
      }))

  // It's saved, and the second ranch's makes the trade.
  claim if succeeds {
    (old db).trades.row(id) is some(was)
      and db.trades.row(id) is some(saved)
      and (if was.proposer.ranch_id == user_id {
        saved.has_proposer_confirmed
      } else {
        saved.has_recipient_confirmed
      })
      and saved.status == (if is_last_to_confirm(was, user_id) { :completed } else { :agreed })
  }

  var trade = access.trade(db, tx.user_id, id)
  check_agreed(db, trade, tx.now)
  (mine, theirs) = trade.sides_for(tx.user_id)
  check_ready(db, mine, tx.now)
  check_ready(db, theirs, tx.now)
  trading.check_kin_and_screen(db, mine, theirs, seen)
  if trade.is_confirmed_by(mine.ranch_id) { return }

  trade.set_confirmation(mine.ranch_id, :given)
  if trade.is_confirmed_by(theirs.ranch_id) {
    prove trade.proposer.bull_id != trade.recipient.bull_id
    trading.end(edit db, tx, id, trade, :completed)
    hand_over(edit db, edit tx, id, trade.proposer, trade.recipient.ranch_id)
    hand_over(edit db, edit tx, id, trade.recipient, trade.proposer.ranch_id)
    notices.tell(db, edit tx, theirs.ranch_id, id, :completed)

    // So each move is in its bull's history, as herd_rules.stet asks.
    prove db.history.count_under(trade.proposer.bull_id)
      > (old db).history.count_under(trade.proposer.bull_id)
    prove db.history.count_under(trade.recipient.bull_id)
      > (old db).history.count_under(trade.recipient.bull_id)
  } else {
    db.trades.put(id, trade)
    notices.tell(db, edit tx, theirs.ranch_id, id, :confirmed)
  }
}

export mutation call_off(edit db: State, edit tx: Tx, id: Text, reason: Reason) {
  trade = access.trade(db, tx.user_id, id)
  check_agreed(db, trade, tx.now)
  trading.end(edit db, tx, id, trade, :called_off(tx.user_id, reason))
  notices.tell(db, edit tx, trade.sides_for(tx.user_id).1.ranch_id, id, :called_off)
}

fn check_agreed(db: State, trade: Trade, now: Moment) {
  if trade.is_live(now) {
    fail calls.invalid("This proposal hasn't been accepted yet.")
  }

  if trade.status is not :agreed { fail calls.invalid(trades.ending(db, trade)) }
}

fn check_ready(db: State, side: Side, now: Moment) {
  claim succeeds == is_ready(db, side, now)

  bull = db.bull(side.bull_id)
  if not bull.is_on(side.ranch_id) {
    fail calls.invalid("{bull.name} has already gone elsewhere.")
  }

  if papers.assess(db, side.bull_id, now) is not :in_order(_) {
    fail calls.invalid("{bull.name}'s papers aren't in order.")
  }
}

fn hand_over(edit db: State, edit tx: Tx, trade_id: Str, from: Side, to_ranch_id: Str) {
  moves.leave(edit db, tx, from.bull_id)
  moves.arrive(edit db, tx, from.bull_id, to_ranch_id)
  _ = db.bulls.update(from.bull_id, bull => { bull.last_trade_id = Text(trade_id) })
  summary: Text = "Traded from {db.ranch(from.ranch_id).name} to {db.ranch(to_ranch_id).name}."
  db.add_event(edit tx, from.bull_id, summary)
}

// ## What it takes for a confirmation to go through

spec fn is_fair(db: State, mine: Side, theirs: Side, seen: Swap, now: Moment) -> Bool {
  is_ready(db, mine, now)
    and is_ready(db, theirs, now)
    and trading.is_safe_as_seen(db, mine, theirs, seen)
}

spec fn is_ready(db: State, side: Side, now: Moment) -> Bool {
  db.bulls.row(side.bull_id) is some(bull)
    and bull.keeper_id == side.ranch_id
    and bull.standing is not :away
    and papers.are_in_order(db, side.bull_id, time.date(now).day_number())
}

spec fn is_last_to_confirm(trade: Trade, ranch_id: Str) -> Bool {
  trade.has_proposer_confirmed == (trade.proposer.ranch_id != ranch_id)
    and trade.has_recipient_confirmed == (trade.recipient.ranch_id != ranch_id)
}

// Only a clock that has been set back makes this false.
spec fn is_born(db: State, side: Side, now: Moment) -> Bool {
  db.bulls.row(side.bull_id) is some(bull) and bull.born <= records.year_of(now)
}
