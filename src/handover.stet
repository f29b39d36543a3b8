// What the two ranches do about a trade that they've agreed.
import calls { Seen }
import server/backend { Tx }
import ./access
import ./moves
import ./notices
import ./papers
import ./records { Reason, Side, Trade }
import ./state { State, Trades }
import ./swaps { Swap }
import ./trades
import ./trading

// A mutation is one transaction, so both bulls move or neither does.
export mutation confirm(edit db: State, edit tx: Tx, id: Text, seen: Seen<Swap>) {
  var trade = access.trade(db, tx.user_id, id)
  check_agreed(db, trade, tx.now)
  (mine, theirs) = trade.sides_for(tx.user_id)
  check_ready(db, mine, tx.now)
  check_ready(db, theirs, tx.now)
  trading.check_kin_and_screen(db, mine, theirs, seen)
  if trade.is_confirmed_by(mine.ranch_id) { return }

  if mine == trade.proposer {
    trade.has_proposer_confirmed = true
  } else {
    trade.has_recipient_confirmed = true
  }

  if trade.is_confirmed_by(theirs.ranch_id) {
    trading.end(edit db, tx, id, trade, :completed)
    hand_over(edit db, edit tx, id, trade.proposer, trade.recipient.ranch_id)
    hand_over(edit db, edit tx, id, trade.recipient, trade.proposer.ranch_id)
    notices.tell(db, edit tx, theirs.ranch_id, id, :completed)
  } else {
    db.trades.put(id, trade)
    notices.tell(db, edit tx, theirs.ranch_id, id, :confirmed)
  }
}

export mutation call_off(edit db: State, edit tx: Tx, id: Text, reason: Reason) {
  trade = access.trade(db, tx.user_id, id)
  check_agreed(db, trade, tx.now)
  trading.end(edit db, tx, id, trade, :called_off(tx.user_id, reason))
  notices.tell(db, edit tx, trade.sides_for(tx.user_id).1.ranch_id, id, :called_off)
}

// Ends the agreed trades of a rancher who has been disabled.
pub fn end_all(edit saved: Trades, now: Moment, ranch_id: Str) {
  claim every id: Text {
    saved.row(id) == if_disabled((old saved).row(id), now, ranch_id)
  }

  ids = saved.all_with_key(it => it.ranch, ranch_id).keys()
  for done, id in ids {
    invariant every other: Text {
      saved.row(other)
        == if ids[..done].has(other) {
          if_disabled((old saved).row(other), now, ranch_id)
        } else {
          (old saved).row(other)
        }
    }

    if saved.get(id) is some(trade) and trade.status is :agreed {
      saved.put(id, Trade { ..trade, status: :rancher_disabled(ranch_id), ended_at: now })
    }
  }
}

// What a row becomes when that rancher is disabled.
spec fn if_disabled(row: Trade?, now: Moment, ranch_id: Str) -> Trade? {
  trade = try row
  if trade.status is :agreed
      and (trade.proposer.ranch_id == ranch_id or trade.recipient.ranch_id == ranch_id) {
    Trade { ..trade, status: :rancher_disabled(ranch_id), ended_at: now }
  } else {
    trade
  }
}

fn check_agreed(db: State, trade: Trade, now: Moment) {
  if trade.is_live(now) {
    fail calls.invalid("This proposal hasn't been accepted yet.")
  }

  if trade.status is not :agreed { fail calls.invalid(trades.ending(db, trade)) }
}

fn check_ready(db: State, side: Side, now: Moment) {
  bull = db.bull(side.bull_id)
  if not bull.is_on(side.ranch_id) {
    fail calls.invalid("{bull.name} has already gone elsewhere.")
  }

  if papers.assess(db, side.bull_id, now) is not :in_order(_) {
    fail calls.invalid("{bull.name}'s papers aren't in order.")
  }
}

fn hand_over(edit db: State, edit tx: Tx, trade_id: Str, from: Side, to_ranch_id: Str) {
  moves.leave(edit db, tx, from.bull_id)
  moves.arrive(edit db, tx, from.bull_id, to_ranch_id)
  _ = db.bulls.update(from.bull_id, bull => { bull.last_trade_id = Text(trade_id) })
  summary: Text = "Traded from {db.ranch(from.ranch_id).name} to {db.ranch(to_ranch_id).name}."
  db.add_event(edit tx, from.bull_id, summary)
}
