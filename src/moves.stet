// A bull's leaving a ranch and arriving at one, with the records that have to follow him.
import server/backend { Tx }
import ./records { Service, Trade, TradeStatus }
import ./state { State, Trades }

// His service there ends this year, and stays in that herd's history.
pub fn leave(edit db: State, tx: Tx, bull_id: Str) {
  var bull = db.bull(bull_id)
  if db.services.get((bull.keeper_id, bull_id)) is some(service) and service.last is none {
    last = max(service.first, records.year_of(tx.now))
    db.services.put((bull.keeper_id, bull_id), Service { ..service, last })
  }

  bull.standing = :away
  db.bulls.put(bull_id, bull)
  end_proposals(edit db.trades, tx.now, bull_id, :bull_gone(bull_id))
}

// They stay ended even if he comes back, since the other rancher has been told so.
pub fn end_proposals(edit trades: Trades, now: Moment, bull_id: Str, status: TradeStatus) {
  require status is :bull_gone(_) | :offer_ended(_)
  claim only_fell_through(old trades, trades)

  for id in trades.all_with_key(it => it.bull, bull_id).keys() {
    invariant only_fell_through(old trades, trades)

    if trades.get(id) is some(trade) and trade.is_live(now) {
      trades.put(id, Trade { ..trade, status, ended_at: now })
    }
  }
}

// Each trade is as it was, or else it was open and has fallen through.
pub spec fn only_fell_through(before: Trades, after: Trades) -> Bool {
  every id: Text {
    after.row(id) == before.row(id)
      or (before.row(id) is some(was)
        and after.row(id) is some(trade)
        and was.status is :open
        and trade.status is :bull_gone(_) | :offer_ended(_)
        and trade == Trade { ..was, status: trade.status, ended_at: trade.ended_at })
  }
}

// He counts as one of the herd's sires at once, so that his kin are kept from it even if the
// rancher never says that he has been used. If he has served there before, he keeps his first year.
pub fn arrive(edit db: State, tx: Tx, bull_id: Str, ranch_id: Str) {
  var bull = db.bull(bull_id)
  bull.keeper_id = ranch_id
  bull.standing = :on_ranch
  db.bulls.put(bull_id, bull)
  first = db.services.get((ranch_id, bull_id))?.first else records.year_of(tx.now)
  db.services.put((ranch_id, bull_id), Service { first, last: none })
}
