// A bull's leaving a ranch and arriving at one, with the records that have to follow him.
import server/backend { Tx }
import ./records { Service, Trade, TradeStatus }
import ./state { State }

// His service there ends this year, and stays in that herd's history.
pub fn leave(edit db: State, tx: Tx, bull_id: Str) {
  var bull = db.bull(bull_id)
  if db.services.get((bull.keeper_id, bull_id)) is some(service) and service.last is none {
    last = max(service.first, records.year_of(tx.now))
    db.services.put((bull.keeper_id, bull_id), Service { ..service, last })
  }

  bull.standing = :away
  db.bulls.put(bull_id, bull)
  end_proposals(edit db, tx, bull_id, :bull_gone(bull_id))
}

// They stay ended even if he comes back, since the other rancher has been told so.
pub fn end_proposals(edit db: State, tx: Tx, bull_id: Str, status: TradeStatus) {
  for id in db.trades.all_with_key(it => it.bull, bull_id).keys() {
    if db.trades.get(id) is some(trade) and trade.is_live(tx.now) {
      db.trades.put(id, Trade { ..trade, status, ended_at: tx.now })
    }
  }
}

// He counts as one of the herd's sires at once, so that his kin are kept from it even if the
// rancher never says that he has been used.
pub fn arrive(edit db: State, tx: Tx, bull_id: Str, ranch_id: Str) {
  var bull = db.bull(bull_id)
  bull.keeper_id = ranch_id
  bull.standing = :on_ranch
  db.bulls.put(bull_id, bull)
  if not db.services.has((ranch_id, bull_id)) {
    db.services.insert((ranch_id, bull_id), Service { first: records.year_of(tx.now), last: none })
  }
}
