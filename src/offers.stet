// Putting a bull on the exchange, and taking him off.
import calls
import server/backend { Tx }
import ./access
import ./records { Bull, Trade }
import ./setbacks
import ./state { State }

export mutation set_offered(edit db: State, edit tx: Tx, id: Text, is_offered: Bool) {
  bull = access.bull_to_change(db, access.writer(tx), id, :offer)
  if is_offered {
    if db.has_trich(id) {
      fail calls.invalid("{bull.name} has failed a trich test, so he can't be offered.")
    }

    if db.is_promised(id) {
      fail calls.invalid("{bull.name} is promised in an agreed trade, so he can't be offered.")
    }

    db.bulls.put(id, Bull { ..bull, standing: :offered })
  } else {
    withdraw(edit db, tx, id)
  }
}

pub fn withdraw_all(edit db: State, tx: Tx, ranch_id: Str) {
  for id in db.bulls_on(ranch_id) {
    invariant only_offers_have_ended(old db, db, tx.now)

    withdraw(edit db, tx, id)
  }
}

// Some bulls have come off the exchange, and just their live proposals have ended.
spec fn only_offers_have_ended(before: State, after: State, now: Moment) -> Bool {
  (every id: Text {
    after.bulls.row(id) == before.bulls.row(id)
      or (before.bulls.row(id) is some(was)
        and was.standing is :offered
        and after.bulls.row(id) == Bull { ..was, standing: :on_ranch })
  })
    and (every id: Text {
      if after.trades.row(id) == before.trades.row(id) {
        if after.trades.row(id) is some(trade) and trade.is_live(now) {
          not has_changed(before, after, trade.proposer.bull_id)
            and not has_changed(before, after, trade.recipient.bull_id)
        }
      } else {
        before.trades.row(id) is some(was)
          and was.is_live(now)
          and after.trades.row(id) is some(trade)
          and trade.status is :offer_ended(bull_id)
          and trade == Trade { ..was, status: trade.status, ended_at: trade.ended_at }
          and was.has_bull(bull_id)
          and has_changed(before, after, bull_id)
      }
    })
}

spec fn has_changed(before: State, after: State, bull_id: Str) -> Bool {
  after.bulls.row(bull_id) != before.bulls.row(bull_id)
}

pub fn withdraw(edit db: State, tx: Tx, id: Str) {
  bull = db.bull(id)
  if bull.standing is not :offered { return }
  db.bulls.put(id, Bull { ..bull, standing: :on_ranch })
  setbacks.end_trades(edit db.trades, tx.now, id, :offer_ended(id))
}
