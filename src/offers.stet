// Putting a bull on the exchange, and taking him off.
import server/backend { Tx }
import ./access
import ./moves
import ./records { Bull }
import ./state { State }

export mutation set_offered(edit db: State, edit tx: Tx, id: Text, is_offered: Bool) {
  bull = access.bull_to_change(db, access.writer(tx), id, :offer)
  if is_offered {
    db.bulls.put(id, Bull { ..bull, standing: :offered })
  } else {
    withdraw(edit db, tx, id)
  }
}

pub fn withdraw_all(edit db: State, tx: Tx, ranch_id: Str) {
  for id in db.bulls_on(ranch_id) {
    invariant moves.only_fell_through(old db.trades, db.trades)

    withdraw(edit db, tx, id)
  }
}

fn withdraw(edit db: State, tx: Tx, id: Str) {
  bull = db.bull(id)
  if bull.standing is not :offered { return }
  db.bulls.put(id, Bull { ..bull, standing: :on_ranch })
  moves.end_proposals(edit db.trades, tx.now, id, :offer_ended(id))
}
