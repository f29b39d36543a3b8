// The bulls that a rancher knows to be on their way to a herd. An agreed trade is private to its
// two ranches, so these come only from the rancher's own trades.
import ./access
import ./kinship
import ./records { Side, Trade }
import ./state { State }

data Arrival { bull_id: Text, ranch_id: Text }

// A query gathers these once, however many bulls it then assesses.
pub type Arrivals { pub readonly reader_id: Text, all: List<Arrival> }

pub fn known_to(db: State, reader_id: Str) -> Arrivals {
  claim result.reader_id == reader_id and result.are_current(db)

  own = access.trades_of(db, reader_id)
  prove every row in own { db.trades.entries().has(row) }
  prove every (id, trade) in own {
    db.trades.row(id) == trade
      and (trade.proposer.ranch_id == reader_id or trade.recipient.ranch_id == reader_id)
  }

  prove every id: Text {
    if db.trades.row(id) is some(trade)
        and (trade.proposer.ranch_id == reader_id or trade.recipient.ranch_id == reader_id) {
      own.has((id, trade))
    }
  }

  Arrivals { reader_id, all: agreed_in(own) }
}

// It's given the trades, so that privacy.stet's proof needn't look inside.
fn agreed_in(own: [(Text, Trade)]) -> List<Arrival> {
  claim every it in result {
    any (_, trade) in own { kinship.promises(trade, it.bull_id, it.ranch_id) }
  }

  claim every (_, trade) in own {
    if trade.status is :agreed {
      result.has(arrival(trade.proposer, trade.recipient))
        and result.has(arrival(trade.recipient, trade.proposer))
    }
  }

  agreed = own.filter(((_, trade)) => trade.status is :agreed)
  agreed.map(((_, trade)) => arrival(trade.proposer, trade.recipient))
    + agreed.map(((_, trade)) => arrival(trade.recipient, trade.proposer))
}

fn arrival(from: Side, to: Side) -> Arrival {
  Arrival { bull_id: from.bull_id, ranch_id: to.ranch_id }
}

// The id of each bull who is promised to that ranch's herd.
pub fn Arrivals.at(self, ranch_id: Str) -> List<Text> {
  claim every bull_id: Text {
    result.has(bull_id) == @all.has(Arrival { bull_id, ranch_id })
  }

  @all.filter(it => it.ranch_id == ranch_id).map(it => copy it.bull_id)
}

pub spec fn Arrivals.are_current(self, db: State) -> Bool {
  every bull_id: Text {
    every ranch_id: Text {
      @all.has(Arrival { bull_id, ranch_id })
        == kinship.knows_of_promise(db, @reader_id, bull_id, ranch_id)
    }
  }
}
