// The bulls that a rancher knows to be on their way to a herd. An agreed trade is private to its
// two ranches, so these come only from the rancher's own trades.
import ./access
import ./kinship
import ./state { State }

data Arrival { bull_id: Text, ranch_id: Text }

// A query gathers these once, however many bulls it then assesses.
pub type Arrivals { pub readonly reader_id: Text, all: List<Arrival> }

pub fn known_to(db: State, reader_id: Str) -> Arrivals {
  claim result.reader_id == reader_id and result.are_current(db)

  agreed = access.trades_of(db, reader_id).filter(((_, trade)) => trade.status is :agreed)
  to_proposers = agreed.map(((_, trade)) => Arrival {
    bull_id: trade.recipient.bull_id,
    ranch_id: trade.proposer.ranch_id,
  })

  to_recipients = agreed.map(((_, trade)) => Arrival {
    bull_id: trade.proposer.bull_id,
    ranch_id: trade.recipient.ranch_id,
  })

  Arrivals { reader_id, all: to_proposers + to_recipients }
}

// The id of each bull who is promised to that ranch's herd.
pub fn Arrivals.at(self, ranch_id: Str) -> List<Text> {
  @all.filter(it => it.ranch_id == ranch_id).map(it => copy it.bull_id)
}

pub spec fn Arrivals.are_current(self, db: State) -> Bool {
  every bull_id: Text {
    every ranch_id: Text {
      @all.has(Arrival { bull_id, ranch_id })
        == kinship.knows_of_promise(db, @reader_id, bull_id, ranch_id)
    }
  }
}
