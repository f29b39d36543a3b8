// Members' doubts about a pedigree. rulings.stet has what the secretary does about them.
import calls
import server/backend { Tx, User }
import ./access
import ./access { Member }
import ./account
import ./cards { BullCard }
import ./records { Dispute, Reason }
import ./setbacks
import ./state { State }

pub data ShownDispute {
  key id: Text,
  bull: BullCard,
  author: Text,
  at: Moment,
  complaint: Text,
  ruling: ShownRuling?,  // It's none while the dispute is open.
  may_withdraw: Bool,
  may_rule: Bool,
}

pub data ShownRuling { secretary: Text, at: Moment, is_corrected: Bool, reason: Text }

// The open ones are oldest first, and the settled ones are the latest few.
pub data Docket { open: List<ShownDispute>, settled: List<ShownDispute> }

const most_settled = 20

export query docket(user: User, db: State) -> Docket {
  open = db.disputes.all_by(it => it.open).keys().sorted()
  settled = db.disputes.all_by(it => it.ruled).reversed().limit(most_settled).keys()
  Docket {
    open: open.map(id => shown(db, access.reader(user), id)),
    settled: settled.map(id => shown(db, access.reader(user), id)),
  }
}

// The newest comes first.
export query about(user: User, db: State, bull_id: Text) -> List<ShownDispute> {
  ids = db.disputes.all_with_key(it => it.bull, bull_id).reversed().keys()
  ids.map(id => shown(db, access.reader(user), id))
}

// How many disputes are waiting for the reader to rule on them.
export query waiting(user: User, db: State) -> Int {
  if access.reader(user).is_secretary { db.disputes.all_by(it => it.open).count() } else { 0 }
}

export mutation raise(edit db: State, edit tx: Tx, bull_id: Text, complaint: Reason) {
  bull = access.bull(db, bull_id)
  if db.disputes
      .all_with_key(it => it.open, bull_id)
      .values()
      .any(it => it.author_id == tx.user_id) {
    fail calls.invalid("Your dispute about {bull.name} is already with the secretary.")
  }

  db.disputes.insert(tx.new_id(), Dispute { bull_id, author_id: tx.user_id, at: tx.now, complaint })
  setbacks.cancel_confirmations(edit db.trades, db.services, bull_id, bull.name)
}

export mutation withdraw(edit db: State, edit tx: Tx, id: Text) {
  _ = access.dispute_to_withdraw(db, access.writer(tx), id)
  db.disputes.remove(id)
}

fn shown(db: State, reader: Member, id: Str) -> ShownDispute {
  dispute = db.disputes.get(id) else panic("an index has just listed it")
  ShownDispute {
    id,
    bull: cards.bull_card(db, dispute.bull_id),
    author: account.name_of(db, dispute.author_id),
    at: dispute.at,
    complaint: dispute.complaint,
    ruling: dispute.ruling.map(ruling => ShownRuling {
      secretary: account.name_of(db, ruling.secretary_id),
      at: ruling.at,
      is_corrected: ruling.is_corrected,
      reason: ruling.reason,
    }),
    may_withdraw: access.may_withdraw(reader, dispute),
    may_rule: reader.is_secretary and dispute.ruling is none,
  }
}
