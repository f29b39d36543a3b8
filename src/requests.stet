// Asking to take in a bull whose keeper is someone else. His keeper or a secretary answers.
import calls
import server/backend { Tx, User }
import ./access
import ./account
import ./cards { BullCard, RanchLink }
import ./moves
import ./records { Request, RequestStatus }
import ./state { State }

pub data RequestToAnswer { key id: Text, bull: BullCard, ranch: RanchLink, asker: Text, at: Moment }

pub data OwnRequest {
  key id: Text,
  bull_id: Text?,  // It's none once he has been deleted.
  bull_name: Text,
  at: Moment,
  ending: Text?,  // It's none while the request is waiting.
}

// Those to answer are oldest first, and the reader's own are newest first.
pub data RequestLists { to_answer: List<RequestToAnswer>, own: List<OwnRequest> }

export query list(user: User, db: State) -> RequestLists {
  RequestLists {
    to_answer: access.requests_to_answer(db, access.reader(user))
      .map(((id, it)) => RequestToAnswer {
        id,
        bull: cards.bull_card(db, it.bull_id),
        ranch: cards.ranch_link(db, it.ranch_id),
        asker: account.name_of(db, it.ranch_id),
        at: it.at,
      }),
    own: access.own_requests(db, user.id).map(((id, it)) => OwnRequest {
      id,
      bull_id: if db.bulls.has(it.bull_id) { it.bull_id } else { none },
      bull_name: db.bulls.get(it.bull_id)?.name else it.bull_name,
      at: it.at,
      ending: ending(db, it.status),
    }),
  }
}

// How many requests are waiting for the reader's answer.
export query waiting(user: User, db: State) -> Int {
  access.requests_to_answer(db, access.reader(user)).size
}

export mutation approve(edit db: State, edit tx: Tx, id: Text) {
  request = access.request_to_answer(db, access.writer(tx), id)
  end(edit db, id, request, :approved(tx.user_id))
  moves.take_in(edit db, tx, request.bull_id, request.ranch_id)
  (ranch, approver) = (db.ranch(request.ranch_id), account.name_of(db, tx.user_id))
  db.add_event(edit tx, request.bull_id, "Came to {ranch.name}, with the approval of {approver}.")
}

export mutation refuse(edit db: State, edit tx: Tx, id: Text) {
  request = access.request_to_answer(db, access.writer(tx), id)
  end(edit db, id, request, :refused(tx.user_id))
}

export mutation withdraw(edit db: State, edit tx: Tx, id: Text) {
  request = access.request_to_withdraw(db, tx.user_id, id)
  end(edit db, id, request, :withdrawn)
}

fn end(edit db: State, id: Str, request: Request, status: RequestStatus) {
  if ending(db, request.status) is some(earlier) { fail calls.invalid(earlier) }
  db.requests.put(id, Request { ..request, status })
}

fn ending(db: State, status: RequestStatus) -> Text? {
  match status {
    :waiting => none
    :approved(id) => "This request was approved by {account.name_of(db, id)}."
    :refused(id) => "This request was refused by {account.name_of(db, id)}."
    :withdrawn => "This request was withdrawn."
    :bull_taken_in => "This request ended, because he came to another ranch."
    :bull_deleted => "This request ended, because his record was deleted."
  }
}
