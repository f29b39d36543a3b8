// A bull's leaving a ranch and arriving at one, with the records that have to follow him.
import calls
import server/backend { Tx }
import ./records { Request, RequestStatus, Service }
import ./setbacks
import ./state { Requests, State }

// His service there ends this year, and stays in that herd's history. That he stood there stays on
// record even if he isn't among its sires.
pub fn leave(edit db: State, tx: Tx, bull_id: Str) {
  var bull = db.bull(bull_id)
  if db.services.get((bull.keeper_id, bull_id)) is some(service) and service.last is none {
    last = max(service.first, records.year_of(tx.now))
    db.services.put((bull.keeper_id, bull_id), service.with_years(service.first, last))
  }

  db.departures.put((bull.keeper_id, bull_id), tx.now)
  bull.standing = :away
  bull.stay += 1
  db.bulls.put(bull_id, bull)
  setbacks.end_trades(edit db.trades, tx.now, bull_id, :bull_gone(bull_id))
}

// He counts as one of the herd's sires at once, so that his kin are kept from it even if the
// rancher never says that he has been used. If he has served there before, he keeps his first year.
pub fn arrive(edit db: State, tx: Tx, bull_id: Str, ranch_id: Str) {
  var bull = db.bull(bull_id)
  this_year = records.year_of(tx.now)

  // This takes a clock that has been set back since he was recorded.
  if this_year < bull.born {
    fail calls.invalid("{bull.name} wasn't born until {bull.born}.")
  }

  bull.keeper_id = ranch_id
  bull.standing = :on_ranch
  db.bulls.put(bull_id, bull)
  service = db.services.get((ranch_id, bull_id)) else Service { first: this_year, last: none }
  db.services.put((ranch_id, bull_id), service.with_years(service.first, none))
}

// He has come from outside the exchange. A request only waits while he's away, as `State.rules`
// says.
pub fn take_in(edit db: State, tx: Tx, bull_id: Str, ranch_id: Str) {
  if db.bull(bull_id).standing is not :away { panic("only a bull who is away is taken in") }
  arrive(edit db, tx, bull_id, ranch_id)
  end_requests(edit db.requests, bull_id, :bull_taken_in)
}

pub fn end_requests(edit requests: Requests, bull_id: Str, status: RequestStatus) {
  claim every id: Text {
    requests.row(id) == if_closed((old requests).row(id), bull_id, status)
  }

  ids = requests.all_with_key(it => it.waiting, bull_id).keys()
  for done, id in ids {
    invariant every other: Text {
      requests.row(other)
        == if ids[..done].has(other) {
          if_closed((old requests).row(other), bull_id, status)
        } else {
          (old requests).row(other)
        }
    }

    _ = requests.update(id, request => { request.status = status })
  }
}

// What a row becomes when that bull's waiting requests are ended.
spec fn if_closed(row: Request?, bull_id: Str, status: RequestStatus) -> Request? {
  request = try row
  if request.bull_id == bull_id and request.status is :waiting {
    Request { ..request, status }
  } else {
    request
  }
}
