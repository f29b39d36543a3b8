// A bull's leaving a ranch and arriving at one, with the records that have to follow him.
import calls
import server/backend { Tx }
import ./records { Request, RequestStatus, Service, Trade, TradeStatus }
import ./state { Requests, State, Trades }

// His service there ends this year, and stays in that herd's history. That he stood there stays on
// record even if he isn't among its sires.
pub fn leave(edit db: State, tx: Tx, bull_id: Str) {
  var bull = db.bull(bull_id)
  if db.services.get((bull.keeper_id, bull_id)) is some(service) and service.last is none {
    last = max(service.first, records.year_of(tx.now))
    db.services.put((bull.keeper_id, bull_id), service.with_years(service.first, last))
  }

  db.departures.put((bull.keeper_id, bull_id), tx.now)
  bull.standing = :away
  bull.stay += 1
  db.bulls.put(bull_id, bull)
  end_trades(edit db.trades, tx.now, bull_id, :bull_gone(bull_id))
}

// They stay ended even if he comes back, since the other rancher has been told so.
pub fn end_trades(edit trades: Trades, now: Moment, bull_id: Str, status: TradeStatus) {
  require status is :bull_gone(_) | :offer_ended(_) | :record_changed(_) | :failed_trich(_)
  claim every id: Text {
    trades.row(id) == if_ended((old trades).row(id), now, bull_id, status)
  }

  ids = trades.all_with_key(it => it.bull, bull_id).keys()
  for done, id in ids {
    invariant every other: Text {
      trades.row(other)
        == if ids[..done].has(other) {
          if_ended((old trades).row(other), now, bull_id, status)
        } else {
          (old trades).row(other)
        }
    }

    if trades.get(id) is some(trade) and is_ended_by(trade, status, now) {
      trades.put(id, Trade { ..trade, status, ended_at: now })
    }
  }
}

// A changed record or trich also ends a proposal that has expired, since a clock that's set back
// would revive it. An acceptance checks that both bulls are still on offer, but can't tell that one
// has changed.
fn is_ended_by(trade: Trade, status: TradeStatus, now: Moment) -> Bool {
  match status {
    :record_changed(_) | :failed_trich(_) => trade.status is :open | :agreed
    :bull_gone(_) => trade.is_live(now) or trade.status is :agreed
    else => trade.is_live(now)
  }
}

// What a row becomes when that bull's trades are ended.
spec fn if_ended(row: Trade?, now: Moment, bull_id: Str, status: TradeStatus) -> Trade? {
  trade = try row
  if trade.has_bull(bull_id) and is_ended_by(trade, status, now) {
    Trade { ..trade, status, ended_at: now }
  } else {
    trade
  }
}

// He counts as one of the herd's sires at once, so that his kin are kept from it even if the
// rancher never says that he has been used. If he has served there before, he keeps his first year.
pub fn arrive(edit db: State, tx: Tx, bull_id: Str, ranch_id: Str) {
  var bull = db.bull(bull_id)
  this_year = records.year_of(tx.now)

  // This takes a clock that has been set back since he was recorded.
  if this_year < bull.born {
    fail calls.invalid("{bull.name} wasn't born until {bull.born}.")
  }

  bull.keeper_id = ranch_id
  bull.standing = :on_ranch
  db.bulls.put(bull_id, bull)
  service = db.services.get((ranch_id, bull_id)) else Service { first: this_year, last: none }
  db.services.put((ranch_id, bull_id), service.with_years(service.first, none))
}

// He has come from outside the exchange. A request only waits while he's away, as `State.rules`
// says.
pub fn take_in(edit db: State, tx: Tx, bull_id: Str, ranch_id: Str) {
  if db.bull(bull_id).standing is not :away { panic("only a bull who is away is taken in") }
  arrive(edit db, tx, bull_id, ranch_id)
  end_requests(edit db.requests, bull_id, :bull_taken_in)
}

pub fn end_requests(edit requests: Requests, bull_id: Str, status: RequestStatus) {
  claim every id: Text {
    requests.row(id) == if_closed((old requests).row(id), bull_id, status)
  }

  ids = requests.all_with_key(it => it.waiting, bull_id).keys()
  for done, id in ids {
    invariant every other: Text {
      requests.row(other)
        == if ids[..done].has(other) {
          if_closed((old requests).row(other), bull_id, status)
        } else {
          (old requests).row(other)
        }
    }

    _ = requests.update(id, request => { request.status = status })
  }
}

// What a row becomes when that bull's waiting requests are ended.
spec fn if_closed(row: Request?, bull_id: Str, status: RequestStatus) -> Request? {
  request = try row
  if request.bull_id == bull_id and request.status is :waiting {
    Request { ..request, status }
  } else {
    request
  }
}
