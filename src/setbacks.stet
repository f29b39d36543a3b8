// What becomes of trades when something happens to a bull or a rancher. notices.stet sends the
// mail.
import ./records { BullName, Trade, TradeStatus }
import ./sires { Services }
import ./state { Trades }

// ## A bull leaves, comes off the exchange, changes or fails a trich test

// They stay ended even if he comes back, since the other rancher has been told so.
pub fn end_trades(edit trades: Trades, now: Moment, bull_id: Str, status: TradeStatus) {
  require status is :bull_gone(_) | :offer_ended(_) | :record_changed(_) | :failed_trich(_)
  claim every id: Text {
    trades.row(id) == if_ended((old trades).row(id), now, bull_id, status)
  }

  ids = trades.all_with_key(it => it.bull, bull_id).keys()
  change_each(edit trades, ids, trade => {
    if is_ended_by(trade, status, now) { Trade { ..trade, status, ended_at: now } } else { none }
  })
}

// A changed record or trich also ends a proposal that has expired, since a clock that's set back
// would revive it. An acceptance checks that both bulls are still on offer, but can't tell that one
// has changed.
fn is_ended_by(trade: Trade, status: TradeStatus, now: Moment) -> Bool {
  match status {
    :record_changed(_) | :failed_trich(_) => trade.status is :open | :agreed
    :bull_gone(_) => trade.is_live(now) or trade.status is :agreed
    else => trade.is_live(now)
  }
}

// What a row becomes when that bull's trades are ended.
spec fn if_ended(row: Trade?, now: Moment, bull_id: Str, status: TradeStatus) -> Trade? {
  trade = try row
  if trade.has_bull(bull_id) and is_ended_by(trade, status, now) {
    Trade { ..trade, status, ended_at: now }
  } else {
    trade
  }
}

// ## A rancher is disabled

// Their proposals end as their bulls come off the exchange.
pub fn end_agreed_trades(edit trades: Trades, now: Moment, ranch_id: Str) {
  claim every id: Text {
    trades.row(id) == if_disabled((old trades).row(id), now, ranch_id)
  }

  ids = trades.all_with_key(it => it.ranch, ranch_id).keys()
  change_each(edit trades, ids, trade => {
    if trade.status is not :agreed { return none }
    Trade { ..trade, status: :rancher_disabled(ranch_id), ended_at: now }
  })
}

// What a row becomes when that rancher is disabled.
spec fn if_disabled(row: Trade?, now: Moment, ranch_id: Str) -> Trade? {
  trade = try row
  if trade.status is :agreed
      and (trade.proposer.ranch_id == ranch_id or trade.recipient.ranch_id == ranch_id) {
    Trade { ..trade, status: :rancher_disabled(ranch_id), ended_at: now }
  } else {
    trade
  }
}

// ## A bull's pedigree is disputed

// Whoever had confirmed hasn't seen that.
pub fn cancel_confirmations(edit trades: Trades, services: Services, bull_id: Str, name: BullName) {
  claim every id: Text {
    trades.row(id) == if_disputed((old trades).row(id), services, bull_id, name)
  }

  ids = trades.all_by(it => it.agreed).keys()
  change_each(edit trades, ids, trade => {
    if is_put_in_doubt(trade, services, bull_id) { unconfirmed(trade, name) } else { none }
  })
}

fn is_put_in_doubt(trade: Trade, services: Services, bull_id: Str) -> Bool {
  trade.status is :agreed
    and (trade.has_bull(bull_id)
      or services.has((trade.proposer.ranch_id, bull_id))
      or services.has((trade.recipient.ranch_id, bull_id)))
}

fn unconfirmed(trade: Trade, name: BullName) -> Trade {
  canceled_for(canceled_for(trade, trade.proposer.ranch_id, name), trade.recipient.ranch_id, name)
}

fn canceled_for(take trade: Trade, ranch_id: Str, name: BullName) -> Trade {
  if trade.is_confirmed_by(ranch_id) { trade.set_confirmation(ranch_id, :canceled(name)) }
  trade
}

// What a row becomes when that bull's pedigree is disputed.
spec fn if_disputed(row: Trade?, services: Services, bull_id: Str, name: BullName) -> Trade? {
  trade = try row
  if is_put_in_doubt(trade, services, bull_id) { unconfirmed(trade, name) } else { trade }
}

// ## The loop that they share

// `change` returns none to leave a trade alone.
inline fn change_each(edit trades: Trades, ids: [Text], change: fn(Trade) -> Trade?) {
  for done, id in ids {
    invariant every other: Text {
      trades.row(other)
        == if ids[..done].has(other) and (old trades).row(other) is some(was) {
          some(change(was) else was)
        } else {
          (old trades).row(other)
        }
    }

    if trades.get(id) is some(trade) and change(trade) is some(changed) { trades.put(id, changed) }
  }
}
