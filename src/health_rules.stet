// What's behind the rules about health tests in state.stet.
import time
import ./records { HealthTest }
import ./rules
import ./state { State }
import ./trade_rules

pub fn tests_are_kept(before: State, after: State, user_id: Str) -> Bool {
  after.tests.all_changes(before.tests, ((bull_id, _), old_test, new_test) => {
    test = new_test else return false
    if old_test is some(was) { return test == HealthTest { ..was, strike: test.strike } }
    test.author_id == user_id and rules.is_on(before, bull_id, user_id)
  })
}

pub fn secretaries_strike_out(
  before: State,
  after: State,
  user_id: Str,
  is_secretary: Bool,
) -> Bool {
  after.tests.all_changes(before.tests, ((bull_id, _), old_test, new_test) => {
    if old_test?.strike is not none { return false }
    strike = new_test?.strike else return true
    is_secretary
      and strike.secretary_id == user_id
      and before.bulls.get(bull_id)?.keeper_id != user_id
  })
}

// This only looks at tests that have changed, since older data may have such a strike.
pub fn nobody_strikes_their_own(before: State, after: State, user_id: Str) -> Bool {
  after.tests.all_changes(before.tests, (_, _, test) => {
    test?.strike is none or test?.author_id != user_id
  })
}

// This only looks at new tests, so that an old one never blocks a correction.
pub fn tests_are_dated(before: State, after: State, now: Moment) -> Bool {
  after.tests.all_changes(before.tests, ((bull_id, _), old_test, new_test) => {
    (none, some(test)) = (old_test, new_test) else return true
    test.date <= time.date(now)
      and after.bulls.get(bull_id) is some(bull)
      and bull.born <= test.date.year
  })
}

pub fn stays_are_counted(before: State, after: State) -> Bool {
  after.bulls.all_changes(before.bulls, (id, old_bull, new_bull) => {
    (some(was), some(bull)) = (old_bull, new_bull) else return true
    if rules.has_left(before, after, id, was.keeper_id) {
      bull.stay > was.stay
    } else {
      bull.stay == was.stay
    }
  })
    and after.tests.all_changes(before.tests, ((bull_id, _), old_test, new_test) => {
      old_test is not none or new_test?.stay == before.bulls.get(bull_id)?.stay
    })
}

// Only a bull who is on offer gets a new proposal, as trade_rules.stet says.
pub fn trich_stops_trading(before: State, after: State) -> Bool {
  after.tests.all_changes(before.tests, ((bull_id, _), _, new_test) => {
    test = new_test else return true
    if test.kind is not :trich or test.outcome is :passed or test.strike is not none { return true }
    after.bulls.get(bull_id)?.standing != :offered
      and trade_rules.has_only_ended_trades(after, bull_id)
  })
    and after.bulls.all_changes(before.bulls, (id, old_bull, new_bull) => {
      old_bull?.standing == :offered or new_bull?.standing != :offered or not after.has_trich(id)
    })
}

// ## What the rules add up to

// An open proposal counts even if it has expired.
pub spec fn is_trich_kept_out(db: State) -> Bool {
  (every id: Text {
    if db.bulls.row(id)?.standing == :offered { not db.has_trich_failure(id) }
  })
    and (every id: Text {
      if db.trades.row(id) is some(it) and it.status is :open | :agreed {
        not db.has_trich_failure(it.proposer.bull_id)
          and not db.has_trich_failure(it.recipient.bull_id)
      }
    })
}

// That's true of a new server, and of an earlier release's data.
pub proof fn trich_starts_out(db: State) {
  require every key: (Text, Text) { db.tests.row(key) is none }
  claim is_trich_kept_out(db)
}
