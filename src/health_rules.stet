// The rules about health tests.
import time
import server/saved_state { Tx }
import ./herd_rules
import ./records { HealthTest }
import ./state { State }
import ./trade_rules

pub fn keep(before: State, after: State, edit tx: Tx, is_secretary: Bool) {
  tests_are_fixed = tx.keeps_rule(
    "only the ranch where a bull stands records a test, and it's never edited or deleted",
    tests_are_kept(before, after, tx.user_id),
  )
  proved require tests_are_fixed

  only_secretaries_strike = tx.keeps_rule(
    "only a secretary who isn't his keeper strikes out a test, and that's never undone",
    secretaries_strike_out(before, after, tx.user_id, is_secretary),
  )
  proved require only_secretaries_strike

  own_tests_stand = tx.keeps_rule(
    "nobody strikes out a test that they recorded",
    nobody_strikes_their_own(before, after, tx.user_id),
  )
  proved require own_tests_stand

  dates_are_possible = tx.keeps_rule(
    "no test is dated in the future, or before the bull's year of birth",
    tests_are_dated(before, after, tx.now),
  )
  proved require dates_are_possible

  tests_follow_stays = tx.keeps_rule(
    "a test belongs to the stay that it was recorded in, which ends just as the bull leaves",
    stays_are_counted(before, after),
  )
  proved require tests_follow_stays

  trich_ends_trading = tx.keeps_rule(
    "a failed trich test ends a bull's offer and his trades, and he isn't offered while it stands",
    trich_stops_trading(before, after),
  )
  proved require trich_ends_trading
}

fn tests_are_kept(before: State, after: State, user_id: Str) -> Bool {
  after.tests.all_changes(before.tests, ((bull_id, _), old_test, new_test) => {
    test = new_test else return false
    if old_test is some(was) { return test == HealthTest { ..was, strike: test.strike } }
    test.author_id == user_id and herd_rules.is_on(before, bull_id, user_id)
  })
}

fn secretaries_strike_out(before: State, after: State, user_id: Str, is_secretary: Bool) -> Bool {
  after.tests.all_changes(before.tests, ((bull_id, _), old_test, new_test) => {
    if old_test?.strike is not none { return false }
    strike = new_test?.strike else return true
    is_secretary
      and strike.secretary_id == user_id
      and before.bulls.get(bull_id)?.keeper_id != user_id
  })
}

// This only looks at tests that have changed, since older data may have such a strike.
fn nobody_strikes_their_own(before: State, after: State, user_id: Str) -> Bool {
  after.tests.all_changes(before.tests, (_, _, test) => {
    test?.strike is none or test?.author_id != user_id
  })
}

// This only looks at new tests, so that an old one never blocks a correction.
fn tests_are_dated(before: State, after: State, now: Moment) -> Bool {
  after.tests.all_changes(before.tests, ((bull_id, _), old_test, new_test) => {
    (none, some(test)) = (old_test, new_test) else return true
    test.date <= time.date(now)
      and after.bulls.get(bull_id) is some(bull)
      and bull.born <= test.date.year
  })
}

fn stays_are_counted(before: State, after: State) -> Bool {
  after.bulls.all_changes(before.bulls, (id, old_bull, new_bull) => {
    (some(was), some(bull)) = (old_bull, new_bull) else return true
    if herd_rules.has_left(before, after, id, was.keeper_id) {
      bull.stay > was.stay
    } else {
      bull.stay == was.stay
    }
  })
    and after.tests.all_changes(before.tests, ((bull_id, _), old_test, new_test) => {
      old_test is not none or new_test?.stay == before.bulls.get(bull_id)?.stay
    })
}

// Only a bull who is on offer gets a new proposal, as trade_rules.stet says.
fn trich_stops_trading(before: State, after: State) -> Bool {
  after.tests.all_changes(before.tests, ((bull_id, _), _, new_test) => {
    test = new_test else return true
    if test.kind is not :trich or test.outcome is :passed or test.strike is not none { return true }
    after.bulls.get(bull_id)?.standing != :offered
      and trade_rules.has_only_ended_trades(after, bull_id)
  })
    and after.bulls.all_changes(before.bulls, (id, old_bull, new_bull) => {
      old_bull?.standing == :offered or new_bull?.standing != :offered or not after.has_trich(id)
    })
}

// ## What the rules add up to

// An open proposal counts even if it has expired.
pub spec fn is_trich_kept_out(db: State) -> Bool {
  (every id: Text {
    if db.bulls.row(id)?.standing == :offered { not db.has_trich_failure(id) }
  })
    and (every id: Text {
      if db.trades.row(id) is some(it) and it.status is :open | :agreed {
        not db.has_trich_failure(it.proposer.bull_id)
          and not db.has_trich_failure(it.recipient.bull_id)
      }
    })
}

// That's true of a new server, and of an earlier release's data.
pub proof fn trich_starts_out(db: State) {
  require every key: (Text, Text) { db.tests.row(key) is none }
  claim is_trich_kept_out(db)
}
