// Whether a bull's health papers are in order. Days are UTC.
import time { Date }
import ./records { HealthTest, Outcome, TestKind }
import ./state { State }

pub type Papers = in_order(until: Date) | wanting(List<Fault>)

// Each date is that of the test at fault.
pub type Fault =
  | no_pass(TestKind)
  | before_move(TestKind)
  | too_old(TestKind, Date)
  | failed(TestKind, Date)

table days_good(kind: TestKind) -> Int {
  :trich     => 60
  :soundness => 180
}

pub fn assess(db: State, bull_id: Str, now: Moment) -> Papers {
  spec first_day = time.date(now).day_number()
  claim (result is :in_order(_)) == are_in_order(db, bull_id, first_day)

  tests = db.tests_of(bull_id)
  (stay, today) = (db.bull(bull_id).stay, time.date(now))
  faults = faults_of(tests, :trich, stay, today) + faults_of(tests, :soundness, stay, today)
  if not faults.is_empty() { return :wanting(faults) }

  (trich, soundness) = (good_until(tests, :trich, stay), good_until(tests, :soundness, stay))
  :in_order(if trich.is_before(soundness) { trich } else { soundness })
}

fn faults_of(tests: [HealthTest], kind: TestKind, stay: Int, today: Date) -> List<Fault> {
  var faults = List<Fault>()
  passed_here = latest(tests, kind, :passed, stay)
  passed = passed_here else latest(tests, kind, :passed, none)
  if passed is some(date) {
    if passed_here is none { faults.push(:before_move(kind)) }
    if Int(today.day_number()) - date.day_number() > days_good(kind) {
      faults.push(:too_old(kind, date))
    }
  } else {
    faults.push(:no_pass(kind))
  }

  if latest(tests, kind, :failed, none) is some(date) {
    // Trich is for life.
    has_recovered = kind is :soundness and passed is some(pass) and date.is_before(pass)
    if not has_recovered { faults.push(:failed(kind, date)) }
  }

  faults
}

fn good_until(tests: [HealthTest], kind: TestKind, stay: Int) -> Date {
  passed = latest(tests, kind, :passed, stay) else panic("that would have been a fault")
  passed.plus_days(days_good(kind)) else panic("the calendar has run out")
}

// The latest date of such a test that stands. If `stay` is none, any will do.
fn latest(tests: [HealthTest], kind: TestKind, outcome: Outcome, stay: Int?) -> Date? {
  claim every it in tests {
    if is_such(it, kind, outcome, stay) {
      result is some(date) and it.date.day_number() <= date.day_number()
    }
  }

  claim if result is some(date) {
    any it in tests { is_such(it, kind, outcome, stay) and it.date == date }
  }

  tests.filter(it => is_such(it, kind, outcome, stay)).max_by(it => it.date.day_number())?.date
}

fn is_such(test: HealthTest, kind: TestKind, outcome: Outcome, stay: Int?) -> Bool {
  test.strike is none
    and test.kind == kind
    and test.outcome == outcome
    and test.stay == (stay else test.stay)
}

// ## The rule, as NOTES.md words it
// This reads the saved rows, and shares nothing with the code above.

pub spec fn are_in_order(db: State, bull_id: Str, day: Int) -> Bool {
  (any id: Text {
    db.tests.row((bull_id, id)) is some(pass)
      and pass.kind is :trich
      and is_good_pass(db, bull_id, pass, day - 60)
  })
    and (any id: Text {
      db.tests.row((bull_id, id)) is some(pass)
        and pass.kind is :soundness
        and is_good_pass(db, bull_id, pass, day - 180)
        and not has_failed_soundness_from(db, bull_id, pass.date)
    })
    and not db.has_trich_failure(bull_id)
}

spec fn is_good_pass(db: State, bull_id: Str, test: HealthTest, earliest_day: Int) -> Bool {
  test.outcome is :passed
    and test.strike is none
    and test.date.day_number() >= earliest_day
    and db.bulls.row(bull_id)?.stay == test.stay
}

spec fn has_failed_soundness_from(db: State, bull_id: Str, date: Date) -> Bool {
  any id: Text {
    db.tests.row((bull_id, id)) is some(it)
      and it.kind is :soundness
      and it.outcome is :failed
      and it.strike is none
      and it.date.day_number() >= date.day_number()
  }
}
