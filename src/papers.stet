// Whether a bull's health papers are in order. Days are UTC.
import time { Date }
import ./records { HealthTest, Outcome, TestKind }
import ./state { State }

pub type Papers = in_order(until: Date) | wanting(List<Fault>)

// Each date is that of the test at fault.
pub type Fault =
  | no_pass(TestKind)
  | before_move(TestKind)
  | too_old(TestKind, Date)
  | failed(TestKind, Date)

table days_good(kind: TestKind) -> Int {
  :trich     => 60
  :soundness => 180
}

pub fn assess(db: State, bull_id: Str, now: Moment) -> Papers {
  tests = db.tests.all().under(bull_id).values()
  (stay, today) = (db.bull(bull_id).stay, time.date(now))
  faults = faults_of(tests, :trich, stay, today) + faults_of(tests, :soundness, stay, today)
  if not faults.is_empty() { return :wanting(faults) }

  (trich, soundness) = (good_until(tests, :trich, stay), good_until(tests, :soundness, stay))
  :in_order(if trich.is_before(soundness) { trich } else { soundness })
}

fn faults_of(tests: [HealthTest], kind: TestKind, stay: Int, today: Date) -> List<Fault> {
  var faults = List<Fault>()
  passed_here = latest(tests, kind, :passed, stay)
  passed = passed_here else latest(tests, kind, :passed, none)
  if passed is some(date) {
    if passed_here is none { faults.push(:before_move(kind)) }
    if Int(today.day_number()) - date.day_number() > days_good(kind) {
      faults.push(:too_old(kind, date))
    }
  } else {
    faults.push(:no_pass(kind))
  }

  if latest(tests, kind, :failed, none) is some(date) {
    // Trich is for life.
    has_recovered = kind is :soundness and passed is some(pass) and date.is_before(pass)
    if not has_recovered { faults.push(:failed(kind, date)) }
  }

  faults
}

fn good_until(tests: [HealthTest], kind: TestKind, stay: Int) -> Date {
  passed = latest(tests, kind, :passed, stay) else panic("that would have been a fault")
  passed.plus_days(days_good(kind)) else panic("the calendar has run out")
}

// The latest date of such a test that stands. If `stay` is none, any will do.
fn latest(tests: [HealthTest], kind: TestKind, outcome: Outcome, stay: Int?) -> Date? {
  found = tests.filter(
    it => it.strike is none
      and it.kind == kind
      and it.outcome == outcome
      and it.stay == (stay else it.stay)
  )
  found.max_by(it => it.date.day_number())?.date
}
