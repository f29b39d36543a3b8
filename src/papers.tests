import ./helpers { day }
import ./records { Bull, Strike }

// The ages are on both sides of each limit.
table Age  | days: Int {
  fresh    | 0
  recent   | 5
  at_60    | 60
  past_60  | 61
  older    | 150
  at_180   | 180
  past_180 | 181
}

data Entry {
  kind: TestKind,
  outcome: Outcome,
  age: Age,
  is_from_before: Bool = false,
  is_struck: Bool = false,
}

fn papers_from(entries: [Entry], on: Int = 0) -> Papers {
  var db = State {}
  db.bulls.insert("cash", Bull {
    name: "Cash",
    breed: "Angus",
    number: "1",
    born: 2022,
    father_id: none,
    keeper_id: "bo",
    standing: :on_ranch,
    stay: 1,
  })

  for i, entry in entries {
    db.tests.insert(("cash", "{i}"), HealthTest {
      kind: entry.kind,
      date: day(-entry.age.days),
      outcome: entry.outcome,
      vet: "Dr. Lee",
      author_id: "bo",
      stay: if entry.is_from_before { 0 } else { 1 },
      strike: if entry.is_struck { Strike { secretary_id: "sue", reason: "No." } } else { none },
    })
  }

  assess(db, "cash", day(on).start_of_day() + 24h - 1ms)
}

// The rule as NOTES.md words it.
fn should_be_in_order(entries: [Entry], on: Int) -> Bool {
  passes =
    entries.filter(it => it.outcome is :passed and not it.is_struck and not it.is_from_before)
  failures = entries.filter(it => it.outcome is :failed and not it.is_struck)
  passes.any(it => it.kind is :trich and on + it.age.days <= 60)
    and not failures.any(it => it.kind is :trich)
    and passes.any(pass => {
      pass.kind is :soundness
        and on + pass.age.days <= 180
        and not failures.any(it => it.age.days <= pass.age.days)
    })
}

test "papers are in order just when the rule says so, and until the last day that it does" (
  trich: Age,
  soundness: Age,
  others: List<Entry>,
) {
  var entries: List<Entry> = [
    Entry { kind: :trich, outcome: :passed, age: trich },
    Entry { kind: :soundness, outcome: :passed, age: soundness },
  ]

  entries.extend(others)
  for count in 0..=entries.size {
    so_far = entries[..count]
    if papers_from(so_far) is :in_order(until) {
      last = Int(until.day_number()) - day(0).day_number()
      expect last >= 0
        and should_be_in_order(so_far, last)
        and not should_be_in_order(so_far, last + 1)
    } else {
      expect not should_be_in_order(so_far, 0)
    }
  }
}

test "everything that's wrong is listed" {
  expect papers_from([]) == :wanting([:no_pass(:trich), :no_pass(:soundness)])
  expect papers_from([
    Entry { kind: :trich, outcome: :passed, age: :past_60, is_from_before: true },
    Entry { kind: :trich, outcome: :failed, age: :older, is_from_before: true },
    Entry { kind: :soundness, outcome: :passed, age: :past_180 },
    Entry { kind: :soundness, outcome: :passed, age: :fresh, is_struck: true },
    Entry { kind: :soundness, outcome: :failed, age: :recent },
  ])
    == :wanting([
      :before_move(:trich),
      :too_old(:trich, day(-61)),
      :failed(:trich, day(-150)),
      :too_old(:soundness, day(-181)),
      :failed(:soundness, day(-5)),
    ])
}

test "a pass is good to the end of its last day" {
  entries = [
    Entry { kind: :trich, outcome: :passed, age: :at_60 },
    Entry { kind: :soundness, outcome: :passed, age: :at_180 },
  ]

  expect papers_from(entries) == :in_order(day(0))
  expect papers_from(entries, on: 1)
    == :wanting([:too_old(:trich, day(-60)), :too_old(:soundness, day(-180))])
}
