// Each rule has a test under its own words, in the rules' order. Any that follow it try it further.
import ./records { Bull }
import ./sample {
  a_bull, amend, an_event, change_bull, end_request, make_deal, ready_state, refusal, refusal_from,
  refusal_when_ready, sample_state, secretary, sell, since_2022, today,
}

const moved_up = Service { first: 2024, last: none, first_was: 2022 }

// Corrects Ann's bull's year of birth, and leaves him listed with those years.
fn redate(edit db: State, born: Year, years: Service) {
  amend(edit db, bull => { bull.born = born })
  db.services.put(("ann", "anns"), years)
}

// Ann's bull has been corrected to 2024, which moved his first year up from 2022.
fn corrected_state() -> State {
  var corrected = sample_state()
  change_bull(edit corrected, "anns", bull => { bull.born = 2024 })
  corrected.services.put(("ann", "anns"), moved_up)
  corrected
}

fn take_in(edit db: State, years: Service?) {
  change_bull(edit db, "sire", bull => {
    bull.keeper_id = "cy"
    bull.standing = :on_ranch
  })

  db.history.insert(("sire", "moved"), an_event)
  end_request(edit db, :approved("ann"))
  if years is some(service) { db.services.insert(("cy", "sire"), service) }
}

test "only a ranch itself rewrites its herd's history" {
  rule = "its herd's history"
  expect refusal("ann", db => db.services.remove(("ann", "anns"))) == ""
  expect refusal("bo", each(0, secretary), db => db.services.remove(("ann", "anns"))).contains(rule)
  expect refusal("bo", db => db.services.put(("ann", "bos"), since_2022)).contains(rule)
}

test "a new year of birth moves just the years of service that came before it" {
  expect refusal("di", secretary, db => redate(edit db, 2024, moved_up)) == ""
  (born, years) = each(
    (2024, Service { first: 2025, last: none }),
    (2024, Service { first: 2024, last: 2024 }),
    (2021, Service { first: 2021, last: none }),
    (2020, Service { first: 2023, last: none }),
  )
  expect refusal("di", secretary, db => redate(edit db, Year(born), years))
    .contains("its herd's history")
}

test "a moved year goes back to what it was, or to the year of birth if that's later" {
  (born, years, is_right) = each(
    (2020, since_2022, true),
    (2023, Service { ..moved_up, first: 2023 }, true),
    (2020, Service { ..moved_up, first: 2020 }, false),
    (2020, Service { ..moved_up, first: 2023 }, false),
  )
  reason = refusal_from(
    corrected_state(),
    saved_state.fake_tx("di", today, secretary),
    db => redate(edit db, Year(born), years),
  )
  expect if is_right { reason == "" } else { reason.contains("its herd's history") }
}

test "a trade drops no sire from any herd's history" {
  var before = ready_state()
  before.bulls.insert("older", Bull { ..a_bull("4", "bo"), standing: :away })
  for id in ["bos", "older"] { before.services.insert(("bo", id), since_2022) }
  expect refusal_from(before, saved_state.fake_tx("bo", today), make_deal) == ""
  expect refusal_from(before, saved_state.fake_tx("bo", today), db => {
    make_deal(edit db)
    db.services.remove(("bo", each("bos", "older")))
  }).contains("drops no sire")
}

test "a bull's service begins as he comes to a ranch, and ends but stays on record as he leaves" {
  rule = "service begins as he comes"
  expect refusal("ann", db => sell(edit db, Service { first: 2022, last: 2027 })) == ""
  for years in [
    none,
    some(since_2022),
    Service { first: 2022, last: 2026 },
    Service { first: 2023, last: 2027 },
  ] {
    expect refusal("ann", db => sell(edit db, years)).contains(rule)
  }

  expect refusal("ann", db => take_in(edit db, Service { first: 2027, last: none })) == ""
  for years in [none, some(since_2022), Service { first: 2027, last: 2027 }] {
    expect refusal("ann", db => take_in(edit db, years)).contains(rule)
  }
}

test "each of a bull's moves is in his history" {
  rule = "moves is in his history"
  expect refusal_when_ready("bo", db => {
    make_deal(edit db)
    db.history.remove((each("anns", "bos"), "moved"))
  }).contains(rule)

  expect refusal("ann", db => {
    sell(edit db, Service { first: 2022, last: 2027 })
    db.history.remove(("anns", "moved"))
  }).contains(rule)
}

test "every ranch that a bull has left stays on record, and no other does" {
  rule = "has left stays on record"
  expect refusal_when_ready("bo", db => {
    make_deal(edit db)
    db.departures.remove(each(("ann", "anns"), ("bo", "bos")))
  }).contains(rule)

  key = each(("ann", "anns"), ("ann", "sire"), ("ann", "bos"))
  expect refusal("ann", db => db.departures.put(key, today)).contains(rule)

  var before = sample_state()
  before.departures.insert(key, today)
  expect refusal_from(
    before,
    saved_state.fake_tx("ann", today, secretary),
    db => db.departures.remove(key),
  ).contains(rule)
}

test "what a moved year was is remembered, until that year is otherwise changed" {
  rule = "is remembered"
  expect refusal("di", secretary, db => redate(edit db, 2024, Service { first: 2024, last: none }))
    .contains(rule)
  expect refusal("bo", db => db.services.put(("bo", "bos"), moved_up)).contains(rule)
  (years, is_right) = each(
    (Service { ..moved_up, last: 2026 }, true),
    (Service { first: 2025, last: none }, true),
    (Service { first: 2024, last: 2026 }, false),
    (Service { ..moved_up, first: 2025 }, false),
    (Service { ..moved_up, last: 2026, last_was: 2023 }, false),
  )
  reason = refusal_from(
    corrected_state(),
    saved_state.fake_tx("ann", today),
    db => db.services.put(("ann", "anns"), years),
  )
  expect if is_right { reason == "" } else { reason.contains(rule) }
}

test "no year of birth or of service is saved before it has come" {
  rule = "before it has come"
  key = each(("ann", "anns"), ("ann", "bos"))
  expect refusal("ann", db => db.services.put(key, Service { first: 2026, last: 2027 })) == ""
  for years in [
    Service { first: 2028, last: none },
    Service { first: 2028, last: 2028 },
    Service { first: 2022, last: 2028 },
  ] {
    expect refusal("ann", db => db.services.put(key, years)).contains(rule)
  }

  expect refusal("ann", db => db.bulls.put("calf", Bull { ..a_bull("4", "ann"), born: 2027 })) == ""
  expect refusal("ann", db => db.bulls.put("calf", Bull { ..a_bull("4", "ann"), born: 2028 }))
    .contains(rule)
}
