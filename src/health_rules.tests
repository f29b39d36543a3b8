// Each rule has a test under its own words, in the rules' order. Any that follow it try it further.
import ./records { Service, Strike }
import ./sample {
  a_test, change_bull, end_deal, refusal, refusal_from, sample_state, secretary, sell, set_standing,
  today,
}

test "only the ranch where a bull stands records a test, and it's never edited or deleted" {
  rule = "never edited or deleted"
  expect refusal("ann", db => db.tests.put(("anns", "1"), a_test)) == ""
  (user_id, bull_id) = each(("ann", "bos"), ("ann", "sire"), ("bo", "bos"))
  expect refusal(user_id, secretary, db => db.tests.put((bull_id, "1"), a_test)).contains(rule)

  var before = sample_state()
  before.tests.insert(("anns", "1"), a_test)
  expect refusal_from(before, saved_state.fake_tx(user_id, today, secretary), db => {
    db.tests.remove(("anns", "1"))
    if each(true, false) {
      db.tests.put(("anns", "1"), HealthTest { ..a_test, vet: "Dr. No" })
    }
  }).contains(rule)
}

test "only a secretary who isn't his keeper strikes out a test, and that's never undone" {
  rule = "strikes out a test"
  var before = sample_state()
  before.tests.insert(("anns", "1"), a_test)
  (user_id, role, signer, is_right) = each(
    ("di", secretary, "di", true),
    ("di", 0, "di", false),
    ("di", secretary, "cy", false),
    ("ann", secretary, "ann", false),
  )
  tx = saved_state.fake_tx(user_id, today, role)
  struck = HealthTest { ..a_test, strike: Strike { secretary_id: signer, reason: "No" } }
  reason = refusal_from(before, tx, db => db.tests.put(("anns", "1"), struck))
  expect if is_right { reason == "" } else { reason.contains(rule) }

  before.tests.put(("anns", "1"), struck)
  expect refusal_from(
    before,
    saved_state.fake_tx(user_id, today, role),
    db => db.tests.put(("anns", "1"), a_test),
  ).contains(rule)
}

test "nobody strikes out a test that they recorded" {
  tx = saved_state.fake_tx("di", today, secretary)
  own = HealthTest { ..a_test, author_id: "di" }
  struck = HealthTest { ..own, strike: Strike { secretary_id: "di", reason: "No" } }
  var before = sample_state()
  before.tests.insert(("anns", "1"), own)
  expect refusal_from(before, tx, db => db.tests.put(("anns", "1"), struck))
    .contains("a test that they recorded")

  // One that older data has stays struck out, and stops nothing.
  before.tests.put(("anns", "1"), struck)
  before.tests.insert(("anns", "2"), a_test)
  another = HealthTest { ..struck, author_id: "ann" }
  later = saved_state.fake_tx("di", today, secretary)
  expect refusal_from(before, later, db => db.tests.put(("anns", "2"), another)) == ""
}

test "no test is dated in the future, or before the bull's year of birth" {
  (text, is_right) =
    each(("2019-12-31", false), ("2020-01-01", true), ("2027-03-01", true), ("2027-03-02", false))
  dated = HealthTest { ..a_test, date: time.Date.parse(text) else panic("it's a date") }
  reason = refusal("ann", db => db.tests.put(("anns", "1"), dated))
  expect if is_right { reason == "" } else { reason.contains("no test is dated") }
}

test "a test belongs to the stay that it was recorded in, which ends just as the bull leaves" {
  rule = "belongs to the stay"
  expect refusal("ann", db => db.tests.put(("anns", "1"), HealthTest { ..a_test, stay: 1 }))
    .contains(rule)
  expect refusal("ann", db => change_bull(edit db, "anns", bull => { bull.stay = 1 }))
    .contains(rule)
  expect refusal("ann", db => {
    sell(edit db, Service { first: 2022, last: 2027 })
    change_bull(edit db, "anns", bull => { bull.stay = 0 })
  }).contains(rule)
}

test "a failed trich test ends a bull's offer and his trades, and he isn't offered while it stands" {
  rule = "a failed trich test ends"
  failure = HealthTest { ..a_test, outcome: :failed }
  (ends_offer, ends_deal) = (each(false, true), each(false, true))
  reason = refusal_from(sample_state(), saved_state.fake_tx("ann", today + 720h), db => {
    db.tests.put(("anns", "1"), failure)
    if ends_offer { set_standing(edit db, "anns", :on_ranch) }
    if ends_deal { end_deal(edit db, :failed_trich("anns")) }
  })

  expect if ends_offer and ends_deal { reason == "" } else { reason.contains(rule) }

  var before = sample_state()
  before.tests.insert(("anns", "1"), failure)
  set_standing(edit before, "anns", :on_ranch)
  expect refusal_from(
    before,
    saved_state.fake_tx("ann", today),
    db => set_standing(edit db, "anns", :offered),
  ).contains(rule)
}
