// Each rule has a test under its own words, in the rules' order. Any that follow it try it further.
import ./records { Service }
import ./sample {
  a_bull, amend, end_request, refusal, refusal_from, sample_state, secretary, since_2022, today,
}

test "a father is in the herd book, and was born before his son" {
  rule = "born before his son"
  orphan = Bull { ..a_bull("4", "ann"), father_id: each("nobody", "bos", "new") }
  expect refusal("ann", db => db.bulls.put("new", orphan)).contains(rule)
  expect refusal("ann", db => {
    db.bulls.remove("sire")
    end_request(edit db, :bull_deleted)
  }).contains(rule)

  expect refusal("di", secretary, db => amend(edit db, bull => { bull.born = 2015 })).contains(rule)
}

test "each of a herd's sires is in the herd book" {
  rule = "sires is in the herd book"
  expect refusal("ann", db => db.services.put(("ann", "nobody"), since_2022)).contains(rule)

  // Only the first broken rule is named, and a history or a proposal would break another.
  var before = sample_state()
  before.services.insert(("bo", "bos"), since_2022)
  before.trades.remove("deal")
  expect refusal_from(before, saved_state.fake_tx("bo", today), db => db.bulls.remove("bos"))
    .contains(rule)
}

test "no bull serves a herd before he's born" {
  rule = "before he's born"
  key = each(("ann", "anns"), ("ann", "bos"))
  expect refusal("ann", db => db.services.put(key, Service { first: 2020, last: none })) == ""
  expect refusal("ann", db => db.services.put(key, Service { first: 2019, last: none }))
    .contains(rule)
  expect refusal("di", secretary, db => amend(edit db, bull => { bull.born = 2022 })) == ""
  expect refusal("di", secretary, db => amend(edit db, bull => { bull.born = 2023 })).contains(rule)
}
