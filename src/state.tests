// These tests break each rule on purpose. The mutations never do, so nothing else would notice if a
// rule were weakened or removed.

const secretary = Role.secretary.rank()
const a_ranch = Ranch { name: "Bar K", place: "Ely", heifer_age: :yearling }

fn sample_state() -> State {
  var sample = State {}
  for id in ["ann", "bo", "cy"] { sample.ranches.insert(id, a_ranch) }
  sample
}

// Returns the name of the rule that stops `user_id` from making this edit to the sample, or "".
fn refusal(user_id: Str, role: Int = 0, make_edit: fn(edit State)) -> Text {
  before = sample_state()
  var after = copy before, tx = saved_state.fake_tx(user_id, Moment.epoch(), role)
  make_edit(edit after)
  saved_state.run_rules(before, after, edit tx)
  if tx.broken_rule is some(rule) { "{rule.text()}" } else { "" }
}

test "only the secretary can set someone else's name" {
  expect refusal("ann", db => db.names.put("ann", "Ann")) == ""
  expect refusal("bo", db => db.names.put("ann", "Ann")).contains("someone else's name")
  expect refusal("bo", secretary, db => db.names.put("ann", "Ann")) == ""
}

test "only its rancher describes a ranch, and it's never removed" {
  expect refusal("di", db => db.ranches.put("di", a_ranch)) == ""
  expect refusal("bo", db => db.ranches.put("di", a_ranch)).contains("describes a ranch")
  expect refusal("cy", db => db.ranches.remove("cy")).contains("describes a ranch")
}
