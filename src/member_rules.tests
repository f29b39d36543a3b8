// Each rule has a test under its own words, in the rules' order. Any that follow it try it further.
import ./sample { a_ranch, refusal, secretary }

test "only the secretary can set someone else's name" {
  expect refusal("ann", db => db.names.put("ann", "Ann")) == ""
  expect refusal("bo", db => db.names.put("ann", "Ann")).contains("someone else's name")
  expect refusal("bo", secretary, db => db.names.put("ann", "Ann")) == ""
}

test "only its rancher describes a ranch, and it's never removed" {
  expect refusal("di", db => db.ranches.put("di", a_ranch)) == ""
  expect refusal("bo", db => db.ranches.put("di", a_ranch)).contains("describes a ranch")
  expect refusal("cy", db => db.ranches.remove("cy")).contains("describes a ranch")
}
