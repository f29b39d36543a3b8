// Each rule has a test under its own words, in the rules' order. Any that follow it try it further.
import ./records { RequestStatus }
import ./roles { Role }
import ./sample {
  a_request, end_request, move, refusal, refusal_from, sample_state, secretary, today,
}

fn approve(edit db: State, user_id: Str) {
  end_request(edit db, :approved(user_id))
  move(edit db, "sire", "cy")
}

test "a bull on no ranch only gets a new keeper if his keeper or another secretary approves" {
  expect refusal("ann", db => approve(edit db, "ann")) == ""
  expect refusal("bo", secretary, db => approve(edit db, "bo")) == ""
  (user_id, role) = each(("bo", 0), ("cy", 0), ("cy", secretary), ("cy", Role.admin.rank()))
  expect refusal(user_id, role, db => approve(edit db, user_id)).contains("gets a new keeper")
}

test "a ranch makes its own request, which ends once, and as its ending says" {
  rule = "makes its own request"
  bos = Request { ..a_request, ranch_id: "bo" }
  expect refusal("bo", db => db.requests.put("new", bos)) == ""
  (user_id, request) = each(
    ("cy", bos),
    ("bo", Request { ..bos, bull_id: "anns" }),
    ("bo", Request { ..bos, status: :approved("ann") }),
    ("ann", Request { ..bos, ranch_id: "ann" }),
  )
  expect refusal(user_id, db => db.requests.put("new", request)).contains(rule)
}

test "a request's ending is true, and is never changed" {
  rule = "as its ending says"
  expect refusal("ann", db => end_request(edit db, :refused("ann"))) == ""
  expect refusal("cy", db => end_request(edit db, :withdrawn)) == ""
  expect refusal("cy", secretary, db => end_request(edit db, :refused("cy"))).contains(rule)
  expect refusal("bo", db => end_request(edit db, :refused("bo"))).contains(rule)
  expect refusal("ann", db => approve(edit db, "bo")).contains(rule)
  expect refusal("cy", db => db.requests.remove("plea")).contains(rule)
  moved = Request { ..a_request, bull_id: "bos", status: :withdrawn }
  expect refusal("cy", db => db.requests.put("plea", moved)).contains(rule)

  status =
    each(RequestStatus.approved("ann"), :refused("bo"), :withdrawn, :bull_taken_in, :bull_deleted)
  expect refusal("ann", db => end_request(edit db, status)).contains(rule)

  var withdrawn = sample_state()
  end_request(edit withdrawn, :withdrawn)
  for later in [RequestStatus.waiting, :refused("ann")] {
    expect refusal_from(
      withdrawn,
      saved_state.fake_tx("ann", today),
      db => end_request(edit db, later),
    ).contains(rule)
  }
}

test "a bull on no ranch only goes to a new keeper who has asked for him" {
  expect refusal("ann", db => {
    move(edit db, "sire", "bo")
    end_request(edit db, :bull_taken_in)
  }).contains("has asked for him")
}

test "a bull's requests all end as he comes to a ranch or is deleted" {
  expect refusal("ann", db => {
    if each(true, false) { move(edit db, "sire", "ann") } else { db.bulls.remove("sire") }
  }).contains("requests all end")
}
