// Each rule has a test under its own words, in the rules' order. Any that follow it try it further.
import ./records { Ruling }
import ./sample {
  a_bull, a_test, agree, amend, an_event, change_bull, end_deal, make_deal, refusal, refusal_from,
  refusal_when_ready, sample_state, secretary, set_standing, today,
}

test "only his keeper or the secretary changes a bull's record" {
  rule = "changes a bull's record"
  expect refusal("ann", db => change_bull(edit db, "anns", bull => { bull.name = "Rex" })) == ""
  expect refusal("cy", db => change_bull(edit db, "anns", bull => { bull.name = "Rex" }))
    .contains(rule)
  expect refusal("cy", db => db.bulls.put("new", a_bull("4", "bo"))).contains(rule)

  var before = sample_state()
  before.trades.remove("deal")
  expect refusal_from(before, saved_state.fake_tx("cy", today), db => db.bulls.remove("bos"))
    .contains(rule)
}

test "accepting a trade ends the offer of the other ranch's bull, and changes nothing else" {
  var before = sample_state()
  before.bulls.insert("cys", a_bull("4", "cy"))
  expect refusal_from(before, saved_state.fake_tx("bo", today), db => {
    agree(edit db)
    if each(true, false) {
      set_standing(edit db, "cys", :on_ranch)
    } else {
      change_bull(edit db, "anns", bull => { bull.name = "Rex" })
    }
  }).contains("changes a bull's record")
}

test "only his own ranch offers a bull, and a move changes nothing else about him" {
  rule = "changes a bull's record"
  expect refusal("di", secretary, db => set_standing(edit db, "sire", :offered)).contains(rule)
  expect refusal_when_ready("bo", db => {
    make_deal(edit db)
    if each(true, false) {
      set_standing(edit db, "bos", :offered)
    } else {
      change_bull(edit db, "bos", bull => { bull.name = "Rex" })
    }
  }).contains(rule)
}

test "only the secretary changes a bull's number, his year of birth or a father on record" {
  rule = "only the secretary changes"
  expect refusal("ann", db => amend(edit db, bull => { bull.father_id = none })).contains(rule)
  expect refusal("ann", db => amend(edit db, bull => { bull.born = 2019 })).contains(rule)
  expect refusal("ann", db => amend(edit db, bull => { bull.number = "9" })).contains(rule)
  expect refusal("di", secretary, db => amend(edit db, bull => { bull.father_id = none })) == ""

  var struck_out = sample_state()
  change_bull(edit struck_out, "anns", bull => {
    bull.father_id = none
    bull.is_father_ruled_on = true
  })

  expect refusal_from(struck_out, saved_state.fake_tx("ann", today), db => amend(edit db, bull => {
    if each(true, false) { bull.father_id = "sire" } else { bull.is_father_ruled_on = false }
  })).contains(rule)
}

test "each change to a pedigree is in the bull's history" {
  expect refusal("di", secretary, db => {
    amend(edit db, bull => { bull.father_id = none })
    db.history.remove(("anns", "2"))
  }).contains("is in the bull's history")
}

test "a bull's history is never changed" {
  expect refusal("ann", secretary, db => db.history.remove(("anns", "1"))).contains("never changed")
}

test "only the secretary rules on a dispute, and only its author raises or withdraws it" {
  rule = "rules on a dispute"
  raised = Dispute { bull_id: "anns", author_id: "bo", at: today, complaint: "Wrong father" }

  expect refusal("bo", db => db.disputes.put("1", raised)) == ""
  expect refusal("cy", db => db.disputes.put("1", raised)).contains(rule)

  var disputed = sample_state()
  disputed.disputes.insert("1", raised)
  ruled = Dispute {
    ..raised,
    ruling: Ruling { secretary_id: "ann", at: today, is_corrected: false, reason: "No" },
  }

  (as_rancher, as_secretary) =
    (saved_state.fake_tx("ann", today), saved_state.fake_tx("ann", today, secretary))
  expect refusal_from(disputed, as_secretary, db => db.disputes.put("1", ruled)) == ""
  expect refusal_from(disputed, as_rancher, db => db.disputes.put("1", ruled)).contains(rule)
  expect refusal_from(disputed, saved_state.fake_tx("ann", today), db => db.disputes.remove("1"))
    .contains(rule)
}

test "a bull who has a history, a dispute, a proposal or a test is never deleted" {
  var before = sample_state()
  before.trades.remove("deal")
  expect refusal_from(before, saved_state.fake_tx("bo", today), db => db.bulls.remove("bos")) == ""
  match each("history", "dispute", "proposal", "test") {
    "test" => before.tests.insert(("bos", "1"), a_test)
    "history" => before.history.insert(("bos", "1"), an_event)
    "dispute" => before.disputes.insert("1", Dispute {
      bull_id: "bos",
      author_id: "cy",
      at: today,
      complaint: "No",
    })
    else => end_deal(edit before, :declined)
  }

  expect refusal_from(before, saved_state.fake_tx("bo", today), db => db.bulls.remove("bos"))
    .contains("never deleted")
}
