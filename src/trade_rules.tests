// Each rule has a test under its own words, in the rules' order. Any that follow it try it further.
import server/private_rows { Private }
import ./records { Dispute, Message, Service, Standing, TradeStatus }
import ./sample {
  a_bull, a_trade, agree, agreed_trade, an_event, change_bull, depart, end_deal, half_confirmed,
  made_trade, make_deal, move, ready_state, refusal, refusal_from, refusal_when_ready, sample_state,
  secretary, set_standing, since_2022, today,
}

fn raise_dispute(edit db: State, bull_id: Str) {
  db.disputes.insert("doubt", Dispute { bull_id, author_id: "cy", at: today, complaint: "No" })
}

// ## Who may take each step

test "a proposal's terms never change, and each ranch only speaks for itself" {
  rule = "speaks for itself"
  expect refusal("bo", agree) == ""
  expect refusal_when_ready("bo", make_deal) == ""
  expect refusal("bo", db => db.trades.put("forged", a_trade)).contains(rule)
  expect refusal("bo", db => end_deal(edit db, :withdrawn)).contains(rule)
  expect refusal("ann", db => end_deal(edit db, :declined)).contains(rule)
  expect refusal("ann", agree).contains(rule)
  expect refusal("bo", make_deal).contains(rule)
  expect refusal_when_ready("ann", make_deal).contains(rule)
  expect refusal_when_ready("ann", agree).contains(rule)
  expect refusal("bo", db => db.trades.put("deal", half_confirmed)).contains(rule)
  expect refusal("ann", db => db.trades.put("again", Trade { ..made_trade, status: :open }))
    .contains(rule)
  expect refusal("ann", db => db.trades.remove("deal")).contains(rule)
  expect refusal("ann", db => db.trades.put("deal", Trade { ..a_trade, ended_at: today }))
    .contains(rule)

  other_terms = Trade {
    ..a_trade,
    status: :withdrawn,
    proposer: Side { ranch_id: "ann", bull_id: "sire" },
  }

  expect refusal("ann", db => db.trades.put("deal", other_terms)).contains(rule)

  var declined = sample_state()
  end_deal(edit declined, :declined)
  expect refusal_from(declined, saved_state.fake_tx("bo", today), agree).contains(rule)
  expect refusal_from(declined, saved_state.fake_tx("bo", today), make_deal).contains(rule)
}

test "only its two ranches call off a trade, under their own names, and only while it's agreed" {
  rule = "speaks for itself"
  (user_id, signer, is_right) =
    each(("ann", "ann", true), ("bo", "bo", true), ("bo", "ann", false), ("cy", "cy", false))
  status = TradeStatus.called_off(signer, "Lame")
  reason =
    refusal_when_ready(user_id, db => db.trades.put("deal", Trade { ..half_confirmed, status }))
  expect if is_right { reason == "" } else { reason.contains(rule) }
  expect refusal(user_id, db => end_deal(edit db, status)).contains(rule)
}

test "only a new dispute that bears on a trade cancels a confirmation, even if it's held up" {
  var before = ready_state()
  before.bulls.insert("cys", a_bull("4", "cy"))
  before.services.insert(("bo", "sire"), since_2022)
  tx = saved_state.fake_tx(each("ann", "bo", "cy"), today + 24h * 61)
  expect refusal_from(before, tx, db => db.trades.put("deal", agreed_trade))
    .contains("speaks for itself")

  (bull_id, trade, is_right) = each(
    ("bos", agreed_trade, true),
    ("cys", agreed_trade, false),
    ("bos", Trade { ..agreed_trade, was_agreed: false }, false),
  )
  reason = refusal_from(before, saved_state.fake_tx("cy", today + 24h * 61), db => {
    raise_dispute(edit db, bull_id)
    db.trades.put("deal", trade)
  })

  expect if is_right { reason == "" } else { reason.contains("speaks for itself") }
}

test "only a trade's two ranches write about it, and no message is changed" {
  rule = "no message is changed"
  hello = Private("deal", Message { author_id: "ann", at: today, text: "Hello" })
  expect refusal(each("ann", "bo"), db => db.messages.put(("deal", "1"), hello)) == ""
  expect refusal("cy", secretary, db => db.messages.put(("deal", "1"), hello)).contains(rule)

  var said = sample_state()
  said.messages.insert(("deal", "1"), hello)
  expect refusal_from(
    said,
    saved_state.fake_tx("ann", today),
    db => db.messages.remove(("deal", "1")),
  ).contains(rule)
}

// ## Agreeing, confirming and handing over

test "a trade moves both bulls together, and only if neither has gone elsewhere" {
  rule = "moves both bulls together"
  expect refusal_when_ready("bo", db => {
    db.trades.put("deal", made_trade)
    if each(true, false) { move(edit db, "anns", "bo") } else { move(edit db, "bos", "ann") }
  }).contains(rule)

  var moved_on = ready_state()
  change_bull(edit moved_on, "anns", bull => { bull.keeper_id = "cy" })
  expect refusal_from(moved_on, saved_state.fake_tx("bo", today), make_deal).contains(rule)
}

test "a trade is only agreed in time, which takes both bulls off the exchange and moves neither" {
  rule = "only agreed in time"
  expect refusal_from(sample_state(), saved_state.fake_tx("bo", today + 720h), agree).contains(rule)
  expect refusal("bo", db => {
    agree(edit db)
    set_standing(edit db, each("anns", "bos"), :offered)
  }).contains(rule)
}

test "no trade stays agreed once one of its bulls has left or is offered" {
  expect refusal_when_ready("bo", db => set_standing(edit db, "bos", each(:offered, :away)))
    .contains("no trade stays agreed")
}

test "a trade is made just when both ranches have confirmed, each with both bulls' papers in order" {
  rule = "both ranches have confirmed"
  expect refusal_when_ready("ann", db => {
    make_deal(edit db)
    db.trades.put("deal", Trade { ..half_confirmed, status: :completed })
  }).contains(rule)

  expect refusal_from(ready_state(), saved_state.fake_tx("bo", today + 24h * 61), make_deal)
    .contains(rule)

  var untested = ready_state()
  untested.tests.remove((each("anns", "bos"), each("trich", "soundness")))
  expect refusal_from(untested, saved_state.fake_tx("bo", today), make_deal).contains(rule)
  agree(edit untested)
  expect refusal_from(
    untested,
    saved_state.fake_tx("ann", today),
    db => db.trades.put("deal", half_confirmed),
  ).contains(rule)
}

test "no confirmation outlasts a new dispute about either bull, or about a sire of either herd" {
  expect refusal_when_ready("cy", db => raise_dispute(edit db, "sire")) == ""
  var before = ready_state()
  before.services.remove(("ann", "anns"))
  before.services.insert((each("ann", "bo"), "sire"), Service { first: 2017, last: 2019 })
  if each(true, false) {
    before.trades.put("deal", Trade { ..agreed_trade, has_recipient_confirmed: true })
  }

  bull_id = each("anns", "bos", "sire")
  expect refusal_from(
    before,
    saved_state.fake_tx("cy", today),
    db => raise_dispute(edit db, bull_id),
  ).contains("outlasts a new dispute")
}

test "nobody takes a bull from another ranch except by a trade" {
  expect refusal("cy", each(0, secretary), db => change_bull(edit db, "bos", bull => {
    bull.keeper_id = "cy"
    bull.standing = :on_ranch
  })).contains("except by a trade")
}

test "a trade takes no bull but its own two, and only as it's completed" {
  expect refusal("bo", db => move(edit db, "anns", "bo")).contains("except by a trade")

  var with_more = ready_state()
  with_more.bulls.insert("cys", a_bull("4", "cy"))
  expect refusal_from(with_more, saved_state.fake_tx("bo", today), db => {
    make_deal(edit db)
    move(edit db, "cys", "bo")
  }).contains("except by a trade")
}

// ## Which bulls may be traded, and when

test "no trade is proposed, agreed or confirmed that would put a bull among close kin" {
  var related = sample_state(), ready = ready_state()
  key = each(("bo", "sire"), ("ann", "bos"))
  related.services.insert(key, since_2022)
  ready.services.insert(key, since_2022)
  expect refusal_from(ready, saved_state.fake_tx("bo", today), make_deal).contains("close kin")
  expect refusal_from(related, saved_state.fake_tx("bo", today), agree).contains("close kin")
  expect refusal_from(
    related,
    saved_state.fake_tx("ann", today),
    db => db.trades.put("again", a_trade),
  ).contains("close kin")
}

test "a trade is only proposed or agreed while both bulls are on offer" {
  rule = "while both bulls are on offer"
  expect refusal("ann", db => db.trades.put("again", a_trade)) == ""

  var before = sample_state()
  set_standing(edit before, each("anns", "bos"), :on_ranch)
  expect refusal_from(before, saved_state.fake_tx("bo", today), agree).contains(rule)
  expect refusal_from(
    before,
    saved_state.fake_tx("ann", today),
    db => db.trades.put("again", a_trade),
  ).contains(rule)

  wrong_ranch = Trade { ..a_trade, recipient: Side { ranch_id: "cy", bull_id: "bos" } }
  expect refusal("ann", db => db.trades.put("again", wrong_ranch)).contains(rule)
}

test "a proposal is dated when it's made" {
  misdated = Trade { ..a_trade, proposed_at: each(today + 1s, today - 1s) }
  expect refusal("ann", db => db.trades.put("again", misdated)).contains("is dated")
}

// ## Falling through

test "a trade only falls through for the cause that it gives" {
  rule = "only falls through"
  expect refusal(
    each("bo", "cy"),
    db => end_deal(
      edit db,
      each(
        :bull_gone("anns"),
        :offer_ended("anns"),
        :record_changed("anns"),
        :failed_trich("anns"),
      ),
    ),
  ).contains(rule)

  // Ann takes her bull off the exchange, and has to give that as the cause.
  for (status, is_true) in [
    (TradeStatus.offer_ended("anns"), true), (TradeStatus.offer_ended("bos"), false),
    (TradeStatus.bull_gone("anns"), false),
  ] {
    reason = refusal("ann", db => {
      set_standing(edit db, "anns", :on_ranch)
      end_deal(edit db, status)
    })

    expect if is_true { reason == "" } else { reason.contains(rule) }
  }
}

test "an agreed trade doesn't fall through without its cause" {
  status = each(TradeStatus.bull_gone("bos"), :record_changed("bos"), :failed_trich("bos"))
  expect refusal_from(
    ready_state(),
    saved_state.fake_tx("di", today, secretary),
    db => db.trades.put("deal", Trade { ..half_confirmed, status }),
  ).contains("only falls through")
}

test "a breed that's only respelled is no cause to end a trade" {
  expect refusal_when_ready("bo", db => change_bull(edit db, "bos", it => { it.breed = "angus " }))
    == ""
  expect refusal("bo", db => {
    change_bull(edit db, "bos", it => { it.breed = "angus " })
    end_deal(edit db, :record_changed("bos"))
  }).contains("only falls through")
}

test "a new name or another bull's correction is no cause to end a proposal" {
  expect refusal("di", secretary, db => {
    change_bull(edit db, "anns", bull => { bull.name = "Rex" })
    change_bull(edit db, "sire", bull => { bull.breed = "Hereford" })
    end_deal(edit db, :record_changed(each("anns", "sire")))
  }).contains("only falls through")
}

test "a bull who leaves ends nobody else's proposal" {
  var before = sample_state()
  before.bulls.insert("cys", a_bull("4", "cy"))
  expect refusal_from(before, saved_state.fake_tx("cy", today), db => {
    is_sold = each(true, false)
    set_standing(edit db, "cys", if is_sold { :away } else { :on_ranch })
    end_deal(edit db, if is_sold { :bull_gone("cys") } else { :offer_ended("cys") })
  }).contains("only falls through")
}

test "a trade only falls through for a disabled rancher if their account is disabled" {
  expect refusal_from(
    ready_state(),
    saved_state.fake_tx("di", today, secretary),
    db => db.trades.put("deal", Trade { ..half_confirmed, status: :rancher_disabled("bo") }),
  ).contains("only falls through for a disabled rancher")
}

test "a bull's live proposals all end as he leaves or is taken off the exchange" {
  rule = "live proposals all end"
  standing = each(Standing.away, :on_ranch)
  expect refusal("bo", db => set_standing(edit db, "bos", standing)).contains(rule)
  expect refusal("bo", db => db.bulls.remove("bos")).contains(rule)

  // One that has expired is left as it is.
  expect refusal_from(sample_state(), saved_state.fake_tx("bo", today + 720h), db => {
    if standing is :away { depart(edit db, "bos") }
    set_standing(edit db, "bos", standing)
    db.history.insert(("bos", "moved"), an_event)
  }) == ""

  var with_two = sample_state()
  with_two.trades.insert("again", a_trade)
  expect refusal_from(with_two, saved_state.fake_tx("bo", today), agree).contains(rule)
}

test "no trade stays open or agreed once a bull's number, birth, father or breed has changed" {
  // A proposal that has expired counts too.
  (field, now) = (each("number", "born", "father", "breed"), each(today, today + 720h))
  for is_ended in [false, true] {
    reason = refusal_from(sample_state(), saved_state.fake_tx("di", now, secretary), db => {
      change_bull(edit db, "bos", bull => match field {
        "number" => bull.number = "9"
        "born" => bull.born = 2019
        "father" => bull.father_id = "sire"
        else => bull.breed = "Hereford"
      })

      db.history.insert(("bos", "1"), an_event)
      if is_ended { end_deal(edit db, :record_changed("bos")) }
    })

    expect if is_ended { reason == "" } else { reason.contains("no trade stays open") }
  }
}

test "an agreed trade doesn't outlast a new breed either" {
  expect refusal_when_ready("bo", db => change_bull(edit db, "bos", it => { it.breed = "Jersey" }))
    .contains("no trade stays open or agreed")
}
