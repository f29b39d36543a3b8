// These tests break each rule on purpose. The mutations never do, so nothing else would notice if a
// rule were weakened or removed.
import time
import ./records { BullNumber, RequestStatus, Ruling, Strike, TestKind, TradeStatus, Year }

const today = time.parse("2027-03-01T09:00:00Z") else panic("it's a time")
const secretary = Role.secretary.rank()
const a_ranch = Ranch { name: "Bar K", place: "Ely", heifer_age: :yearling }
const since_2022 = Service { first: 2022, last: none }
const moved_up = Service { first: 2024, last: none, first_was: 2022 }
const an_event = Event { at: today, author_id: "ann", summary: "It happened." }

const a_trade = Trade {
  proposer: Side { ranch_id: "ann", bull_id: "anns" },
  recipient: Side { ranch_id: "bo", bull_id: "bos" },
  proposed_at: today,
}

const a_request = Request { bull_id: "sire", bull_name: "Bull", ranch_id: "cy", at: today }

const a_test = HealthTest {
  kind: :trich,
  date: time.date(today),
  outcome: :passed,
  vet: "Dr. Lee",
  author_id: "ann",
  stay: 0,
}

fn sample_state() -> State {
  var sample = State {}
  for id in ["ann", "bo", "cy"] { sample.ranches.insert(id, a_ranch) }
  sample.bulls.insert("sire", Bull { ..a_bull("1", "ann"), born: 2015, standing: :away })
  sample.bulls.insert("anns", Bull { ..a_bull("2", "ann"), father_id: "sire" })
  sample.bulls.insert("bos", a_bull("3", "bo"))
  sample.services.insert(("ann", "anns"), since_2022)
  sample.history.insert(("anns", "1"), an_event)
  sample.trades.insert("deal", a_trade)
  sample.requests.insert("plea", a_request)
  sample
}

fn a_bull(number: BullNumber, keeper_id: Str) -> Bull {
  Bull {
    name: "Bull",
    breed: "Angus",
    number,
    born: 2020,
    father_id: none,
    keeper_id,
    standing: :offered,
  }
}

fn change_bull(edit db: State, id: Str, change: fn(edit Bull)) { _ = db.bulls.update(id, change) }

// Returns the name of the rule that stops `user_id` from making this edit to the sample, or "".
fn refusal(user_id: Str, role: Int = 0, make_edit: fn(edit State)) -> Text {
  refusal_from(sample_state(), saved_state.fake_tx(user_id, today, role), make_edit)
}

fn refusal_from(before: State, take tx: saved_state.Tx, make_edit: fn(edit State)) -> Text {
  var after = copy before
  make_edit(edit after)
  saved_state.run_rules(before, after, edit tx)
  if tx.broken_rule is some(rule) { "{rule.text()}" } else { "" }
}

test "only the secretary can set someone else's name" {
  expect refusal("ann", db => db.names.put("ann", "Ann")) == ""
  expect refusal("bo", db => db.names.put("ann", "Ann")).contains("someone else's name")
  expect refusal("bo", secretary, db => db.names.put("ann", "Ann")) == ""
}

test "only its rancher describes a ranch, and it's never removed" {
  expect refusal("di", db => db.ranches.put("di", a_ranch)) == ""
  expect refusal("bo", db => db.ranches.put("di", a_ranch)).contains("describes a ranch")
  expect refusal("cy", db => db.ranches.remove("cy")).contains("describes a ranch")
}

test "only his keeper or the secretary changes a bull's record" {
  rule = "changes a bull's record"
  expect refusal("ann", db => change_bull(edit db, "anns", bull => { bull.name = "Rex" })) == ""
  expect refusal("cy", db => change_bull(edit db, "anns", bull => { bull.name = "Rex" }))
    .contains(rule)
  expect refusal("cy", db => db.bulls.put("new", a_bull("4", "bo"))).contains(rule)
  expect refusal("cy", db => db.bulls.remove("bos")).contains(rule)
}

test "accepting a trade ends the offer of the other ranch's bull, and changes nothing else" {
  var before = sample_state()
  before.bulls.insert("cys", a_bull("4", "cy"))
  expect refusal_from(before, saved_state.fake_tx("bo", today), db => {
    agree(edit db)
    if each(true, false) {
      set_standing(edit db, "cys", :on_ranch)
    } else {
      change_bull(edit db, "anns", bull => { bull.name = "Rex" })
    }
  }).contains("changes a bull's record")
}

test "a father is in the herd book, and was born before his son" {
  rule = "born before his son"
  orphan = Bull { ..a_bull("4", "ann"), father_id: each("nobody", "bos", "new") }
  expect refusal("ann", db => db.bulls.put("new", orphan)).contains(rule)
  expect refusal("ann", db => {
    db.bulls.remove("sire")
    end_request(edit db, :bull_deleted)
  }).contains(rule)
}

test "only a ranch itself rewrites its herd's history" {
  rule = "its herd's history"
  expect refusal("ann", db => db.services.remove(("ann", "anns"))) == ""
  expect refusal("bo", each(0, secretary), db => db.services.remove(("ann", "anns"))).contains(rule)
  expect refusal("bo", db => db.services.put(("ann", "bos"), since_2022)).contains(rule)
}

// Corrects Ann's bull's year of birth, and leaves him listed with those years.
fn redate(edit db: State, born: Year, years: Service) {
  amend(edit db, bull => { bull.born = born })
  db.services.put(("ann", "anns"), years)
}

test "a new year of birth moves just the years of service that came before it" {
  expect refusal("di", secretary, db => redate(edit db, 2024, moved_up)) == ""
  (born, years) = each(
    (2024, Service { first: 2025, last: none }),
    (2024, Service { first: 2024, last: 2024 }),
    (2021, Service { first: 2021, last: none }),
    (2020, Service { first: 2023, last: none }),
  )
  expect refusal("di", secretary, db => redate(edit db, Year(born), years))
    .contains("its herd's history")
}

// Ann's bull has been corrected to 2024, which moved his first year up from 2022.
fn corrected_state() -> State {
  var corrected = sample_state()
  change_bull(edit corrected, "anns", bull => { bull.born = 2024 })
  corrected.services.put(("ann", "anns"), moved_up)
  corrected
}

test "a moved year goes back to what it was, or to the year of birth if that's later" {
  (born, years, is_right) = each(
    (2020, since_2022, true),
    (2023, Service { ..moved_up, first: 2023 }, true),
    (2020, Service { ..moved_up, first: 2020 }, false),
    (2020, Service { ..moved_up, first: 2023 }, false),
  )
  reason = refusal_from(
    corrected_state(),
    saved_state.fake_tx("di", today, secretary),
    db => redate(edit db, Year(born), years),
  )
  expect if is_right { reason == "" } else { reason.contains("its herd's history") }
}

test "what a moved year was is remembered, until that year is otherwise changed" {
  rule = "is remembered"
  expect refusal("di", secretary, db => redate(edit db, 2024, Service { first: 2024, last: none }))
    .contains(rule)
  expect refusal("bo", db => db.services.put(("bo", "bos"), moved_up)).contains(rule)
  (years, is_right) = each(
    (Service { ..moved_up, last: 2026 }, true),
    (Service { first: 2025, last: none }, true),
    (Service { first: 2024, last: 2026 }, false),
    (Service { ..moved_up, first: 2025 }, false),
    (Service { ..moved_up, last: 2026, last_was: 2023 }, false),
  )
  reason = refusal_from(
    corrected_state(),
    saved_state.fake_tx("ann", today),
    db => db.services.put(("ann", "anns"), years),
  )
  expect if is_right { reason == "" } else { reason.contains(rule) }
}

test "each of a herd's sires is in the herd book" {
  rule = "sires is in the herd book"
  expect refusal("ann", db => db.services.put(("ann", "nobody"), since_2022)).contains(rule)

  // Only the first broken rule is named, and a history or a proposal would break another.
  var before = sample_state()
  before.services.insert(("bo", "bos"), since_2022)
  before.trades.remove("deal")
  expect refusal_from(before, saved_state.fake_tx("bo", today), db => db.bulls.remove("bos"))
    .contains(rule)
}

test "a bull who has a history, a dispute, a proposal or a test is never deleted" {
  var before = sample_state()
  before.trades.remove("deal")
  expect refusal_from(before, saved_state.fake_tx("bo", today), db => db.bulls.remove("bos")) == ""
  match each("history", "dispute", "proposal", "test") {
    "test" => before.tests.insert(("bos", "1"), a_test)
    "history" => before.history.insert(("bos", "1"), an_event)
    "dispute" => before.disputes.insert("1", Dispute {
      bull_id: "bos",
      author_id: "cy",
      at: today,
      complaint: "No",
    })
    else => end_deal(edit before, :declined)
  }

  expect refusal_from(before, saved_state.fake_tx("bo", today), db => db.bulls.remove("bos"))
    .contains("never deleted")
}

test "only his own ranch offers a bull, and a move changes nothing else about him" {
  rule = "changes a bull's record"
  expect refusal("di", secretary, db => set_standing(edit db, "sire", :offered)).contains(rule)
  expect refusal_when_ready("bo", db => {
    make_deal(edit db)
    if each(true, false) {
      set_standing(edit db, "bos", :offered)
    } else {
      change_bull(edit db, "bos", bull => { bull.name = "Rex" })
    }
  }).contains(rule)
}

fn end_request(edit db: State, status: RequestStatus) {
  db.requests.put("plea", Request { ..a_request, status })
}

fn approve(edit db: State, user_id: Str) {
  end_request(edit db, :approved(user_id))
  move(edit db, "sire", "cy")
}

test "a bull on no ranch only gets a new keeper if his keeper or another secretary approves" {
  expect refusal("ann", db => approve(edit db, "ann")) == ""
  expect refusal("bo", secretary, db => approve(edit db, "bo")) == ""
  (user_id, role) = each(("bo", 0), ("cy", 0), ("cy", secretary), ("cy", Role.admin.rank()))
  expect refusal(user_id, role, db => approve(edit db, user_id)).contains("gets a new keeper")
}

test "a bull is only taken in if he's on no ranch" {
  expect refusal("cy", each(0, secretary), db => change_bull(edit db, "bos", bull => {
    bull.keeper_id = "cy"
    bull.standing = :on_ranch
  })).contains("except by a trade")
}

// Changes Ann's bull, writes in his history, and ends the proposal for him.
fn amend(edit db: State, change: fn(edit Bull)) {
  change_bull(edit db, "anns", change)
  db.history.insert(("anns", "2"), an_event)
  end_deal(edit db, :record_changed("anns"))
}

test "only the secretary changes a pedigree, and it goes in the history" {
  rule = "only the secretary changes"
  expect refusal("ann", db => amend(edit db, bull => { bull.father_id = none })).contains(rule)
  expect refusal("ann", db => amend(edit db, bull => { bull.born = 2019 })).contains(rule)
  expect refusal("ann", db => amend(edit db, bull => { bull.number = "9" })).contains(rule)
  expect refusal("di", secretary, db => amend(edit db, bull => { bull.father_id = none })) == ""
  expect refusal("di", secretary, db => amend(edit db, bull => { bull.born = 2015 }))
    .contains("born before")

  var struck_out = sample_state()
  change_bull(edit struck_out, "anns", bull => {
    bull.father_id = none
    bull.is_father_ruled_on = true
  })

  expect refusal_from(struck_out, saved_state.fake_tx("ann", today), db => amend(edit db, bull => {
    if each(true, false) { bull.father_id = "sire" } else { bull.is_father_ruled_on = false }
  })).contains(rule)

  unlogged =
    refusal("di", secretary, db => change_bull(edit db, "anns", bull => { bull.father_id = none }))
  expect unlogged.contains("is in the bull's history")
  expect refusal("ann", secretary, db => db.history.remove(("anns", "1"))).contains("never changed")
}

fn end_deal(edit db: State, status: TradeStatus) {
  db.trades.put("deal", Trade { ..a_trade, status })
}

fn depart(edit db: State, bull_id: Str) {
  bull = db.bull(bull_id)
  if bull.standing is :away { return }
  db.departures.put((bull.keeper_id, bull_id), today)
  change_bull(edit db, bull_id, it => { it.stay += 1 })
}

fn move(edit db: State, bull_id: Str, ranch_id: Str) {
  _ = db.services.update((db.bull(bull_id).keeper_id, bull_id), service => { service.last = 2027 })
  depart(edit db, bull_id)
  change_bull(edit db, bull_id, bull => {
    bull.keeper_id = ranch_id
    bull.standing = :on_ranch
    bull.last_trade_id = "deal"
  })

  db.history.put((bull_id, "moved"), an_event)
  first = db.services.get((ranch_id, bull_id))?.first else 2027
  db.services.put((ranch_id, bull_id), Service { first, last: none })
}

const agreed_trade = Trade { ..a_trade, status: :agreed, was_agreed: true }
const half_confirmed = Trade { ..agreed_trade, has_proposer_confirmed: true }
const made_trade = Trade { ..half_confirmed, status: :completed, has_recipient_confirmed: true }

fn agree(edit db: State) {
  db.trades.put("deal", agreed_trade)
  for id in ["anns", "bos"] { set_standing(edit db, id, :on_ranch) }
}

// The deal is agreed, both bulls are tested, and Ann has confirmed.
fn ready_state() -> State {
  var ready = sample_state()
  agree(edit ready)
  ready.trades.put("deal", half_confirmed)
  for id in ["anns", "bos"] {
    for kind in TestKind.all {
      ready.tests.insert((id, kind.name), HealthTest { ..a_test, kind })
    }
  }

  ready
}

fn refusal_when_ready(user_id: Str, make_edit: fn(edit State)) -> Text {
  refusal_from(ready_state(), saved_state.fake_tx(user_id, today), make_edit)
}

fn make_deal(edit db: State) {
  db.trades.put("deal", made_trade)
  move(edit db, "anns", "bo")
  move(edit db, "bos", "ann")
}

test "a proposal's terms never change, and each ranch only speaks for itself" {
  rule = "speaks for itself"
  expect refusal("bo", agree) == ""
  expect refusal_when_ready("bo", make_deal) == ""
  expect refusal("bo", db => db.trades.put("forged", a_trade)).contains(rule)
  expect refusal("bo", db => end_deal(edit db, :withdrawn)).contains(rule)
  expect refusal("ann", db => end_deal(edit db, :declined)).contains(rule)
  expect refusal("ann", agree).contains(rule)
  expect refusal("bo", make_deal).contains(rule)
  expect refusal_when_ready("ann", make_deal).contains(rule)
  expect refusal_when_ready("ann", agree).contains(rule)
  expect refusal("bo", db => db.trades.put("deal", half_confirmed)).contains(rule)
  expect refusal("ann", db => db.trades.put("again", Trade { ..made_trade, status: :open }))
    .contains(rule)
  expect refusal("ann", db => db.trades.remove("deal")).contains(rule)
  expect refusal("ann", db => db.trades.put("deal", Trade { ..a_trade, ended_at: today }))
    .contains(rule)

  other_terms = Trade {
    ..a_trade,
    status: :withdrawn,
    proposer: Side { ranch_id: "ann", bull_id: "sire" },
  }

  expect refusal("ann", db => db.trades.put("deal", other_terms)).contains(rule)

  var declined = sample_state()
  end_deal(edit declined, :declined)
  expect refusal_from(declined, saved_state.fake_tx("bo", today), agree).contains(rule)
  expect refusal_from(declined, saved_state.fake_tx("bo", today), make_deal).contains(rule)
}

test "a trade moves both bulls together, and only if neither has gone elsewhere" {
  rule = "moves both bulls together"
  expect refusal_when_ready("bo", db => {
    db.trades.put("deal", made_trade)
    if each(true, false) { move(edit db, "anns", "bo") } else { move(edit db, "bos", "ann") }
  }).contains(rule)

  var moved_on = ready_state()
  change_bull(edit moved_on, "anns", bull => { bull.keeper_id = "cy" })
  expect refusal_from(moved_on, saved_state.fake_tx("bo", today), make_deal).contains(rule)
}

test "a trade is only agreed in time, which takes both bulls off the exchange and moves neither" {
  rule = "only agreed in time"
  expect refusal_from(sample_state(), saved_state.fake_tx("bo", today + 720h), agree).contains(rule)
  expect refusal("bo", db => {
    agree(edit db)
    set_standing(edit db, each("anns", "bos"), :offered)
  }).contains(rule)
}

test "no trade stays agreed once one of its bulls has left or is offered" {
  expect refusal_when_ready("bo", db => set_standing(edit db, "bos", each(:offered, :away)))
    .contains("no trade stays agreed")
}

test "a trade is made just when both ranches have confirmed, each with both bulls' papers in order" {
  rule = "both ranches have confirmed"
  expect refusal_when_ready("ann", db => {
    make_deal(edit db)
    db.trades.put("deal", Trade { ..half_confirmed, status: :completed })
  }).contains(rule)

  expect refusal_from(ready_state(), saved_state.fake_tx("bo", today + 24h * 61), make_deal)
    .contains(rule)

  var untested = ready_state()
  untested.tests.remove((each("anns", "bos"), each("trich", "soundness")))
  expect refusal_from(untested, saved_state.fake_tx("bo", today), make_deal).contains(rule)
  agree(edit untested)
  expect refusal_from(
    untested,
    saved_state.fake_tx("ann", today),
    db => db.trades.put("deal", half_confirmed),
  ).contains(rule)
}

fn raise_dispute(edit db: State, bull_id: Str) {
  db.disputes.insert("doubt", Dispute { bull_id, author_id: "cy", at: today, complaint: "No" })
}

test "no confirmation outlasts a new dispute about either bull, or about a sire of either herd" {
  expect refusal_when_ready("cy", db => raise_dispute(edit db, "sire")) == ""
  var before = ready_state()
  before.services.remove(("ann", "anns"))
  before.services.insert((each("ann", "bo"), "sire"), Service { first: 2017, last: 2019 })
  if each(true, false) {
    before.trades.put("deal", Trade { ..agreed_trade, has_recipient_confirmed: true })
  }

  bull_id = each("anns", "bos", "sire")
  expect refusal_from(
    before,
    saved_state.fake_tx("cy", today),
    db => raise_dispute(edit db, bull_id),
  ).contains("outlasts a new dispute")
}

test "only such a dispute cancels a confirmation, and it does even if the trade is held up" {
  var before = ready_state()
  before.bulls.insert("cys", a_bull("4", "cy"))
  before.services.insert(("bo", "sire"), since_2022)
  tx = saved_state.fake_tx(each("ann", "bo", "cy"), today + 24h * 61)
  expect refusal_from(before, tx, db => db.trades.put("deal", agreed_trade))
    .contains("speaks for itself")

  (bull_id, trade, is_right) = each(
    ("bos", agreed_trade, true),
    ("cys", agreed_trade, false),
    ("bos", Trade { ..agreed_trade, was_agreed: false }, false),
  )
  reason = refusal_from(before, saved_state.fake_tx("cy", today + 24h * 61), db => {
    raise_dispute(edit db, bull_id)
    db.trades.put("deal", trade)
  })

  expect if is_right { reason == "" } else { reason.contains("speaks for itself") }
}

test "only its two ranches call off a trade, under their own names, and only while it's agreed" {
  rule = "speaks for itself"
  (user_id, signer, is_right) =
    each(("ann", "ann", true), ("bo", "bo", true), ("bo", "ann", false), ("cy", "cy", false))
  status = TradeStatus.called_off(signer, "Lame")
  reason =
    refusal_when_ready(user_id, db => db.trades.put("deal", Trade { ..half_confirmed, status }))
  expect if is_right { reason == "" } else { reason.contains(rule) }
  expect refusal(user_id, db => end_deal(edit db, status)).contains(rule)
}

test "an agreed trade doesn't fall through without its cause" {
  status = each(
    TradeStatus.rancher_disabled("bo"),
    :bull_gone("bos"),
    :record_changed("bos"),
    :failed_trich("bos"),
  )
  expect refusal_from(
    ready_state(),
    saved_state.fake_tx("di", today, secretary),
    db => db.trades.put("deal", Trade { ..half_confirmed, status }),
  ).contains("only falls through")
}

test "a trade takes no bull but its own two, and only as it's completed" {
  expect refusal("bo", db => move(edit db, "anns", "bo")).contains("except by a trade")

  var with_more = ready_state()
  with_more.bulls.insert("cys", a_bull("4", "cy"))
  expect refusal_from(with_more, saved_state.fake_tx("bo", today), db => {
    make_deal(edit db)
    move(edit db, "cys", "bo")
  }).contains("except by a trade")
}

test "no trade is proposed, agreed or confirmed that would put a bull among close kin" {
  var related = sample_state(), ready = ready_state()
  key = each(("bo", "sire"), ("ann", "bos"))
  related.services.insert(key, since_2022)
  ready.services.insert(key, since_2022)
  expect refusal_from(ready, saved_state.fake_tx("bo", today), make_deal).contains("close kin")
  expect refusal_from(related, saved_state.fake_tx("bo", today), agree).contains("close kin")
  expect refusal_from(
    related,
    saved_state.fake_tx("ann", today),
    db => db.trades.put("again", a_trade),
  ).contains("close kin")
}

fn set_standing(edit db: State, id: Str, standing: Standing) {
  change_bull(edit db, id, bull => { bull.standing = standing })
}

test "a trade is only proposed or agreed while both bulls are on offer" {
  rule = "while both bulls are on offer"
  expect refusal("ann", db => db.trades.put("again", a_trade)) == ""

  var before = sample_state()
  set_standing(edit before, each("anns", "bos"), :on_ranch)
  expect refusal_from(before, saved_state.fake_tx("bo", today), agree).contains(rule)
  expect refusal_from(
    before,
    saved_state.fake_tx("ann", today),
    db => db.trades.put("again", a_trade),
  ).contains(rule)

  wrong_ranch = Trade { ..a_trade, recipient: Side { ranch_id: "cy", bull_id: "bos" } }
  expect refusal("ann", db => db.trades.put("again", wrong_ranch)).contains(rule)
}

test "a proposal is dated when it's made" {
  misdated = Trade { ..a_trade, proposed_at: each(today + 1s, today - 1s) }
  expect refusal("ann", db => db.trades.put("again", misdated)).contains("is dated")
}

test "a trade only falls through for the cause that it gives" {
  rule = "only falls through"
  expect refusal(
    each("bo", "cy"),
    db => end_deal(
      edit db,
      each(
        :bull_gone("anns"),
        :offer_ended("anns"),
        :record_changed("anns"),
        :failed_trich("anns"),
      ),
    ),
  ).contains(rule)

  // Ann takes her bull off the exchange, and has to give that as the cause.
  for (status, is_true) in [
    (TradeStatus.offer_ended("anns"), true), (TradeStatus.offer_ended("bos"), false),
    (TradeStatus.bull_gone("anns"), false),
  ] {
    reason = refusal("ann", db => {
      set_standing(edit db, "anns", :on_ranch)
      end_deal(edit db, status)
    })

    expect if is_true { reason == "" } else { reason.contains(rule) }
  }
}

test "no proposal stays open once a bull's record has changed, even one that has expired" {
  (field, now) = (each("number", "born", "father", "breed"), each(today, today + 720h))
  for is_ended in [false, true] {
    reason = refusal_from(sample_state(), saved_state.fake_tx("di", now, secretary), db => {
      change_bull(edit db, "bos", bull => match field {
        "number" => bull.number = "9"
        "born" => bull.born = 2019
        "father" => bull.father_id = "sire"
        else => bull.breed = "Hereford"
      })

      db.history.insert(("bos", "1"), an_event)
      if is_ended { end_deal(edit db, :record_changed("bos")) }
    })

    expect if is_ended { reason == "" } else { reason.contains("no trade stays open") }
  }
}

test "nor does a trade stay agreed" {
  expect refusal_when_ready("bo", db => change_bull(edit db, "bos", it => { it.breed = "Jersey" }))
    .contains("no trade stays open or agreed")
}

test "a breed that's only respelled is no cause to end a trade" {
  expect refusal_when_ready("bo", db => change_bull(edit db, "bos", it => { it.breed = "angus " }))
    == ""
  expect refusal("bo", db => {
    change_bull(edit db, "bos", it => { it.breed = "angus " })
    end_deal(edit db, :record_changed("bos"))
  }).contains("only falls through")
}

test "a new name or another bull's correction is no cause to end a proposal" {
  expect refusal("di", secretary, db => {
    change_bull(edit db, "anns", bull => { bull.name = "Rex" })
    change_bull(edit db, "sire", bull => { bull.breed = "Hereford" })
    end_deal(edit db, :record_changed(each("anns", "sire")))
  }).contains("only falls through")
}

test "a bull who leaves ends nobody else's proposal" {
  var before = sample_state()
  before.bulls.insert("cys", a_bull("4", "cy"))
  expect refusal_from(before, saved_state.fake_tx("cy", today), db => {
    is_sold = each(true, false)
    set_standing(edit db, "cys", if is_sold { :away } else { :on_ranch })
    end_deal(edit db, if is_sold { :bull_gone("cys") } else { :offer_ended("cys") })
  }).contains("only falls through")
}

test "a bull's live proposals all end as he leaves or is taken off the exchange" {
  rule = "live proposals all end"
  standing = each(Standing.away, :on_ranch)
  expect refusal("bo", db => set_standing(edit db, "bos", standing)).contains(rule)
  expect refusal("bo", db => db.bulls.remove("bos")).contains(rule)

  // One that has expired is left as it is.
  expect refusal_from(sample_state(), saved_state.fake_tx("bo", today + 720h), db => {
    if standing is :away { depart(edit db, "bos") }
    set_standing(edit db, "bos", standing)
    db.history.insert(("bos", "moved"), an_event)
  }) == ""

  var with_two = sample_state()
  with_two.trades.insert("again", a_trade)
  expect refusal_from(with_two, saved_state.fake_tx("bo", today), agree).contains(rule)
}

test "a trade drops no sire, even from the herd of the ranch that completes it" {
  var before = ready_state()
  before.bulls.insert("older", Bull { ..a_bull("4", "bo"), standing: :away })
  for id in ["bos", "older"] { before.services.insert(("bo", id), since_2022) }
  expect refusal_from(before, saved_state.fake_tx("bo", today), make_deal) == ""
  expect refusal_from(before, saved_state.fake_tx("bo", today), db => {
    make_deal(edit db)
    db.services.remove(("bo", each("bos", "older")))
  }).contains("drops no sire")
}

// Ann sells her bull, and leaves him listed with those years.
fn sell(edit db: State, years: Service?) {
  depart(edit db, "anns")
  change_bull(edit db, "anns", bull => { bull.standing = :away })
  db.history.insert(("anns", "moved"), an_event)
  end_deal(edit db, :bull_gone("anns"))
  db.services.remove(("ann", "anns"))
  if years is some(service) { db.services.insert(("ann", "anns"), service) }
}

fn take_in(edit db: State, years: Service?) {
  change_bull(edit db, "sire", bull => {
    bull.keeper_id = "cy"
    bull.standing = :on_ranch
  })

  db.history.insert(("sire", "moved"), an_event)
  end_request(edit db, :approved("ann"))
  if years is some(service) { db.services.insert(("cy", "sire"), service) }
}

test "a bull's service begins as he comes, and ends but stays on record as he leaves" {
  rule = "service begins as he comes"
  expect refusal("ann", db => sell(edit db, Service { first: 2022, last: 2027 })) == ""
  for years in [
    none,
    some(since_2022),
    Service { first: 2022, last: 2026 },
    Service { first: 2023, last: 2027 },
  ] {
    expect refusal("ann", db => sell(edit db, years)).contains(rule)
  }

  expect refusal("ann", db => take_in(edit db, Service { first: 2027, last: none })) == ""
  for years in [none, some(since_2022), Service { first: 2027, last: 2027 }] {
    expect refusal("ann", db => take_in(edit db, years)).contains(rule)
  }
}

test "each of a bull's moves is in his history" {
  rule = "moves is in his history"
  expect refusal_when_ready("bo", db => {
    make_deal(edit db)
    db.history.remove((each("anns", "bos"), "moved"))
  }).contains(rule)

  expect refusal("ann", db => {
    sell(edit db, Service { first: 2022, last: 2027 })
    db.history.remove(("anns", "moved"))
  }).contains(rule)
}

test "every ranch that a bull has left stays on record, and no other does" {
  rule = "has left stays on record"
  expect refusal_when_ready("bo", db => {
    make_deal(edit db)
    db.departures.remove(each(("ann", "anns"), ("bo", "bos")))
  }).contains(rule)

  key = each(("ann", "anns"), ("ann", "sire"), ("ann", "bos"))
  expect refusal("ann", db => db.departures.put(key, today)).contains(rule)

  var before = sample_state()
  before.departures.insert(key, today)
  expect refusal_from(
    before,
    saved_state.fake_tx("ann", today, secretary),
    db => db.departures.remove(key),
  ).contains(rule)
}

test "no bull serves a herd before he's born" {
  rule = "before he's born"
  key = each(("ann", "anns"), ("ann", "bos"))
  expect refusal("ann", db => db.services.put(key, Service { first: 2020, last: none })) == ""
  expect refusal("ann", db => db.services.put(key, Service { first: 2019, last: none }))
    .contains(rule)
  expect refusal("di", secretary, db => amend(edit db, bull => { bull.born = 2022 })) == ""
  expect refusal("di", secretary, db => amend(edit db, bull => { bull.born = 2023 })).contains(rule)
}

test "no year of birth or of service is saved before it has come" {
  rule = "before it has come"
  key = each(("ann", "anns"), ("ann", "bos"))
  expect refusal("ann", db => db.services.put(key, Service { first: 2026, last: 2027 })) == ""
  for years in [
    Service { first: 2028, last: none },
    Service { first: 2028, last: 2028 },
    Service { first: 2022, last: 2028 },
  ] {
    expect refusal("ann", db => db.services.put(key, years)).contains(rule)
  }

  expect refusal("ann", db => db.bulls.put("calf", Bull { ..a_bull("4", "ann"), born: 2027 })) == ""
  expect refusal("ann", db => db.bulls.put("calf", Bull { ..a_bull("4", "ann"), born: 2028 }))
    .contains(rule)
}

test "only a trade's two ranches write about it, and no message is changed" {
  rule = "no message is changed"
  hello = Private("deal", Message { author_id: "ann", at: today, text: "Hello" })
  expect refusal(each("ann", "bo"), db => db.messages.put(("deal", "1"), hello)) == ""
  expect refusal("cy", secretary, db => db.messages.put(("deal", "1"), hello)).contains(rule)

  var said = sample_state()
  said.messages.insert(("deal", "1"), hello)
  expect refusal_from(
    said,
    saved_state.fake_tx("ann", today),
    db => db.messages.remove(("deal", "1")),
  ).contains(rule)
}

test "only the secretary rules on a dispute, and only its author raises or withdraws it" {
  rule = "rules on a dispute"
  raised = Dispute { bull_id: "anns", author_id: "bo", at: today, complaint: "Wrong father" }

  expect refusal("bo", db => db.disputes.put("1", raised)) == ""
  expect refusal("cy", db => db.disputes.put("1", raised)).contains(rule)

  var disputed = sample_state()
  disputed.disputes.insert("1", raised)
  ruled = Dispute {
    ..raised,
    ruling: Ruling { secretary_id: "ann", at: today, is_corrected: false, reason: "No" },
  }

  (as_rancher, as_secretary) =
    (saved_state.fake_tx("ann", today), saved_state.fake_tx("ann", today, secretary))
  expect refusal_from(disputed, as_secretary, db => db.disputes.put("1", ruled)) == ""
  expect refusal_from(disputed, as_rancher, db => db.disputes.put("1", ruled)).contains(rule)
  expect refusal_from(disputed, saved_state.fake_tx("ann", today), db => db.disputes.remove("1"))
    .contains(rule)
}

test "a ranch only asks for itself, and for another's bull who is on no ranch" {
  rule = "makes its own request"
  bos = Request { ..a_request, ranch_id: "bo" }
  expect refusal("bo", db => db.requests.put("new", bos)) == ""
  (user_id, request) = each(
    ("cy", bos),
    ("bo", Request { ..bos, bull_id: "anns" }),
    ("bo", Request { ..bos, status: :approved("ann") }),
    ("ann", Request { ..bos, ranch_id: "ann" }),
  )
  expect refusal(user_id, db => db.requests.put("new", request)).contains(rule)
}

test "a request ends once, and as its ending says" {
  rule = "as its ending says"
  expect refusal("ann", db => end_request(edit db, :refused("ann"))) == ""
  expect refusal("cy", db => end_request(edit db, :withdrawn)) == ""
  expect refusal("cy", secretary, db => end_request(edit db, :refused("cy"))).contains(rule)
  expect refusal("bo", db => end_request(edit db, :refused("bo"))).contains(rule)
  expect refusal("ann", db => approve(edit db, "bo")).contains(rule)
  expect refusal("cy", db => db.requests.remove("plea")).contains(rule)
  moved = Request { ..a_request, bull_id: "bos", status: :withdrawn }
  expect refusal("cy", db => db.requests.put("plea", moved)).contains(rule)

  status =
    each(RequestStatus.approved("ann"), :refused("bo"), :withdrawn, :bull_taken_in, :bull_deleted)
  expect refusal("ann", db => end_request(edit db, status)).contains(rule)

  var withdrawn = sample_state()
  end_request(edit withdrawn, :withdrawn)
  for later in [RequestStatus.waiting, :refused("ann")] {
    expect refusal_from(
      withdrawn,
      saved_state.fake_tx("ann", today),
      db => end_request(edit db, later),
    ).contains(rule)
  }
}

test "a bull on no ranch only goes to a new keeper who has asked for him" {
  expect refusal("ann", db => {
    move(edit db, "sire", "bo")
    end_request(edit db, :bull_taken_in)
  }).contains("has asked for him")
}

test "a bull's requests all end as he comes to a ranch or is deleted" {
  expect refusal("ann", db => {
    if each(true, false) { move(edit db, "sire", "ann") } else { db.bulls.remove("sire") }
  }).contains("requests all end")
}

test "only the ranch where a bull stands records a test, and it's never edited or deleted" {
  rule = "never edited or deleted"
  expect refusal("ann", db => db.tests.put(("anns", "1"), a_test)) == ""
  (user_id, bull_id) = each(("ann", "bos"), ("ann", "sire"), ("bo", "bos"))
  expect refusal(user_id, secretary, db => db.tests.put((bull_id, "1"), a_test)).contains(rule)

  var before = sample_state()
  before.tests.insert(("anns", "1"), a_test)
  expect refusal_from(before, saved_state.fake_tx(user_id, today, secretary), db => {
    db.tests.remove(("anns", "1"))
    if each(true, false) {
      db.tests.put(("anns", "1"), HealthTest { ..a_test, vet: "Dr. No" })
    }
  }).contains(rule)
}

test "no test is dated in the future, or before the bull's year of birth" {
  (text, is_right) =
    each(("2019-12-31", false), ("2020-01-01", true), ("2027-03-01", true), ("2027-03-02", false))
  dated = HealthTest { ..a_test, date: time.Date.parse(text) else panic("it's a date") }
  reason = refusal("ann", db => db.tests.put(("anns", "1"), dated))
  expect if is_right { reason == "" } else { reason.contains("no test is dated") }
}

test "only a secretary who isn't his keeper strikes out a test, and that's never undone" {
  rule = "strikes out a test"
  var before = sample_state()
  before.tests.insert(("anns", "1"), a_test)
  (user_id, role, signer, is_right) = each(
    ("di", secretary, "di", true),
    ("di", 0, "di", false),
    ("di", secretary, "cy", false),
    ("ann", secretary, "ann", false),
  )
  tx = saved_state.fake_tx(user_id, today, role)
  struck = HealthTest { ..a_test, strike: Strike { secretary_id: signer, reason: "No" } }
  reason = refusal_from(before, tx, db => db.tests.put(("anns", "1"), struck))
  expect if is_right { reason == "" } else { reason.contains(rule) }

  before.tests.put(("anns", "1"), struck)
  expect refusal_from(
    before,
    saved_state.fake_tx(user_id, today, role),
    db => db.tests.put(("anns", "1"), a_test),
  ).contains(rule)
}

test "nobody strikes out a test that they recorded, but one that they once did stays so" {
  tx = saved_state.fake_tx("di", today, secretary)
  own = HealthTest { ..a_test, author_id: "di" }
  struck = HealthTest { ..own, strike: Strike { secretary_id: "di", reason: "No" } }
  var before = sample_state()
  before.tests.insert(("anns", "1"), own)
  expect refusal_from(before, tx, db => db.tests.put(("anns", "1"), struck))
    .contains("a test that they recorded")

  before.tests.put(("anns", "1"), struck)
  before.tests.insert(("anns", "2"), a_test)
  another = HealthTest { ..struck, author_id: "ann" }
  later = saved_state.fake_tx("di", today, secretary)
  expect refusal_from(before, later, db => db.tests.put(("anns", "2"), another)) == ""
}

test "a test belongs to the stay that it was recorded in, which ends just as the bull leaves" {
  rule = "belongs to the stay"
  expect refusal("ann", db => db.tests.put(("anns", "1"), HealthTest { ..a_test, stay: 1 }))
    .contains(rule)
  expect refusal("ann", db => change_bull(edit db, "anns", bull => { bull.stay = 1 }))
    .contains(rule)
  expect refusal("ann", db => {
    sell(edit db, Service { first: 2022, last: 2027 })
    change_bull(edit db, "anns", bull => { bull.stay = 0 })
  }).contains(rule)
}

test "a failed trich test ends a bull's offer and his trades, and he isn't offered while it stands" {
  rule = "a failed trich test ends"
  failure = HealthTest { ..a_test, outcome: :failed }
  (ends_offer, ends_deal) = (each(false, true), each(false, true))
  reason = refusal_from(sample_state(), saved_state.fake_tx("ann", today + 720h), db => {
    db.tests.put(("anns", "1"), failure)
    if ends_offer { set_standing(edit db, "anns", :on_ranch) }
    if ends_deal { end_deal(edit db, :failed_trich("anns")) }
  })

  expect if ends_offer and ends_deal { reason == "" } else { reason.contains(rule) }

  var before = sample_state()
  before.tests.insert(("anns", "1"), failure)
  set_standing(edit before, "anns", :on_ranch)
  expect refusal_from(
    before,
    saved_state.fake_tx("ann", today),
    db => set_standing(edit db, "anns", :offered),
  ).contains(rule)
}
