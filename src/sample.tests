// A small State, and edits to it, for the tests that break each stored rule on purpose. The
// mutations never do, so nothing else would notice if a rule were weakened or removed.
import time
import server/saved_state
import ./records {
  Bull, BullNumber, Event, HealthTest, Ranch, Request, RequestStatus, Service, Side, Standing,
  TestKind, Trade, TradeStatus,
}
import ./roles { Role }
import ./state { State }

// ## Rows

pub const today = time.parse("2027-03-01T09:00:00Z") else panic("it's a time")
pub const secretary = Role.secretary.rank()
pub const a_ranch = Ranch { name: "Bar K", place: "Ely", heifer_age: :yearling }
pub const since_2022 = Service { first: 2022, last: none }
pub const an_event = Event { at: today, author_id: "ann", summary: "It happened." }
pub const a_request = Request { bull_id: "sire", bull_name: "Bull", ranch_id: "cy", at: today }

pub const a_test = HealthTest {
  kind: :trich,
  date: time.date(today),
  outcome: :passed,
  vet: "Dr. Lee",
  author_id: "ann",
  stay: 0,
}

pub const a_trade = Trade {
  proposer: Side { ranch_id: "ann", bull_id: "anns" },
  recipient: Side { ranch_id: "bo", bull_id: "bos" },
  proposed_at: today,
}

pub const agreed_trade = Trade { ..a_trade, status: :agreed, was_agreed: true }
pub const half_confirmed = Trade { ..agreed_trade, has_proposer_confirmed: true }
pub const made_trade = Trade { ..half_confirmed, status: :completed, has_recipient_confirmed: true }

pub fn a_bull(number: BullNumber, keeper_id: Str) -> Bull {
  Bull {
    name: "Bull",
    breed: "Angus",
    number,
    born: 2020,
    father_id: none,
    keeper_id,
    standing: :offered,
  }
}

// ## States

// Ann has proposed her bull "anns", who is by "sire", for Bo's "bos". Cy has asked for "sire", who
// is away.
pub fn sample_state() -> State {
  var sample = State {}
  for id in ["ann", "bo", "cy"] { sample.ranches.insert(id, a_ranch) }
  sample.bulls.insert("sire", Bull { ..a_bull("1", "ann"), born: 2015, standing: :away })
  sample.bulls.insert("anns", Bull { ..a_bull("2", "ann"), father_id: "sire" })
  sample.bulls.insert("bos", a_bull("3", "bo"))
  sample.services.insert(("ann", "anns"), since_2022)
  sample.history.insert(("anns", "1"), an_event)
  sample.trades.insert("deal", a_trade)
  sample.requests.insert("plea", a_request)
  sample
}

// The deal is agreed, both bulls are tested, and Ann has confirmed.
pub fn ready_state() -> State {
  var ready = sample_state()
  agree(edit ready)
  ready.trades.put("deal", half_confirmed)
  for id in ["anns", "bos"] {
    for kind in TestKind.all {
      ready.tests.insert((id, kind.name), HealthTest { ..a_test, kind })
    }
  }

  ready
}

// ## Running the rules

// Returns the name of the first rule that stops `user_id` from making this edit to the sample, or
// "".
pub fn refusal(user_id: Str, role: Int = 0, make_edit: fn(edit State)) -> Text {
  refusal_from(sample_state(), saved_state.fake_tx(user_id, today, role), make_edit)
}

pub fn refusal_when_ready(user_id: Str, make_edit: fn(edit State)) -> Text {
  refusal_from(ready_state(), saved_state.fake_tx(user_id, today), make_edit)
}

pub fn refusal_from(before: State, take tx: saved_state.Tx, make_edit: fn(edit State)) -> Text {
  var after = copy before
  make_edit(edit after)
  saved_state.run_rules(before, after, edit tx)
  if tx.broken_rule is some(rule) { "{rule.text()}" } else { "" }
}

// ## Edits

pub fn change_bull(edit db: State, id: Str, change: fn(edit Bull)) {
  _ = db.bulls.update(id, change)
}

pub fn set_standing(edit db: State, id: Str, standing: Standing) {
  change_bull(edit db, id, bull => { bull.standing = standing })
}

// Changes Ann's bull and writes in his history. A new pedigree ends the proposal for him.
pub fn amend(edit db: State, change: fn(edit Bull)) {
  was = db.bull("anns")
  change_bull(edit db, "anns", change)
  db.history.insert(("anns", "2"), an_event)
  bull = db.bull("anns")
  if (bull.number, bull.born, bull.father_id) != (was.number, was.born, was.father_id) {
    end_deal(edit db, :record_changed("anns"))
  }
}

pub fn depart(edit db: State, bull_id: Str) {
  bull = db.bull(bull_id)
  if bull.standing is :away { return }
  db.departures.put((bull.keeper_id, bull_id), today)
  change_bull(edit db, bull_id, it => { it.stay += 1 })
}

pub fn move(edit db: State, bull_id: Str, ranch_id: Str) {
  _ = db.services.update((db.bull(bull_id).keeper_id, bull_id), service => { service.last = 2027 })
  depart(edit db, bull_id)
  change_bull(edit db, bull_id, bull => {
    bull.keeper_id = ranch_id
    bull.standing = :on_ranch
    bull.last_trade_id = "deal"
  })

  db.history.put((bull_id, "moved"), an_event)
  first = db.services.get((ranch_id, bull_id))?.first else 2027
  db.services.put((ranch_id, bull_id), Service { first, last: none })
}

// Ann sells her bull, and leaves him listed with those years.
pub fn sell(edit db: State, years: Service?) {
  depart(edit db, "anns")
  change_bull(edit db, "anns", bull => { bull.standing = :away })
  db.history.insert(("anns", "moved"), an_event)
  end_deal(edit db, :bull_gone("anns"))
  db.services.remove(("ann", "anns"))
  if years is some(service) { db.services.insert(("ann", "anns"), service) }
}

pub fn end_deal(edit db: State, status: TradeStatus) {
  db.trades.put("deal", Trade { ..a_trade, status })
}

pub fn agree(edit db: State) {
  db.trades.put("deal", agreed_trade)
  for id in ["anns", "bos"] { set_standing(edit db, id, :on_ranch) }
}

pub fn make_deal(edit db: State) {
  db.trades.put("deal", made_trade)
  move(edit db, "anns", "bo")
  move(edit db, "bos", "ann")
}

pub fn end_request(edit db: State, status: RequestStatus) {
  db.requests.put("plea", Request { ..a_request, status })
}
