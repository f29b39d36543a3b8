// Recording a bull's health tests, and striking one out.
import calls
import time
import server/backend { Staff, Tx }
import ./access
import ./records { Bull, HealthTest, Outcome, Reason, Strike, TestKind, VetName }
import ./setbacks
import ./state { State }

pub data NewTest { kind: TestKind, date: time.Date, outcome: Outcome, vet: VetName }

// Returns the test's id.
export mutation record(edit db: State, edit tx: Tx, bull_id: Text, new: NewTest) -> Text {
  bull = access.bull_to_change(db, access.writer(tx), bull_id, :record_test)
  NewTest { kind, date, outcome, vet } = new
  if date > time.date(tx.now) {
    fail calls.invalid("That day hasn't come yet, in UTC.", field: "date")
  }

  if date.year < bull.born {
    fail calls.invalid("{bull.name} wasn't born until {bull.born}.", field: "date")
  }

  id = tx.new_id()
  db.tests.insert((bull_id, id), HealthTest {
    kind,
    date,
    outcome,
    vet,
    author_id: tx.user_id,
    stay: bull.stay,
  })

  if kind is :trich and outcome is :failed {
    db.bulls.put(bull_id, Bull { ..bull, standing: :on_ranch })
    setbacks.end_trades(edit db.trades, tx.now, bull_id, :failed_trich(bull_id))
  }

  id
}

export mutation strike_out(
  _: Staff,
  edit db: State,
  edit tx: Tx,
  bull_id: Text,
  id: Text,
  reason: Reason,
) {
  test = access.test_to_strike(db, access.writer(tx), bull_id, id)
  db.tests.put((bull_id, id), HealthTest {
    ..test,
    strike: Strike { secretary_id: tx.user_id, reason },
  })
}
