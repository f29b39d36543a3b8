import ./messages { takes_messages }
import ./records { Event }
import ./sample { a_trade, half_confirmed, today }

test "a bull's history shows whether his pedigree changed after a proposal" {
  (summary, is_pedigree) = each(
    ("The secretary changed his year of birth from 2022 to 2018. DNA.", true),
    ("His father was named as Zeus.", true),
    ("Renamed from Cash to The secretary changed.", false),
  )

  var db = State {}
  db.history.insert(("cash", "2"), Event { at: Clock.now(), author_id: "sue", summary })
  expect has_newer_pedigree(db, "cash", "1") == is_pedigree
  expect not has_newer_pedigree(db, "cash", "3")
  expect not has_newer_pedigree(db, "boone", "1")
}

test "a trade that was made on its acceptance takes messages, and one that was declined doesn't" {
  expect takes_messages(Trade { ..a_trade, status: :completed }, today)
  expect not takes_messages(Trade { ..a_trade, status: :declined }, today)
}

test "a confirmation that was given again counts, though its row still names the dispute" {
  trade = Trade { ..half_confirmed, proposer_canceled_over: "Cash" }
  expect trade.confirmation("ann") is :given and trade.confirmation("bo") is :not_given
}
