// What the secretary does about a pedigree. `Staff` refuses anyone else.
import calls { Edit, Seen }
import server/backend { Staff, Tx }
import ./access
import ./cards { BullCard }
import ./herd_rules
import ./pedigrees
import ./records { Bull, BullNumber, Dispute, Reason, Ruling, Year }
import ./setbacks
import ./sires
import ./state { State }

// `father_id` is none if he's unknown.
pub data Pedigree { number: BullNumber, born: Year, father_id: Text? }

// Settles just the dispute that's named, if any. Another about the same bull may raise a point that
// the secretary hasn't read yet.
export mutation correct(
  _: Staff,
  edit db: State,
  edit tx: Tx,
  bull_id: Text,
  dispute_id: Text?,
  change: Edit<Pedigree>,
  reason: Reason,
) -> Pedigree {
  // Only pedigrees can stand in the way of a correction, and the secretary can correct those too.
  // So no ranch can block one by what it says about its own herd.
  claim succeeds
    == (asked_for(old db, bull_id, change) is some(asked)
      and may_settle(old db, dispute_id, bull_id)
      and fits_other_pedigrees(old db, bull_id, asked, (old tx).now))
  claim if succeeds {
    result == asked_for(old db, bull_id, change) and result == saved_pedigree(db, bull_id)
  }

  // Every herd's years follow his new year of birth, whichever way it went.
  claim if succeeds and (old db).bulls.row(bull_id)?.born != result.born {
    every ranch_id: Text {
      if (old db).services.row((ranch_id, bull_id)) is some(had) {
        db.services.row((ranch_id, bull_id)) is some(service)
          and herd_rules.follows_birth(had, service, result.born, records.year_of((old tx).now))
      }
    }
  }

  bull = access.bull(db, bull_id)
  if dispute_id is some(id) { settle(edit db, tx, id, bull_id, reason, is_corrected: true) }

  was = Pedigree { number: bull.number, born: bull.born, father_id: bull.father_id }
  new = change.over(was)
  if new == was {
    fail calls.invalid("You haven't changed anything in his pedigree.")
  }

  check_fits(db, bull_id, new, tx.now)

  db.bulls.put(bull_id, Bull {
    ..bull,
    number: new.number,
    born: new.born,
    father_id: new.father_id,
    is_father_ruled_on: bull.is_father_ruled_on or new.father_id != was.father_id,
  })

  setbacks.end_trades(edit db.trades, tx.now, bull_id, :record_changed(bull_id))
  has_moved_years = new.born != was.born
    and sires.follow_birth(edit db.services, bull_id, new.born, records.year_of(tx.now))
  years: Text = if not has_moved_years {
    ""
  } else if new.born > was.born {
    " Earlier years of service were moved to {new.born}."
  } else {
    " Years of service that had been moved up were moved back."
  }

  // older_data.stet looks for these first words in older lines. Read it before rewording this.
  db.add_event(
    edit tx,
    bull_id,
    "The secretary changed {differences(db, was, new)}.{years} {reason}",
  )
  new
}

// Closes a dispute, and leaves the pedigree as the secretary saw it.
export mutation uphold(
  _: Staff,
  edit db: State,
  edit tx: Tx,
  dispute_id: Text,
  seen: Seen<BullCard>,
  reason: Reason,
) {
  settle(edit db, tx, dispute_id, seen.value.id, reason, is_corrected: false)
  cards.check_unchanged(db, seen)
}

fn settle(edit db: State, tx: Tx, id: Str, bull_id: Str, reason: Reason, is_corrected: Bool) {
  dispute = access.open_dispute(db, id)
  if dispute.bull_id != bull_id { fail calls.invalid("That dispute is about another bull.") }
  ruling = Ruling { secretary_id: tx.user_id, at: tx.now, is_corrected, reason }
  db.disputes.put(id, Dispute { ..dispute, ruling })
}

fn check_fits(db: State, bull_id: Str, pedigree: Pedigree, now: Moment) {
  pedigrees.check_number(db, bull_id, pedigree.number, "number")
  pedigrees.check_not_future(pedigree.born, now, "born")
  pedigrees.check_born(db, bull_id, pedigree.born, "born")
  father_id = pedigree.father_id else return
  if father_id == bull_id {
    fail calls.invalid("A bull can't be his own father.", field: "father_id")
  }

  pedigrees.check_father(db, father_id, pedigree.born, "father_id")
}

fn differences(db: State, was: Pedigree, new: Pedigree) -> Text {
  var parts = List<Text>()
  if new.father_id != was.father_id {
    parts.push("his father from {father_name(db, was)} to {father_name(db, new)}")
  }

  if new.born != was.born {
    parts.push("his year of birth from {was.born} to {new.born}")
  }

  if new.number != was.number { parts.push("his number from {was.number} to {new.number}") }
  parts.join(", and ")
}

fn father_name(db: State, pedigree: Pedigree) -> Text {
  father = db.bull(pedigree.father_id else return "unknown")
  "{father.name} ({father.number})"
}

// ## What it takes for a correction to go through

spec fn saved_pedigree(db: State, bull_id: Str) -> Pedigree? {
  bull = try db.bulls.row(bull_id)
  Pedigree { number: bull.number, born: bull.born, father_id: bull.father_id }
}

// It's none if the secretary's screen is out of date, or they've changed nothing.
spec fn asked_for(db: State, bull_id: Str, change: Edit<Pedigree>) -> Pedigree? {
  was = try saved_pedigree(db, bull_id)
  new = change.over(was) catch _ { return none }
  if new == was { none } else { new }
}

spec fn may_settle(db: State, dispute_id: Text?, bull_id: Str) -> Bool {
  id = dispute_id else return true
  db.disputes.row(id) is some(dispute) and dispute.bull_id == bull_id and dispute.ruling is none
}

// His number is his alone, and he was born after his father and before his sons.
spec fn fits_other_pedigrees(db: State, bull_id: Str, pedigree: Pedigree, now: Moment) -> Bool {
  pedigree.born <= records.year_of(now)
    and (if pedigree.father_id is some(id) {
      id != bull_id and db.bulls.row(id) is some(father) and father.born < pedigree.born
    })
    and (every id: Text {
      if db.bulls.row(id) is some(other) {
        (id == bull_id or records.number_key(other.number) != records.number_key(pedigree.number))
          and (other.father_id != bull_id or pedigree.born < other.born)
      }
    })
}
