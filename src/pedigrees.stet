// The checks on a bull's number, year of birth and father. Each refusal names the field to mend.
import calls
import ./records { BullNumber, Year }
import ./state { State }

// A second record of one bull would hide his kin, so no two may share a number.
pub fn check_number(db: State, id: Str, number: BullNumber, field: Str) {
  (other_id, other) = db.bulls.find(it => it.number, records.number_key(number)) else return
  if other_id != id {
    fail calls.invalid("{other.name} is already in the herd book with that number.", field: field)
  }
}

pub fn check_not_future(year: Year, now: Moment, field: Str) {
  if year > records.year_of(now) { fail calls.invalid("{year} hasn't come yet.", field: field) }
}

pub fn check_father(db: State, father_id: Str, son_born: Year, field: Str) {
  father = db.bulls.get(father_id)
    else fail calls.invalid("That bull is no longer in the herd book.", field: field)
  if father.born >= son_born {
    fail calls.invalid(
      "{father.name} was born in {father.born}, so he can't be the father of a bull born in {son_born}.",
      field: field,
    )
  }
}

// A new year of birth has to come before his sons'.
pub fn check_born(db: State, id: Str, born: Year, field: Str) {
  claim succeeds == every son_id: Text {
    if db.bulls.row(son_id) is some(son) and son.father_id == id { born < son.born }
  }

  if db.sons_of(id).first_where(((_, it)) => it.born <= born) is some((_, son)) {
    fail calls.invalid(
      "His son {son.name} was born in {son.born}, so he must be older.",
      field: field,
    )
  }
}
