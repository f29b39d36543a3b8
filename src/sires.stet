// A rancher's record of which bulls have served their herd, and when.
import calls { Edit, Seen }
import server/backend { Tx }
import server/store
import ./access
import ./cards { Years }
import ./pedigrees
import ./records { Bull, Service, Year }
import ./state { ServiceIndexes, State }

pub type Services = store.Table<(Text, Text), Service, store.InMemory, ServiceIndexes>

// For a bull who is already in the herd book, such as one that was leased or bought.
export mutation add(edit db: State, edit tx: Tx, bull_id: Text, years: Years) {
  start_record(edit db, tx, bull_id, years)
}

export mutation change_years(
  edit db: State,
  edit tx: Tx,
  bull_id: Text,
  change: Edit<Years>,
) -> Years {
  saved = access.own_service(db, tx.user_id, bull_id)
  years = change.over(cards.years_of(saved))
  new = checked(years, db.bull(bull_id), tx.now)
  db.services.put((tx.user_id, bull_id), saved.with_years(new.first, new.last))
  years
}

// For a bull who was listed by mistake.
export mutation remove(edit db: State, edit tx: Tx, bull_id: Text, seen: Seen<Years>) {
  seen.check_unchanged(cards.years_of(access.own_service(db, tx.user_id, bull_id)))
  db.services.remove((tx.user_id, bull_id))
}

pub fn start_record(edit db: State, tx: Tx, bull_id: Str, years: Years) {
  _ = access.required_ranch(db, tx.user_id)
  bull = access.bull(db, bull_id)
  if db.services.has((tx.user_id, bull_id)) {
    fail calls.invalid("{bull.name} is already listed among your herd's sires.")
  }

  db.services.insert((tx.user_id, bull_id), checked(years, bull, tx.now))
}

// For a bull whose year of birth has been corrected. If he's now younger than some herd's years for
// him allow, he stays among its sires, so his kin are still kept from it. Returns whether any year
// was moved.
pub fn follow_birth(edit services: Services, bull_id: Str, born: Year, this_year: Year) -> Bool {
  claim every key: (Text, Text) {
    services.row(key) == if_followed(key, (old services).row(key), bull_id, born, this_year)
  }

  keys = services.all_with_key(it => it.bull, bull_id).keys()
  var has_moved = false
  for done, key in keys {
    invariant every other: (Text, Text) {
      services.row(other)
        == if keys[..done].has(other) {
          if_followed(other, (old services).row(other), bull_id, born, this_year)
        } else {
          (old services).row(other)
        }
    }

    service = services.get(key) else panic("an index has just listed it")
    new = service.for_birth(born, this_year)
    if new != service {
      services.put(key, new)
      has_moved = true
    }
  }

  has_moved
}

// What a row becomes when that bull's years follow his birth.
spec fn if_followed(
  key: (Text, Text),
  row: Service?,
  bull_id: Str,
  born: Year,
  this_year: Year,
) -> Service? {
  service = try row
  if key.1 == bull_id { service.for_birth(born, this_year) } else { service }
}

fn checked(years: Years, bull: Bull, now: Moment) -> Service {
  Years { first_year, last_year } = years
  if first_year < bull.born {
    fail calls.invalid("{bull.name} wasn't born until {bull.born}.", field: "first_year")
  }

  pedigrees.check_not_future(first_year, now, "first_year")
  if last_year is some(last) {
    if last < first_year {
      fail calls.invalid("His last year can't be before his first.", field: "last_year")
    }

    pedigrees.check_not_future(last, now, "last_year")
  }

  Service { first: first_year, last: last_year }
}
