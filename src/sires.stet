// A rancher's record of which bulls have served their herd, and when.
import calls { Edit, Seen }
import server/backend { Tx }
import server/store
import ./access
import ./cards { Years }
import ./pedigrees
import ./records { Bull, Service, Year }
import ./state { ServiceIndexes, State }

pub type Services = store.Table<(Text, Text), Service, store.InMemory, ServiceIndexes>

// For a bull who is already in the herd book, such as one that was leased or bought.
export mutation add(edit db: State, edit tx: Tx, bull_id: Text, years: Years) {
  start_record(edit db, tx, bull_id, years)
}

export mutation change_years(
  edit db: State,
  edit tx: Tx,
  bull_id: Text,
  change: Edit<Years>,
) -> Years {
  years = change.over(cards.years_of(access.own_service(db, tx.user_id, bull_id)))
  db.services.put((tx.user_id, bull_id), checked(years, db.bull(bull_id), tx.now))
  years
}

// For a bull who was listed by mistake.
export mutation remove(edit db: State, edit tx: Tx, bull_id: Text, seen: Seen<Years>) {
  seen.check_unchanged(cards.years_of(access.own_service(db, tx.user_id, bull_id)))
  db.services.remove((tx.user_id, bull_id))
}

pub fn start_record(edit db: State, tx: Tx, bull_id: Str, years: Years) {
  _ = access.required_ranch(db, tx.user_id)
  bull = access.bull(db, bull_id)
  if db.services.has((tx.user_id, bull_id)) {
    fail calls.invalid("{bull.name} is already listed among your herd's sires.")
  }

  db.services.insert((tx.user_id, bull_id), checked(years, bull, tx.now))
}

// For a bull who has turned out to be younger than some herd's years for him allow. He stays among
// its sires, so his kin are still kept from it. Returns whether any year was moved.
pub fn move_years_up(edit services: Services, bull_id: Str, born: Year) -> Bool {
  claim every key: (Text, Text) {
    services.row(key) == if_moved_up(key, (old services).row(key), bull_id, born)
  }

  keys = services.all_with_key(it => it.bull, bull_id).keys()
  var has_moved = false
  for done, key in keys {
    invariant every other: (Text, Text) {
      services.row(other)
        == if keys[..done].has(other) {
          if_moved_up(other, (old services).row(other), bull_id, born)
        } else {
          (old services).row(other)
        }
    }

    if services.get(key) is some(service) and service.first < born {
      services.put(key, Service { first: born, last: service.last.map(last => max(last, born)) })
      has_moved = true
    }
  }

  has_moved
}

// What a row becomes when that bull's years are moved up.
spec fn if_moved_up(key: (Text, Text), row: Service?, bull_id: Str, born: Year) -> Service? {
  service = try row
  if key.1 != bull_id { return service }
  Service { first: max(service.first, born), last: service.last.map(last => max(last, born)) }
}

fn checked(years: Years, bull: Bull, now: Moment) -> Service {
  Years { first_year, last_year } = years
  if first_year < bull.born {
    fail calls.invalid("{bull.name} wasn't born until {bull.born}.", field: "first_year")
  }

  pedigrees.check_not_future(first_year, now, "first_year")
  if last_year is some(last) {
    if last < first_year {
      fail calls.invalid("His last year can't be before his first.", field: "last_year")
    }

    pedigrees.check_not_future(last, now, "last_year")
  }

  Service { first: first_year, last: last_year }
}
