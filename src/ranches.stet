// A rancher's own ranch.
import calls { Edit }
import server/backend { Tx, User }
import ./access
import ./records { HeiferAge, Place, Ranch, RanchName }
import ./state { State }

pub data RanchDetails { name: RanchName, place: Place, heifer_age: HeiferAge = :yearling }

fn details_of(ranch: Ranch) -> RanchDetails {
  RanchDetails { name: ranch.name, place: ranch.place, heifer_age: ranch.heifer_age }
}

fn ranch_from(details: RanchDetails) -> Ranch {
  Ranch { name: details.name, place: details.place, heifer_age: details.heifer_age }
}

export query mine(user: User, db: State) -> RanchDetails? {
  access.own_ranch(db, user.id).map(ranch => details_of(ranch))
}

export mutation set_up(edit db: State, edit tx: Tx, details: RanchDetails) {
  if access.own_ranch(db, tx.user_id) is some(ranch) {
    fail calls.invalid("You've already set up {ranch.name}.")
  }

  db.ranches.insert(tx.user_id, ranch_from(details))
}

export mutation update(edit db: State, edit tx: Tx, change: Edit<RanchDetails>) -> RanchDetails {
  saved = access.required_ranch(db, tx.user_id)
  details = change.over(details_of(saved))
  db.ranches.put(tx.user_id, ranch_from(details))
  details
}
