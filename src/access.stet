// Who may do what. Queries and mutations get their rows from these functions, and don't test the
// user themselves. A ranch's id is its rancher's user id.
import calls
import ./records { Bull, Ranch, Service }
import ./state { State }

// It's none until they've described it. A secretary needn't have one.
pub fn own_ranch(db: State, user_id: Str) -> Ranch? { db.ranches.get(user_id) }

pub fn required_ranch(db: State, user_id: Str) -> Ranch {
  own_ranch(db, user_id) else fail calls.forbidden("Set up your ranch first.")
}

// ## The herd book
// Every member may read all of it.

pub fn all_bulls(db: State) -> List<(Text, Bull)> { db.bulls.all().to_list() }

pub fn bull(db: State, id: Str) -> Bull {
  db.bulls.get(id) else fail calls.not_found("That bull isn't in the herd book.")
}

pub fn ranch(db: State, id: Str) -> Ranch {
  db.ranches.get(id) else fail calls.not_found("There's no such ranch.")
}

// ## A rancher's own records

pub fn own_service(db: State, user_id: Str, bull_id: Str) -> Service {
  db.services.get((user_id, bull_id))
    else fail calls.not_found("That bull is no longer listed among your herd's sires.")
}
