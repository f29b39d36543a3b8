// Who may do what. Queries and mutations get their rows from these functions, and don't test the
// user themselves. A ranch's id is its rancher's user id.
import ./records { Ranch }
import ./state { State }

// It's none until they've described it. A secretary needn't have one.
pub fn own_ranch(db: State, user_id: Str) -> Ranch? { db.ranches.get(user_id) }
