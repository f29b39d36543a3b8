// The rules about members' names and ranches.
import server/saved_state { Tx }
import ./state { State }

pub fn keep(before: State, after: State, edit tx: Tx, is_secretary: Bool) {
  names_are_own = tx.keeps_rule(
    "only the secretary can set someone else's name",
    is_secretary or members_name_themselves(before, after, tx.user_id),
  )
  proved require names_are_own

  ranches_are_own = tx.keeps_rule(
    "only its rancher describes a ranch, and it's never removed",
    ranchers_describe_ranches(before, after, tx.user_id),
  )
  proved require ranches_are_own
}

fn members_name_themselves(before: State, after: State, user_id: Str) -> Bool {
  after.names.all_changes(before.names, (member_id, _, _) => member_id == user_id)
}

fn ranchers_describe_ranches(before: State, after: State, user_id: Str) -> Bool {
  after.ranches.all_changes(before.ranches, (id, _, ranch) => id == user_id and ranch is not none)
}
