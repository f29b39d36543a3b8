// The tests behind the rules in state.stet. Each looks only at the rows that a change has touched.
import ./records { Bull }
import ./state { State }

// ## Bulls

pub fn keepers_keep_bulls(before: State, after: State, user_id: Str, is_secretary: Bool) -> Bool {
  after.bulls.all_changes(before.bulls, (_, old_bull, new_bull) => match (old_bull, new_bull) {
    (some(was), some(bull)) =>
      bull.keeper_id == was.keeper_id and (was.keeper_id == user_id or is_secretary)
    (some(bull), none) | (none, some(bull)) => bull.keeper_id == user_id
    (none, none) => true
  })
}

// Years only go one way, so this also keeps a bull from being his own ancestor.
pub fn fathers_are_older(before: State, after: State) -> Bool {
  after.bulls.all_changes(before.bulls, (id, _, new_bull) => {
    bull = new_bull else return after.sons_of(id).is_empty()
    has_older_father(after, bull) and after.sons_of(id).all(((_, son)) => bull.born < son.born)
  })
}

fn has_older_father(db: State, bull: Bull) -> Bool {
  father_id = bull.father_id else return true
  db.bulls.get(father_id) is some(father) and father.born < bull.born
}

// ## Herds

pub fn ranches_keep_histories(before: State, after: State, user_id: Str) -> Bool {
  after.services.all_changes(before.services, ((ranch_id, _), _, _) => ranch_id == user_id)
}

pub fn sires_are_recorded(before: State, after: State) -> Bool {
  after.services.all_changes(before.services, ((_, bull_id), _, service) => {
    service is none or after.bulls.has(bull_id)
  })
    and after.bulls.all_changes(before.bulls, (id, _, bull) => {
      bull is not none or after.services.count_by(it => it.bull, id) == 0
    })
}
