// The rules that all the rows have to meet, whichever release saved them.
import server/saved_state { Checks }
import ./records { Bull, Year }
import ./state { State }

// Returns whether they all held.
pub fn keep(before: State, after: State, edit checks: Checks) -> Bool {
  are_older = fathers_are_older(before, after)
  fathers_come_first =
    checks.keeps_rule("a father is in the herd book, and was born before his son", are_older)
  proved require fathers_come_first

  are_recorded = sires_are_recorded(before, after)
  sires_are_known = checks.keeps_rule("each of a herd's sires is in the herd book", are_recorded)
  proved require sires_are_known

  are_born = sires_serve_after_birth(before, after)
  birth_comes_first = checks.keeps_rule("no bull serves a herd before he's born", are_born)
  proved require birth_comes_first

  are_older and are_recorded and are_born
}

// Years only go one way, so this also keeps a bull from being his own ancestor.
fn fathers_are_older(before: State, after: State) -> Bool {
  after.bulls.all_changes(before.bulls, (_, old_bull, new_bull) => {
    bull = new_bull else return true
    (old_bull is some(was) and was.born == bull.born and was.father_id == bull.father_id)
      or has_older_father(after, bull)
  })
    and after.bulls.all_changes(before.bulls, (id, old_bull, new_bull) => {
      was = old_bull else return true
      bull = new_bull else return has_no_sons(after, id)
      bull.born == was.born or is_older_than_sons(after, id, bull.born)
    })
}

fn has_no_sons(db: State, id: Str) -> Bool {
  claim result == every son_id: Text { db.bulls.row(son_id)?.father_id != id }

  db.sons_of(id).is_empty()
}

fn is_older_than_sons(db: State, id: Str, born: Year) -> Bool {
  claim result == every son_id: Text {
    if db.bulls.row(son_id) is some(son) and son.father_id == id { born < son.born }
  }

  db.sons_of(id).all(((_, son)) => born < son.born)
}

fn has_older_father(db: State, bull: Bull) -> Bool {
  father_id = bull.father_id else return true
  db.bulls.get(father_id) is some(father) and father.born < bull.born
}

fn sires_are_recorded(before: State, after: State) -> Bool {
  after.services.all_changes(before.services, ((_, bull_id), _, service) => {
    service is none or after.bulls.has(bull_id)
  })
    and after.bulls.all_changes(before.bulls, (id, _, bull) => {
      bull is not none or after.services.count_by(it => it.bull, id) == 0
    })
}

// Either the service or the year of birth may be what has changed.
fn sires_serve_after_birth(before: State, after: State) -> Bool {
  after.services.all_changes(before.services, ((_, bull_id), old_service, new_service) => {
    service = new_service else return true
    old_service?.first == service.first
      or after.bulls.get(bull_id) is some(bull) and bull.born <= service.first
  })
    and after.bulls.all_changes(before.bulls, (id, old_bull, new_bull) => {
      (some(was), some(bull)) = (old_bull, new_bull) else return true
      bull.born == was.born or has_not_served_before(after, id, bull.born)
    })
}

fn has_not_served_before(db: State, bull_id: Str, year: Year) -> Bool {
  claim result == every ranch_id: Text {
    if db.services.row((ranch_id, bull_id)) is some(service) { year <= service.first }
  }

  db.services.all_with_key(it => it.bull, bull_id).values().all(service => year <= service.first)
}

// ## What the rules add up to

pub spec fn is_sound(db: State) -> Bool { has_sound_pedigrees(db) and has_sound_services(db) }

pub proof fn new_state_is_sound() { claim is_sound(State {}) }

spec fn has_sound_pedigrees(db: State) -> Bool {
  every id: Text {
    if db.bulls.row(id) is some(son) and son.father_id is some(father_id) {
      db.bulls.row(father_id) is some(father) and father.born < son.born
    }
  }
}

spec fn has_sound_services(db: State) -> Bool {
  every key: (Text, Text) {
    if db.services.row(key) is some(service) {
      db.bulls.row(key.1) is some(sire) and sire.born <= service.first
    }
  }
}
