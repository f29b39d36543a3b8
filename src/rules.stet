// The tests behind the rules in state.stet. Each looks only at the rows that a change has touched.
import ./records { Bull, Dispute, Service, Year }
import ./state { State }

// ## Bulls

// Who may give him a new keeper is up to `new_keepers_are_approved`, or for a bull who is on a
// ranch, to trade_rules.stet.
pub fn keepers_keep_bulls(before: State, after: State, user_id: Str, is_secretary: Bool) -> Bool {
  after.bulls.all_changes(before.bulls, (id, old_bull, new_bull) => match (old_bull, new_bull) {
    (some(was), some(bull)) => if bull.keeper_id == was.keeper_id {
      was.keeper_id == user_id
        or (is_secretary and not is_newly_offered(was, bull))
        or (has_only_left_the_exchange(was, bull) and after.is_promised(id))
    } else {
      has_only_moved(was, bull)
    }
    (some(bull), none) | (none, some(bull)) => bull.keeper_id == user_id
    (none, none) => true
  })
}

// Whoever makes the change is the one who approves it.
pub fn new_keepers_are_approved(
  before: State,
  after: State,
  user_id: Str,
  is_secretary: Bool,
) -> Bool {
  after.bulls.all_changes(before.bulls, (_, old_bull, new_bull) => {
    (some(was), some(bull)) = (old_bull, new_bull) else return true
    if bull.keeper_id == was.keeper_id or was.standing is not :away { return true }
    user_id != bull.keeper_id and (user_id == was.keeper_id or is_secretary)
  })
}

// Only a ranch itself puts its bull on the exchange.
fn is_newly_offered(was: Bull, bull: Bull) -> Bool {
  bull.standing is :offered and was.standing is not :offered
}

// Accepting a trade does this to the other ranch's bull.
fn has_only_left_the_exchange(was: Bull, bull: Bull) -> Bool {
  was.standing is :offered and bull == Bull { ..was, standing: :on_ranch }
}

fn has_only_moved(was: Bull, bull: Bull) -> Bool {
  bull == Bull {
    ..was,
    keeper_id: bull.keeper_id,
    standing: :on_ranch,
    last_trade_id: bull.last_trade_id,
    stay: bull.stay,
  }
}

// The screens that show those rows would fail without him. His sons and herds have their own rules.
pub fn bulls_on_record_stay(before: State, after: State) -> Bool {
  after.bulls.all_changes(before.bulls, (id, _, bull) => {
    bull is not none
      or (before.history.count_under(id) == 0
        and before.tests.count_under(id) == 0
        and before.disputes.count_by(it => it.bull, id) == 0
        and before.trades.count_by(it => it.bull, id) == 0)
  })
}

// A father who was unknown may be named, unless it's the secretary who made him so.
pub fn pedigrees_stand(before: State, after: State) -> Bool {
  after.bulls.all_changes(before.bulls, (_, old_bull, new_bull) => {
    (some(was), some(bull)) = (old_bull, new_bull) else return true
    bull.number == was.number
      and bull.born == was.born
      and bull.is_father_ruled_on == was.is_father_ruled_on
      and (bull.father_id == was.father_id
        or (was.father_id is none and not was.is_father_ruled_on))
  })
}

pub fn pedigree_changes_are_logged(before: State, after: State) -> Bool {
  after.bulls.all_changes(before.bulls, (id, old_bull, new_bull) => {
    (some(was), some(bull)) = (old_bull, new_bull) else return true
    (bull.number == was.number and bull.born == was.born and bull.father_id == was.father_id)
      or after.history.count_under(id) > before.history.count_under(id)
  })
}

pub fn moves_are_logged(before: State, after: State) -> Bool {
  after.bulls.all_changes(before.bulls, (id, old_bull, new_bull) => {
    (some(was), some(bull)) = (old_bull, new_bull) else return true
    (bull.keeper_id == was.keeper_id and (bull.standing is :away) == (was.standing is :away))
      or after.history.count_under(id) > before.history.count_under(id)
  })
}

// Years only go one way, so this also keeps a bull from being his own ancestor.
pub fn fathers_are_older(before: State, after: State) -> Bool {
  after.bulls.all_changes(before.bulls, (_, old_bull, new_bull) => {
    bull = new_bull else return true
    (old_bull is some(was) and was.born == bull.born and was.father_id == bull.father_id)
      or has_older_father(after, bull)
  })
    and after.bulls.all_changes(before.bulls, (id, old_bull, new_bull) => {
      was = old_bull else return true
      bull = new_bull else return has_no_sons(after, id)
      bull.born == was.born or is_older_than_sons(after, id, bull.born)
    })
}

fn has_no_sons(db: State, id: Str) -> Bool {
  claim result == every son_id: Text { db.bulls.row(son_id)?.father_id != id }

  db.sons_of(id).is_empty()
}

fn is_older_than_sons(db: State, id: Str, born: Year) -> Bool {
  claim result == every son_id: Text {
    if db.bulls.row(son_id) is some(son) and son.father_id == id { born < son.born }
  }

  db.sons_of(id).all(((_, son)) => born < son.born)
}

fn has_older_father(db: State, bull: Bull) -> Bool {
  father_id = bull.father_id else return true
  db.bulls.get(father_id) is some(father) and father.born < bull.born
}

// ## Disputes

// One that has been ruled on is never changed.
pub fn secretary_settles_disputes(
  before: State,
  after: State,
  user_id: Str,
  is_secretary: Bool,
) -> Bool {
  after.disputes.all_changes(
    before.disputes,
    (_, old_dispute, new_dispute) => match (old_dispute, new_dispute) {
      (some(was), some(dispute)) => is_secretary
        and dispute.ruling?.secretary_id == user_id
        and was == Dispute { ..dispute, ruling: none }
      (some(dispute), none) | (none, some(dispute)) =>
        dispute.author_id == user_id and dispute.ruling is none
      (none, none) => true
    },
  )
}

// ## Herds

// Someone else's change may begin or end a bull's service as he arrives or leaves, or move its
// years as his year of birth is corrected.
pub fn ranches_keep_histories(before: State, after: State, user_id: Str, this_year: Year) -> Bool {
  after.services.all_changes(before.services, ((ranch_id, bull_id), old_service, new_service) => {
    if ranch_id == user_id { return true }
    service = new_service else return false
    if old_service is some(was) {
      if new_birth(before, after, bull_id) is some(born) {
        return follows_birth(was, service, born, this_year)
      }

      if was.first != service.first { return false }
    }

    is_on(before, bull_id, ranch_id) != is_on(after, bull_id, ranch_id)
  })
}

fn new_birth(before: State, after: State, id: Str) -> Year? {
  born = try after.bulls.get(id)?.born
  if before.bulls.get(id)?.born == born { none } else { born }
}

// Each year is the herd's own, or his year of birth if that's later. A last year is also never
// before the first.
pub fn follows_birth(was: Service, service: Service, born: Year, this_year: Year) -> Bool {
  (own_first, own_last) = own_years(was)
  is_own_or(born, service.first, own_first, was.first, this_year)
    and match (service.last, own_last, was.last) {
      (some(last), some(own), some(shown)) => is_own_or(service.first, last, own, shown, this_year)
      else => service.last is none and was.last is none
    }
}

// If the herd's own year hasn't come, the one that was shown stands in for it.
fn is_own_or(earliest: Year, year: Year, own: Year, shown: Year, this_year: Year) -> Bool {
  year == if own <= this_year { max(own, earliest) } else { max(shown, earliest) }
}

// The years as they were before any correction moved them.
fn own_years(service: Service) -> (Year, Year?) {
  (service.first_was else service.first, service.last.map(last => service.last_was else last))
}

// A correction never changes a herd's own years. Any other change to a year makes it the herd's
// own.
pub fn own_years_are_kept(before: State, after: State) -> Bool {
  after.services.all_changes(before.services, ((_, bull_id), old_service, new_service) => {
    service = new_service else return true
    (first, last) = own_years(service)
    was = old_service else return first == service.first and last == service.last
    (old_first, old_last) = own_years(was)
    is_correction = new_birth(before, after, bull_id) is not none
    first == (if is_correction or service.first == was.first { old_first } else { service.first })
      and last == (if is_correction or service.last == was.last { old_last } else { service.last })
  })
}

// Otherwise a bull could be suggested to the daughters that he has just left behind.
pub fn trades_drop_no_sires(before: State, after: State) -> Bool {
  after.trades.all_changes(before.trades, (_, _, trade) => trade?.status != :completed)
    or after.services.all_changes(before.services, (_, _, service) => service is not none)
}

pub fn services_follow_moves(before: State, after: State, this_year: Year) -> Bool {
  after.bulls.all_changes(before.bulls, (id, old_bull, new_bull) => {
    (some(was), some(bull)) = (old_bull, new_bull) else return true
    (from, to) = (was.keeper_id, bull.keeper_id)
    has_come = is_on(after, id, to) and not is_on(before, id, to)
    (not has_left(before, after, id, from)
        or service_has_ended(
          before.services.get((from, id)),
          after.services.get((from, id)),
          this_year,
        ))
      and (not has_come
        or service_has_begun(
          before.services.get((to, id)),
          after.services.get((to, id)),
          this_year,
        ))
  })
}

// A bull who wasn't listed, such as a calf, isn't listed by leaving.
fn service_has_ended(old_service: Service?, new_service: Service?, this_year: Year) -> Bool {
  was = old_service else return new_service is none
  new_service is some(service)
    and service.first == was.first
    and service.last == (was.last else max(was.first, this_year))
}

// A bull who has come back keeps his first year, since his daughters date from then.
fn service_has_begun(old_service: Service?, new_service: Service?, this_year: Year) -> Bool {
  new_service is some(service)
    and service.first == (old_service?.first else this_year)
    and service.last is none
}

// He may have served there, whatever its list of sires says. A bull who is deleted hasn't left.
pub fn departures_are_kept(before: State, after: State) -> Bool {
  after.bulls.all_changes(before.bulls, (id, old_bull, new_bull) => {
    (some(was), some(_)) = (old_bull, new_bull) else return true
    not has_left(before, after, id, was.keeper_id) or after.departures.has((was.keeper_id, id))
  })
    and after.departures.all_changes(before.departures, ((ranch_id, bull_id), _, departure) => {
      departure is not none and has_left(before, after, bull_id, ranch_id)
    })
}

pub fn has_left(before: State, after: State, bull_id: Str, ranch_id: Str) -> Bool {
  is_on(before, bull_id, ranch_id) and not is_on(after, bull_id, ranch_id)
}

// This doesn't call `Bull.is_on`, as the mutations do, so that one slip can't change both.
pub fn is_on(db: State, bull_id: Str, ranch_id: Str) -> Bool {
  db.bulls.get(bull_id) is some(bull)
    and bull.keeper_id == ranch_id
    and bull.standing is :on_ranch | :offered
}

pub fn sires_are_recorded(before: State, after: State) -> Bool {
  after.services.all_changes(before.services, ((_, bull_id), _, service) => {
    service is none or after.bulls.has(bull_id)
  })
    and after.bulls.all_changes(before.bulls, (id, _, bull) => {
      bull is not none or after.services.count_by(it => it.bull, id) == 0
    })
}

// ## Years

// Either the service or the year of birth may be what has changed.
pub fn sires_serve_after_birth(before: State, after: State) -> Bool {
  after.services.all_changes(before.services, ((_, bull_id), old_service, new_service) => {
    service = new_service else return true
    old_service?.first == service.first
      or after.bulls.get(bull_id) is some(bull) and bull.born <= service.first
  })
    and after.bulls.all_changes(before.bulls, (id, old_bull, new_bull) => {
      (some(was), some(bull)) = (old_bull, new_bull) else return true
      bull.born == was.born or has_not_served_before(after, id, bull.born)
    })
}

fn has_not_served_before(db: State, bull_id: Str, year: Year) -> Bool {
  claim result == every ranch_id: Text {
    if db.services.row((ranch_id, bull_id)) is some(service) { year <= service.first }
  }

  db.services.all_with_key(it => it.bull, bull_id).values().all(service => year <= service.first)
}

// This tests only the years that a change writes, so that a clock that has been set back doesn't
// freeze the rows. A last year that just repeats the first tells nothing new.
pub fn no_year_is_to_come(before: State, after: State, this_year: Year) -> Bool {
  after.bulls.all_new_values(before.bulls, bull => bull.born, born => born <= this_year)
    and after.services.all_new_values(
      before.services,
      service => service.first,
      first => first <= this_year,
    )
    and after.services.all_changes(before.services, (_, old_service, new_service) => {
      service = new_service else return true
      last = service.last else return true
      last <= this_year or last == service.first or last == old_service?.last
    })
}

// ## What the invariants add up to

pub spec fn is_sound(db: State) -> Bool { has_sound_pedigrees(db) and has_sound_services(db) }

pub proof fn new_state_is_sound() { claim is_sound(State {}) }

spec fn has_sound_pedigrees(db: State) -> Bool {
  every id: Text {
    if db.bulls.row(id) is some(son) and son.father_id is some(father_id) {
      db.bulls.row(father_id) is some(father) and father.born < son.born
    }
  }
}

spec fn has_sound_services(db: State) -> Bool {
  every key: (Text, Text) {
    if db.services.row(key) is some(service) {
      db.bulls.row(key.1) is some(sire) and sire.born <= service.first
    }
  }
}
