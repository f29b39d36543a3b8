// The rules about a herd's sires and their years, and about what's recorded as a bull moves.
import server/saved_state { Tx }
import ./records { Service, Year }
import ./state { State }

pub fn keep(before: State, after: State, edit tx: Tx) {
  this_year = records.year_of(tx.now)

  only_ranches_rewrite = tx.keeps_rule(
    "only a ranch itself rewrites its herd's history",
    ranches_keep_histories(before, after, tx.user_id, this_year),
  )
  proved require only_ranches_rewrite

  no_sire_is_dropped = tx.keeps_rule(
    "a trade drops no sire from any herd's history",
    trades_drop_no_sires(before, after),
  )
  proved require no_sire_is_dropped

  service_follows_bull = tx.keeps_rule(
    "a bull's service begins as he comes to a ranch, and ends but stays on record as he leaves",
    services_follow_moves(before, after, this_year),
  )
  proved require service_follows_bull

  every_move_is_logged =
    tx.keeps_rule("each of a bull's moves is in his history", moves_are_logged(before, after))
  proved require every_move_is_logged

  departures_stay = tx.keeps_rule(
    "every ranch that a bull has left stays on record, and no other does",
    departures_are_kept(before, after),
  )
  proved require departures_stay

  own_years_stay = tx.keeps_rule(
    "what a moved year was is remembered, until that year is otherwise changed",
    own_years_are_kept(before, after),
  )
  proved require own_years_stay

  years_have_come = tx.keeps_rule(
    "no year of birth or of service is saved before it has come",
    no_year_is_to_come(before, after, this_year),
  )
  proved require years_have_come
}

// Someone else's change may begin or end a bull's service as he arrives or leaves, or move its
// years as his year of birth is corrected.
fn ranches_keep_histories(before: State, after: State, user_id: Str, this_year: Year) -> Bool {
  after.services.all_changes(before.services, ((ranch_id, bull_id), old_service, new_service) => {
    if ranch_id == user_id { return true }
    service = new_service else return false
    if old_service is some(was) {
      if new_birth(before, after, bull_id) is some(born) {
        return follows_birth(was, service, born, this_year)
      }

      if was.first != service.first { return false }
    }

    is_on(before, bull_id, ranch_id) != is_on(after, bull_id, ranch_id)
  })
}

fn new_birth(before: State, after: State, id: Str) -> Year? {
  born = try after.bulls.get(id)?.born
  if before.bulls.get(id)?.born == born { none } else { born }
}

// Each year is the herd's own, or his year of birth if that's later. A last year is also never
// before the first.
pub fn follows_birth(was: Service, service: Service, born: Year, this_year: Year) -> Bool {
  (own_first, own_last) = own_years(was)
  is_own_or(born, service.first, own_first, was.first, this_year)
    and match (service.last, own_last, was.last) {
      (some(last), some(own), some(shown)) => is_own_or(service.first, last, own, shown, this_year)
      else => service.last is none and was.last is none
    }
}

// If the herd's own year hasn't come, the one that was shown stands in for it.
fn is_own_or(earliest: Year, year: Year, own: Year, shown: Year, this_year: Year) -> Bool {
  year == if own <= this_year { max(own, earliest) } else { max(shown, earliest) }
}

// The years as they were before any correction moved them.
fn own_years(service: Service) -> (Year, Year?) {
  (service.first_was else service.first, service.last.map(last => service.last_was else last))
}

// Otherwise a bull could be suggested to the daughters that he has just left behind.
fn trades_drop_no_sires(before: State, after: State) -> Bool {
  after.trades.all_changes(before.trades, (_, _, trade) => trade?.status != :completed)
    or after.services.all_changes(before.services, (_, _, service) => service is not none)
}

fn services_follow_moves(before: State, after: State, this_year: Year) -> Bool {
  after.bulls.all_changes(before.bulls, (id, old_bull, new_bull) => {
    (some(was), some(bull)) = (old_bull, new_bull) else return true
    (from, to) = (was.keeper_id, bull.keeper_id)
    has_come = is_on(after, id, to) and not is_on(before, id, to)
    (not has_left(before, after, id, from)
        or service_has_ended(
          before.services.get((from, id)),
          after.services.get((from, id)),
          this_year,
        ))
      and (not has_come
        or service_has_begun(
          before.services.get((to, id)),
          after.services.get((to, id)),
          this_year,
        ))
  })
}

// A bull who wasn't listed, such as a calf, isn't listed by leaving.
fn service_has_ended(old_service: Service?, new_service: Service?, this_year: Year) -> Bool {
  was = old_service else return new_service is none
  new_service is some(service)
    and service.first == was.first
    and service.last == (was.last else max(was.first, this_year))
}

// A bull who has come back keeps his first year, since his daughters date from then.
fn service_has_begun(old_service: Service?, new_service: Service?, this_year: Year) -> Bool {
  new_service is some(service)
    and service.first == (old_service?.first else this_year)
    and service.last is none
}

fn moves_are_logged(before: State, after: State) -> Bool {
  after.bulls.all_changes(before.bulls, (id, old_bull, new_bull) => {
    (some(was), some(bull)) = (old_bull, new_bull) else return true
    (bull.keeper_id == was.keeper_id and (bull.standing is :away) == (was.standing is :away))
      or after.history.count_under(id) > before.history.count_under(id)
  })
}

// He may have served there, whatever its list of sires says. A bull who is deleted hasn't left.
fn departures_are_kept(before: State, after: State) -> Bool {
  after.bulls.all_changes(before.bulls, (id, old_bull, new_bull) => {
    (some(was), some(_)) = (old_bull, new_bull) else return true
    not has_left(before, after, id, was.keeper_id) or after.departures.has((was.keeper_id, id))
  })
    and after.departures.all_changes(before.departures, ((ranch_id, bull_id), _, departure) => {
      departure is not none and has_left(before, after, bull_id, ranch_id)
    })
}

pub fn has_left(before: State, after: State, bull_id: Str, ranch_id: Str) -> Bool {
  is_on(before, bull_id, ranch_id) and not is_on(after, bull_id, ranch_id)
}

// This doesn't call `Bull.is_on`, as the mutations do, so that one slip can't change both.
pub fn is_on(db: State, bull_id: Str, ranch_id: Str) -> Bool {
  db.bulls.get(bull_id) is some(bull)
    and bull.keeper_id == ranch_id
    and bull.standing is :on_ranch | :offered
}

// A correction never changes a herd's own years. Any other change to a year makes it the herd's
// own.
fn own_years_are_kept(before: State, after: State) -> Bool {
  after.services.all_changes(before.services, ((_, bull_id), old_service, new_service) => {
    service = new_service else return true
    (first, last) = own_years(service)
    was = old_service else return first == service.first and last == service.last
    (old_first, old_last) = own_years(was)
    is_correction = new_birth(before, after, bull_id) is not none
    first == (if is_correction or service.first == was.first { old_first } else { service.first })
      and last == (if is_correction or service.last == was.last { old_last } else { service.last })
  })
}

// This checks only the years that a change writes, so that a clock that has been set back doesn't
// freeze the rows. A last year that just repeats the first tells nothing new.
fn no_year_is_to_come(before: State, after: State, this_year: Year) -> Bool {
  after.bulls.all_new_values(before.bulls, bull => bull.born, born => born <= this_year)
    and after.services.all_new_values(
      before.services,
      service => service.first,
      first => first <= this_year,
    )
    and after.services.all_changes(before.services, (_, old_service, new_service) => {
      service = new_service else return true
      last = service.last else return true
      last <= this_year or last == service.first or last == old_service?.last
    })
}
