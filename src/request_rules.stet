// The tests behind the rules about requests in state.stet.
import ./records { Request }
import ./rules
import ./state { State }

// A request is never removed, and one that has ended is never changed.
pub fn requests_are_true(before: State, after: State, user_id: Str, is_secretary: Bool) -> Bool {
  after.requests.all_changes(before.requests, (_, old_request, new_request) => {
    request = new_request else return false
    was = old_request
      else return request.status is :waiting and is_own_asking(after, request, user_id)
    was.status is :waiting
      and request == Request { ..was, status: request.status }
      and has_ended_so(before, after, request, user_id, is_secretary)
  })
}

fn is_own_asking(db: State, request: Request, user_id: Str) -> Bool {
  request.ranch_id == user_id
    and db.bulls.get(request.bull_id) is some(bull)
    and bull.standing is :away
    and bull.keeper_id != user_id
}

fn has_ended_so(
  before: State,
  after: State,
  request: Request,
  user_id: Str,
  is_secretary: Bool,
) -> Bool {
  Request { bull_id, ranch_id, status, .. } = request
  may_answer =
    user_id != ranch_id and (is_secretary or before.bulls.get(bull_id)?.keeper_id == user_id)
  match status {
    :waiting => false
    :approved(id) => id == user_id and may_answer and rules.is_on(after, bull_id, ranch_id)
    :refused(id) => id == user_id and may_answer
    :withdrawn => user_id == ranch_id
    :bull_taken_in => after.bulls.get(bull_id)?.standing == :on_ranch
    :bull_deleted => not after.bulls.has(bull_id)
  }
}

// Otherwise his keeper could push him onto a ranch, and into its list of sires.
pub fn new_keepers_have_asked(before: State, after: State) -> Bool {
  after.bulls.all_changes(before.bulls, (id, old_bull, new_bull) => {
    (some(was), some(bull)) = (old_bull, new_bull) else return true
    if bull.keeper_id == was.keeper_id or was.standing is not :away { return true }
    before.requests.count_by(it => it.waiting_from, (bull.keeper_id, id)) > 0
  })
}

pub fn requests_end_with_bulls(before: State, after: State) -> Bool {
  after.bulls.all_changes(before.bulls, (id, old_bull, new_bull) => {
    old_bull?.standing != :away or new_bull?.standing == :away or has_no_waiting_request(after, id)
  })
}

fn has_no_waiting_request(db: State, bull_id: Str) -> Bool {
  claim result == every id: Text {
    if db.requests.row(id) is some(it) and it.bull_id == bull_id { it.status is not :waiting }
  }

  db.requests.count_by(it => it.waiting, bull_id) == 0
}
