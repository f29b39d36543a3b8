// The rules about taking in a bull who is on no ranch, and the requests for that.
import server/saved_state { Tx }
import ./herd_rules
import ./records { Request }
import ./state { State }

pub fn keep(before: State, after: State, edit tx: Tx, is_secretary: Bool) {
  keepers_are_approved = tx.keeps_rule(
    "a bull on no ranch only gets a new keeper if his keeper or another secretary approves",
    new_keepers_are_approved(before, after, tx.user_id, is_secretary),
  )
  proved require keepers_are_approved

  requests_are_honest = tx.keeps_rule(
    "a ranch makes its own request, which ends once, and as its ending says",
    requests_are_true(before, after, tx.user_id, is_secretary),
  )
  proved require requests_are_honest

  keepers_have_asked = tx.keeps_rule(
    "a bull on no ranch only goes to a new keeper who has asked for him",
    new_keepers_have_asked(before, after),
  )
  proved require keepers_have_asked

  no_request_lingers = tx.keeps_rule(
    "a bull's requests all end as he comes to a ranch or is deleted",
    requests_end_with_bulls(before, after),
  )
  proved require no_request_lingers
}

// Whoever makes the change is the one who approves it.
fn new_keepers_are_approved(before: State, after: State, user_id: Str, is_secretary: Bool) -> Bool {
  after.bulls.all_changes(before.bulls, (_, old_bull, new_bull) => {
    (some(was), some(bull)) = (old_bull, new_bull) else return true
    if bull.keeper_id == was.keeper_id or was.standing is not :away { return true }
    user_id != bull.keeper_id and (user_id == was.keeper_id or is_secretary)
  })
}

// A request is never removed, and one that has ended is never changed.
fn requests_are_true(before: State, after: State, user_id: Str, is_secretary: Bool) -> Bool {
  after.requests.all_changes(before.requests, (_, old_request, new_request) => {
    request = new_request else return false
    was = old_request
      else return request.status is :waiting and is_own_asking(after, request, user_id)
    was.status is :waiting
      and request == Request { ..was, status: request.status }
      and has_ended_so(before, after, request, user_id, is_secretary)
  })
}

fn is_own_asking(db: State, request: Request, user_id: Str) -> Bool {
  request.ranch_id == user_id
    and db.bulls.get(request.bull_id) is some(bull)
    and bull.standing is :away
    and bull.keeper_id != user_id
}

fn has_ended_so(
  before: State,
  after: State,
  request: Request,
  user_id: Str,
  is_secretary: Bool,
) -> Bool {
  Request { bull_id, ranch_id, status, .. } = request
  may_answer =
    user_id != ranch_id and (is_secretary or before.bulls.get(bull_id)?.keeper_id == user_id)
  match status {
    :waiting => false
    :approved(id) => id == user_id and may_answer and herd_rules.is_on(after, bull_id, ranch_id)
    :refused(id) => id == user_id and may_answer
    :withdrawn => user_id == ranch_id
    :bull_taken_in => after.bulls.get(bull_id)?.standing == :on_ranch
    :bull_deleted => not after.bulls.has(bull_id)
  }
}

// Otherwise his keeper could push him onto a ranch, and into its list of sires.
fn new_keepers_have_asked(before: State, after: State) -> Bool {
  after.bulls.all_changes(before.bulls, (id, old_bull, new_bull) => {
    (some(was), some(bull)) = (old_bull, new_bull) else return true
    if bull.keeper_id == was.keeper_id or was.standing is not :away { return true }
    before.requests.count_by(it => it.waiting_from, (bull.keeper_id, id)) > 0
  })
}

fn requests_end_with_bulls(before: State, after: State) -> Bool {
  after.bulls.all_changes(before.bulls, (id, old_bull, new_bull) => {
    old_bull?.standing != :away or new_bull?.standing == :away or has_no_waiting_request(after, id)
  })
}

fn has_no_waiting_request(db: State, bull_id: Str) -> Bool {
  claim result == every id: Text {
    if db.requests.row(id) is some(it) and it.bull_id == bull_id { it.status is not :waiting }
  }

  db.requests.count_by(it => it.waiting, bull_id) == 0
}
