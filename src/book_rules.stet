// The rules about the herd book: a bull's record, his history, and disputes about his pedigree.
import server/saved_state { Tx }
import ./records { Bull, Dispute }
import ./state { State }

pub fn keep(before: State, after: State, edit tx: Tx, is_secretary: Bool) {
  only_keepers_edit = tx.keeps_rule(
    "only his keeper or the secretary changes a bull's record",
    keepers_keep_bulls(before, after, tx.user_id, is_secretary),
  )
  proved require only_keepers_edit

  only_secretaries_correct = tx.keeps_rule(
    "only the secretary changes a bull's number, his year of birth or a father on record",
    is_secretary or pedigrees_stand(before, after),
  )
  proved require only_secretaries_correct

  corrections_are_logged = tx.keeps_rule(
    "each change to a pedigree is in the bull's history",
    pedigree_changes_are_logged(before, after),
  )
  proved require corrections_are_logged

  history_is_fixed = tx.keeps_rule(
    "a bull's history is never changed",
    after.history.all_old_rows(before.history, _ => false),
  )
  proved require history_is_fixed

  only_secretaries_rule = tx.keeps_rule(
    "only the secretary rules on a dispute, and only its author raises or withdraws it",
    secretary_settles_disputes(before, after, tx.user_id, is_secretary),
  )
  proved require only_secretaries_rule

  known_bulls_stay = tx.keeps_rule(
    "a bull who has a history, a dispute, a proposal or a test is never deleted",
    bulls_on_record_stay(before, after),
  )
  proved require known_bulls_stay
}

// Who may give him a new keeper is up to request_rules.stet, or for a bull who is on a ranch, to
// trade_rules.stet.
fn keepers_keep_bulls(before: State, after: State, user_id: Str, is_secretary: Bool) -> Bool {
  after.bulls.all_changes(before.bulls, (id, old_bull, new_bull) => match (old_bull, new_bull) {
    (some(was), some(bull)) => if bull.keeper_id == was.keeper_id {
      was.keeper_id == user_id
        or (is_secretary and not is_newly_offered(was, bull))
        or (has_only_left_the_exchange(was, bull) and after.is_promised(id))
    } else {
      has_only_moved(was, bull)
    }
    (some(bull), none) | (none, some(bull)) => bull.keeper_id == user_id
    (none, none) => true
  })
}

// Only a ranch itself puts its bull on the exchange.
fn is_newly_offered(was: Bull, bull: Bull) -> Bool {
  bull.standing is :offered and was.standing is not :offered
}

// Accepting a trade does this to the other ranch's bull.
fn has_only_left_the_exchange(was: Bull, bull: Bull) -> Bool {
  was.standing is :offered and bull == Bull { ..was, standing: :on_ranch }
}

fn has_only_moved(was: Bull, bull: Bull) -> Bool {
  bull == Bull {
    ..was,
    keeper_id: bull.keeper_id,
    standing: :on_ranch,
    last_trade_id: bull.last_trade_id,
    stay: bull.stay,
  }
}

// A father who was unknown may be named, unless it's the secretary who made him so.
fn pedigrees_stand(before: State, after: State) -> Bool {
  after.bulls.all_changes(before.bulls, (_, old_bull, new_bull) => {
    (some(was), some(bull)) = (old_bull, new_bull) else return true
    bull.number == was.number
      and bull.born == was.born
      and bull.is_father_ruled_on == was.is_father_ruled_on
      and (bull.father_id == was.father_id
        or (was.father_id is none and not was.is_father_ruled_on))
  })
}

fn pedigree_changes_are_logged(before: State, after: State) -> Bool {
  after.bulls.all_changes(before.bulls, (id, old_bull, new_bull) => {
    (some(was), some(bull)) = (old_bull, new_bull) else return true
    (bull.number == was.number and bull.born == was.born and bull.father_id == was.father_id)
      or after.history.count_under(id) > before.history.count_under(id)
  })
}

// One that has been ruled on is never changed.
fn secretary_settles_disputes(
  before: State,
  after: State,
  user_id: Str,
  is_secretary: Bool,
) -> Bool {
  after.disputes.all_changes(
    before.disputes,
    (_, old_dispute, new_dispute) => match (old_dispute, new_dispute) {
      (some(was), some(dispute)) => is_secretary
        and dispute.ruling?.secretary_id == user_id
        and was == Dispute { ..dispute, ruling: none }
      (some(dispute), none) | (none, some(dispute)) =>
        dispute.author_id == user_id and dispute.ruling is none
      (none, none) => true
    },
  )
}

// The screens that show those rows would fail without him. His sons and herds have their own rules.
fn bulls_on_record_stay(before: State, after: State) -> Bool {
  after.bulls.all_changes(before.bulls, (id, _, bull) => {
    bull is not none
      or (before.history.count_under(id) == 0
        and before.tests.count_under(id) == 0
        and before.disputes.count_by(it => it.bull, id) == 0
        and before.trades.count_by(it => it.bull, id) == 0)
  })
}
