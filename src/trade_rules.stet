// The rules about trades.
import server/members { Members }
import server/saved_state { Tx }
import ../share/breeds
import ./herd_rules
import ./kinship
import ./papers
import ./records { Side, Trade }
import ./state { State }

// ## What a change does to a trade

// Each rule says which of these it's about.
type Step = proposal | acceptance | confirmation | cancellation | handover | ending

fn step_of(old_trade: Trade?, trade: Trade) -> Step {
  match (old_trade, trade.status) {
    (_, :open) => :proposal
    (some(was), :agreed) if was.status is :agreed => if has_only_lost_confirmations(was, trade) {
      :cancellation
    } else {
      :confirmation
    }
    (_, :agreed) => :acceptance
    (_, :completed) => :handover
    else => :ending
  }
}

// It may also say why.
fn has_only_lost_confirmations(was: Trade, trade: Trade) -> Bool {
  trade == Trade {
    ..was,
    has_proposer_confirmed: false,
    has_recipient_confirmed: false,
    proposer_canceled_over: trade.proposer_canceled_over,
    recipient_canceled_over: trade.recipient_canceled_over,
  }
}

// ## Who may take each step

pub fn keep_consent(before: State, after: State, edit tx: Tx) {
  each_ranch_consents = tx.keeps_rule(
    "a proposal's terms never change, and each ranch only speaks for itself",
    each_speaks_for_itself(before, after, tx.user_id),
  )
  proved require each_ranch_consents

  messages_are_own = tx.keeps_rule(
    "only a trade's two ranches write about it, and no message is changed",
    only_parties_write(before, after, tx.user_id),
  )
  proved require messages_are_own
}

// A trade is never removed, and one that has ended is never changed.
fn each_speaks_for_itself(before: State, after: State, user_id: Str) -> Bool {
  after.trades.all_changes(before.trades, (_, old_trade, new_trade) => {
    trade = new_trade else return false
    was = old_trade else return is_new(trade) and trade.proposer.ranch_id == user_id
    has_same_terms = trade.proposer == was.proposer
      and trade.recipient == was.recipient
      and trade.proposed_at == was.proposed_at
    has_same_terms and match step_of(old_trade, trade) {
      :proposal => false
      :acceptance | :ending =>
        may_set_status(was, trade, user_id) and has_same_confirmations(was, trade)
      :confirmation | :handover => confirms_only_for_itself(was, trade, user_id)
      :cancellation => has_new_dispute(before, after, was)
    }
  })
}

fn is_new(trade: Trade) -> Bool { trade.status is :open and is_unconfirmed(trade) }

fn may_set_status(was: Trade, trade: Trade, user_id: Str) -> Bool {
  (is_proposer, is_recipient) =
    (was.proposer.ranch_id == user_id, was.recipient.ranch_id == user_id)
  match (was.status, trade.status) {
    (:open, :agreed | :declined) => is_recipient
    (:open, :withdrawn) => is_proposer
    (:agreed, :called_off(ranch_id, _)) => ranch_id == user_id and (is_proposer or is_recipient)
    // Whoever may move a bull, end his offer, test him, change his record or disable his rancher
    // also ends his trades. `keep_endings` says that they really did.
    (:open, :offer_ended(_)) | (:agreed, :rancher_disabled(_)) => true
    (:open | :agreed, :bull_gone(_) | :record_changed(_) | :failed_trich(_)) => true
    else => false
  }
}

fn has_same_confirmations(was: Trade, trade: Trade) -> Bool {
  trade.has_proposer_confirmed == was.has_proposer_confirmed
    and trade.has_recipient_confirmed == was.has_recipient_confirmed
}

// A ranch only confirms its own trade, once that's agreed. It can't take that back, since only a
// cancellation undoes a confirmation.
fn confirms_only_for_itself(was: Trade, trade: Trade, user_id: Str) -> Bool {
  (is_proposer, is_recipient) =
    (was.proposer.ranch_id == user_id, was.recipient.ranch_id == user_id)
  was.status is :agreed
    and (is_proposer or is_recipient)
    and (trade.has_proposer_confirmed == was.has_proposer_confirmed
      or (trade.has_proposer_confirmed and is_proposer))
    and (trade.has_recipient_confirmed == was.has_recipient_confirmed
      or (trade.has_recipient_confirmed and is_recipient))
}

fn has_new_dispute(before: State, after: State, trade: Trade) -> Bool {
  not after.disputes.all_changes(before.disputes, (_, old_dispute, new_dispute) => {
    (none, some(dispute)) = (old_dispute, new_dispute) else return true
    not bears_on(before, dispute.bull_id, trade)
  })
}

fn only_parties_write(before: State, after: State, user_id: Str) -> Bool {
  after.messages.all_changes(before.messages, ((trade_id, _), old_message, new_message) => {
    old_message is none
      and new_message?.owner == trade_id
      and after.trades.get(trade_id) is some(trade)
      and (trade.proposer.ranch_id == user_id or trade.recipient.ranch_id == user_id)
  })
}

// ## Agreeing, confirming and handing over

pub fn keep_handovers(before: State, after: State, edit tx: Tx) {
  bulls_move_together = tx.keeps_rule(
    "a trade moves both bulls together, and only if neither has gone elsewhere",
    both_bulls_move(before, after),
  )
  proved require bulls_move_together

  agreeing_only_promises = tx.keeps_rule(
    "a trade is only agreed in time, which takes both bulls off the exchange and moves neither",
    agreeing_moves_nothing(before, after, tx.now),
  )
  proved require agreeing_only_promises

  promises_hold = tx.keeps_rule(
    "no trade stays agreed once one of its bulls has left or is offered",
    promised_bulls_stay(before, after),
  )
  proved require promises_hold

  both_have_confirmed = tx.keeps_rule(
    "a trade is made just when both ranches have confirmed, each with both bulls' papers in order",
    both_confirm_with_papers(before, after, tx.now),
  )
  proved require both_have_confirmed

  disputes_cancel = tx.keeps_rule(
    "no confirmation outlasts a new dispute about either bull, or about a sire of either herd",
    disputes_cancel_confirmations(before, after),
  )
  proved require disputes_cancel

  no_bull_is_stolen = tx.keeps_rule(
    "nobody takes a bull from another ranch except by a trade",
    only_trades_take_bulls(before, after),
  )
  proved require no_bull_is_stolen
}

fn both_bulls_move(before: State, after: State) -> Bool {
  after.trades.all_changes(before.trades, (_, _, new_trade) => {
    trade = new_trade else return true
    trade.status is not :completed
      or (has_moved(before, after, trade.proposer, trade.recipient.ranch_id)
        and has_moved(before, after, trade.recipient, trade.proposer.ranch_id))
  })
}

// He went from the ranch that offered him to the other, and is now among its sires.
fn has_moved(before: State, after: State, from: Side, to_ranch_id: Str) -> Bool {
  herd_rules.is_on(before, from.bull_id, from.ranch_id)
    and herd_rules.is_on(after, from.bull_id, to_ranch_id)
    and after.services.has((to_ranch_id, from.bull_id))
}

fn agreeing_moves_nothing(before: State, after: State, now: Moment) -> Bool {
  after.trades.all_changes(before.trades, (_, old_trade, new_trade) => {
    trade = new_trade else return true
    if step_of(old_trade, trade) is not :acceptance { return true }
    now < trade.expires_at() and is_held(after, trade.proposer) and is_held(after, trade.recipient)
  })
}

// He's on that ranch, and isn't on offer.
fn is_held(db: State, side: Side) -> Bool {
  db.bulls.get(side.bull_id) is some(bull)
    and bull.standing is :on_ranch
    and bull.keeper_id == side.ranch_id
}

fn promised_bulls_stay(before: State, after: State) -> Bool {
  after.bulls.all_changes(before.bulls, (id, old_bull, _) => {
    was = old_bull else return true
    side = Side { ranch_id: was.keeper_id, bull_id: id }
    not is_held(before, side) or is_held(after, side) or not after.is_promised(id)
  })
}

fn both_confirm_with_papers(before: State, after: State, now: Moment) -> Bool {
  after.trades.all_changes(before.trades, (_, old_trade, new_trade) => {
    trade = new_trade else return true
    step = step_of(old_trade, trade)
    if step is not :confirmation | :handover { return true }
    (step is :handover) == (trade.has_proposer_confirmed and trade.has_recipient_confirmed)
      and papers.assess(before, trade.proposer.bull_id, now) is :in_order(_)
      and papers.assess(before, trade.recipient.bull_id, now) is :in_order(_)
  })
}

// A trade is only made with both confirmations, so no bull moves on one from before such a dispute.
fn disputes_cancel_confirmations(before: State, after: State) -> Bool {
  after.disputes.all_changes(before.disputes, (_, old_dispute, new_dispute) => {
    (none, some(dispute)) = (old_dispute, new_dispute) else return true
    leaves_no_confirmation(before, after, dispute.bull_id)
  })
}

fn leaves_no_confirmation(before: State, after: State, bull_id: Str) -> Bool {
  claim result == every id: Text {
    if before.trades.row(id) is some(was)
        and was.status is :agreed
        and bears_on(before, bull_id, was) {
      after.trades.row(id) is some(trade) and is_unconfirmed(trade)
    }
  }

  before.trades.all_by(it => it.agreed).to_list().all(((id, was)) => {
    not bears_on(before, bull_id, was)
      or (after.trades.get(id) is some(trade) and is_unconfirmed(trade))
  })
}

// He's one of its bulls, or a sire of either herd.
fn bears_on(db: State, bull_id: Str, trade: Trade) -> Bool {
  [trade.proposer, trade.recipient].any(
    side => side.bull_id == bull_id or db.services.has((side.ranch_id, bull_id))
  )
}

fn is_unconfirmed(trade: Trade) -> Bool {
  not trade.has_proposer_confirmed and not trade.has_recipient_confirmed
}

fn only_trades_take_bulls(before: State, after: State) -> Bool {
  after.bulls.all_changes(before.bulls, (id, old_bull, new_bull) => {
    (some(was), some(bull)) = (old_bull, new_bull) else return true
    if bull.keeper_id == was.keeper_id or was.standing is :away { return true }
    trade_id = bull.last_trade_id else return false
    before.trades.get(trade_id)?.status == :agreed
      and after.trades.get(trade_id) is some(trade)
      and trade.status is :completed
      and trade.has_bull(id)
  })
}

// ## Which bulls may be traded, and when

pub fn keep_proposals(before: State, after: State, edit tx: Tx) {
  kin_stay_apart = tx.keeps_rule(
    "no trade is proposed, agreed or confirmed that would put a bull among close kin",
    kin_are_kept_apart(before, after),
  )
  proved require kin_stay_apart

  both_are_on_offer = tx.keeps_rule(
    "a trade is only proposed or agreed while both bulls are on offer",
    both_bulls_are_offered(before, after),
  )
  proved require both_are_on_offer

  dates_are_true =
    tx.keeps_rule("a proposal is dated when it's made", proposals_are_dated(before, after, tx.now))
  proved require dates_are_true
}

// A trade that later records show to be unsafe stays open or agreed, but can't go any further.
fn kin_are_kept_apart(before: State, after: State) -> Bool {
  after.trades.all_changes(before.trades, (_, old_trade, new_trade) => {
    trade = new_trade else return true
    step_of(old_trade, trade) is not :proposal | :acceptance | :confirmation | :handover
      or (has_no_kin_in(before, trade.proposer.bull_id, trade.recipient.ranch_id)
        and has_no_kin_in(before, trade.recipient.bull_id, trade.proposer.ranch_id))
  })
}

fn has_no_kin_in(db: State, bull_id: Str, ranch_id: Str) -> Bool {
  claim result == kinship.may_join(db, bull_id, ranch_id)

  kinship.sires_of(db, ranch_id).all(sire_id => not kinship.is_close(db, bull_id, sire_id))
}

fn both_bulls_are_offered(before: State, after: State) -> Bool {
  after.trades.all_changes(before.trades, (_, old_trade, new_trade) => {
    trade = new_trade else return true
    match step_of(old_trade, trade) {
      :proposal => offers_both(before, trade) and offers_both(after, trade)
      :acceptance => offers_both(before, trade)
      else => true
    }
  })
}

fn offers_both(db: State, trade: Trade) -> Bool {
  is_offered(db, trade.proposer) and is_offered(db, trade.recipient)
}

// This doesn't call `State.is_offering`, as the mutations do, so that one slip can't change both.
fn is_offered(db: State, side: Side) -> Bool {
  db.bulls.get(side.bull_id) is some(bull)
    and bull.standing is :offered
    and bull.keeper_id == side.ranch_id
}

// Its 30 days are counted from that date.
fn proposals_are_dated(before: State, after: State, now: Moment) -> Bool {
  after.trades.all_new_values(before.trades, trade => trade.proposed_at, at => at == now)
}

// ## Falling through

pub fn keep_endings(before: State, after: State, edit tx: Tx, is_secretary: Bool) {
  causes_are_true = tx.keeps_rule(
    "a trade only falls through for the cause that it gives",
    trades_fall_through_for_cause(before, after, is_secretary),
  )
  proved require causes_are_true

  // A proof can't tell what Stet's sign-in does to an account, so this is only checked.
  tx.guard_rule(
    "a trade only falls through for a disabled rancher if their account is disabled",
    named_accounts_are_disabled(before, after, tx.members),
  )

  proposals_need_offers = tx.keeps_rule(
    "a bull's live proposals all end as he leaves or is taken off the exchange",
    proposals_end_with_offers(before, after, tx.now),
  )
  proved require proposals_need_offers

  changes_end_trades = tx.keeps_rule(
    "no trade stays open or agreed once a bull's number, birth, father or breed has changed",
    trades_end_with_records(before, after),
  )
  proved require changes_end_trades
}

fn trades_fall_through_for_cause(before: State, after: State, is_secretary: Bool) -> Bool {
  after.trades.all_changes(before.trades, (_, _, new_trade) => {
    trade = new_trade else return true
    match trade.status {
      :bull_gone(id) => trade.has_bull(id) and has_left(before, after, id)
      :offer_ended(id) => trade.has_bull(id) and is_off_the_exchange(before, after, id)
      :record_changed(id) => trade.has_bull(id) and has_record_changed(before, after, id)
      :failed_trich(id) => trade.has_bull(id) and after.has_trich(id)
      :rancher_disabled(id) =>
        (trade.proposer.ranch_id == id or trade.recipient.ranch_id == id) and is_secretary
      else => true
    }
  })
}

fn has_left(before: State, after: State, bull_id: Str) -> Bool {
  before.bulls.get(bull_id) is some(was)
    and herd_rules.has_left(before, after, bull_id, was.keeper_id)
}

fn is_off_the_exchange(before: State, after: State, bull_id: Str) -> Bool {
  before.bulls.get(bull_id)?.standing == :offered
    and after.bulls.get(bull_id)?.standing == :on_ranch
}

fn named_accounts_are_disabled(before: State, after: State, accounts: Members) -> Bool {
  after.trades.all_changes(before.trades, (_, _, trade) => {
    some(:rancher_disabled(id)) = trade?.status else return true
    accounts.get(id)?.disabled == true
  })
}

// It makes no difference whether he was traded, sold, deleted or just taken off the exchange.
fn proposals_end_with_offers(before: State, after: State, now: Moment) -> Bool {
  after.bulls.all_changes(before.bulls, (id, old_bull, _) => {
    was = old_bull else return true
    side = Side { ranch_id: was.keeper_id, bull_id: id }
    not is_offered(before, side) or is_offered(after, side) or has_no_live_proposal(after, id, now)
  })
}

fn has_no_live_proposal(db: State, bull_id: Str, now: Moment) -> Bool {
  claim result == every id: Text {
    if db.trades.row(id) is some(trade) and trade.has_bull(bull_id) { not trade.is_live(now) }
  }

  db.trades.all_with_key(it => it.bull, bull_id).values().all(trade => not trade.is_live(now))
}

// A proposal that has expired counts too, since a clock that's set back would revive it.
fn trades_end_with_records(before: State, after: State) -> Bool {
  after.bulls.all_changes(before.bulls, (id, _, _) => {
    not has_record_changed(before, after, id) or has_only_ended_trades(after, id)
  })
}

fn has_record_changed(before: State, after: State, bull_id: Str) -> Bool {
  (some(was), some(bull)) = (before.bulls.get(bull_id), after.bulls.get(bull_id)) else return false
  bull.number != was.number
    or bull.born != was.born
    or bull.father_id != was.father_id
    or not breeds.are_same(bull.breed, was.breed)
}

pub fn has_only_ended_trades(db: State, bull_id: Str) -> Bool {
  claim result == every id: Text {
    if db.trades.row(id) is some(trade) and trade.has_bull(bull_id) {
      trade.status is not :open | :agreed
    }
  }

  db.trades
    .all_with_key(it => it.bull, bull_id)
    .values()
    .all(trade => trade.status is not :open | :agreed)
}

// ## What the rules add up to

// The bulls of each agreed trade are on their own ranches, off the exchange, and in no other.
pub spec fn are_promises_sound(db: State) -> Bool {
  (every id: Text {
    if db.trades.row(id) is some(it) and it.status is :agreed {
      is_held(db, it.proposer) and is_held(db, it.recipient)
    }
  })
    and (every id: Text {
      every other_id: Text {
        if id != other_id
            and db.trades.row(id) is some(it)
            and it.status is :agreed
            and db.trades.row(other_id) is some(other)
            and other.status is :agreed {
          not other.has_bull(it.proposer.bull_id) and not other.has_bull(it.recipient.bull_id)
        }
      }
    })
}

// That's true of a new server, and of an earlier release's data.
pub proof fn promises_start_sound(db: State) {
  require every id: Text { db.trades.row(id)?.status != :agreed }
  claim are_promises_sound(db)
}
