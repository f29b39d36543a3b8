// What the server saves, and the rules that it follows. Rows are held in memory, and each change is
// synced to a log on disk before the reply is sent.
import server/members
import server/private_rows { Private }
import server/saved_state
import server/store
import ./records {
  Bull, Dispute, Event, HealthTest, Message, Ranch, Request, Service, Side, Standing, Trade,
}
import ./health_rules
import ./notices
import ./request_rules
import ./rules
import ./trade_rules
import ./roles { Role }

// A form shows the message that follows each `where`.
pub type UserName = Text
  where not it.is_blank() and it.char_count() <= 100, "Enter a name of up to 100 characters."

pub type State {
  // By user id. Show these to others, and not email addresses.
  pub names: store.Table<Text, UserName> = store.Table(),

  // Each rancher has one ranch, and its id is their user id.
  pub ranches: store.Table<Text, Ranch> = store.Table(),

  // The herd book, which all the ranches share, so that a bull has one record wherever he goes.
  pub bulls: store.Table<Text, Bull, store.InMemory, BullIndexes> = store.Table(),

  // Each herd's sires, past and present. The key is the ranch and then the bull.
  pub services: store.Table<(Text, Text), Service, store.InMemory, ServiceIndexes> = store.Table(),

  // When a bull last left a ranch, whether or not it lists him. The key is the same.
  pub departures: store.Table<(Text, Text), Moment> = store.Table(),

  // The key is the bull and then an id, so that his history is in order.
  pub history: store.Table<(Text, Text), Event> = store.Table(),

  // The key is the bull and then an id, as for his history.
  pub tests: store.Table<(Text, Text), HealthTest> = store.Table(),

  pub requests: Requests = store.Table(),
  pub disputes: store.Table<Text, Dispute, store.InMemory, DisputeIndexes> = store.Table(),
  pub trades: Trades = store.Table(),

  // The key is the trade and then an id. Each row's owner is that trade.
  pub messages: store.Table<(Text, Text), Private<Message>> = store.Table(),
}

pub data BullIndexes {
  number: store.Index<Text>,
  father: store.Index<Text>,
  ranch: store.Index<Text>,
  standing: store.Index<Int>,
  keeper_if_away: store.Index<Text>,
}

pub BullIndexes is store.Indexes<Text, Bull> {
  fn add_keys(edit self, _id: Text, bull: Bull) {
    @number.add_unique(records.number_key(bull.number))
    if bull.father_id is some(father_id) { @father.add(father_id) }
    if bull.standing is :away {
      @keeper_if_away.add(bull.keeper_id)
    } else {
      @ranch.add(bull.keeper_id)
    }

    @standing.add(Int(bull.standing))
  }
}

pub data ServiceIndexes { bull: store.Index<Text> }

pub ServiceIndexes is store.Indexes<(Text, Text), Service> {
  fn add_keys(edit self, key: (Text, Text), _service: Service) { @bull.add(key.1) }
}

pub type Requests = store.Table<Text, Request, store.InMemory, RequestIndexes>

// The last two have only the waiting requests: by the bull, and by the ranch and then the bull.
pub data RequestIndexes {
  ranch: store.Index<Text>,
  waiting: store.Index<Text>,
  waiting_from: store.Index<(Text, Text)>,
}

pub RequestIndexes is store.Indexes<Text, Request> {
  fn add_keys(edit self, _id: Text, request: Request) {
    @ranch.add(request.ranch_id)
    if request.status is not :waiting { return }
    @waiting.add(request.bull_id)
    @waiting_from.add_unique((request.ranch_id, request.bull_id))
  }
}

// `open` has only the open disputes, by their bulls.
pub data DisputeIndexes {
  bull: store.Index<Text>,
  open: store.Index<Text>,
  ruled: store.Index<Moment>,
}

pub DisputeIndexes is store.Indexes<Text, Dispute> {
  fn add_keys(edit self, _id: Text, dispute: Dispute) {
    @bull.add(dispute.bull_id)
    if dispute.ruling is some(ruling) { @ruled.add(ruling.at) } else { @open.add(dispute.bull_id) }
  }
}

pub type Trades = store.Table<Text, Trade, store.InMemory, TradeIndexes>

// `agreed` has only the agreed trades, by their bulls.
pub data TradeIndexes {
  ranch: store.Index<Text>,
  bull: store.Index<Text>,
  agreed: store.Index<Text>,
}

pub TradeIndexes is store.Indexes<Text, Trade> {
  fn add_keys(edit self, _id: Text, trade: Trade) {
    @ranch.add(trade.proposer.ranch_id)
    @ranch.add(trade.recipient.ranch_id)
    @bull.add(trade.proposer.bull_id)
    @bull.add(trade.recipient.bull_id)
    if trade.status is not :agreed { return }
    @agreed.add(trade.proposer.bull_id)
    @agreed.add(trade.recipient.bull_id)
  }
}

// For an id that came from a saved row. One from a caller goes through access.stet.
pub fn State.bull(self, id: Str) -> Bull { @bulls.get(id) else panic("a row names a missing bull") }

pub fn State.ranch(self, id: Str) -> Ranch {
  @ranches.get(id) else panic("a row names a missing ranch")
}

pub fn State.bulls_on(self, ranch_id: Str) -> List<Text> {
  claim every id: Text {
    result.has(id) == (@bulls.row(id) is some(it) and it.is_on(ranch_id))
  }

  @bulls.all_with_key(it => it.ranch, ranch_id).keys()
}

pub fn State.bulls_who_left(self, ranch_id: Str) -> List<Text> {
  claim every id: Text {
    result.has(id) == (@departures.row((ranch_id, id)) is not none)
  }

  @departures.all().under(ranch_id).keys().map(key => copy key.1)
}

pub fn State.offered_bulls(self) -> List<Text> {
  claim every id: Text { result.has(id) == (@bulls.row(id)?.standing == :offered) }

  @bulls.all_with_key(it => it.standing, Int(Standing.offered)).keys()
}

// Whether the bull is still on that ranch, and still on the exchange.
pub fn State.is_offering(self, side: Side) -> Bool {
  @bulls.get(side.bull_id) is some(bull)
    and bull.keeper_id == side.ranch_id
    and bull.standing is :offered
}

pub fn State.live_trades_of(self, bull_id: Str, now: Moment) -> List<(Text, Trade)> {
  @trades.all_with_key(it => it.bull, bull_id).to_list().filter(((_, trade)) => trade.is_live(now))
}

pub fn State.is_promised(self, bull_id: Str) -> Bool {
  claim result == any id: Text {
    @trades.row(id) is some(it) and it.has_bull(bull_id) and it.status is :agreed
  }

  @trades.count_by(it => it.agreed, bull_id) > 0
}

pub fn State.is_asking_for(self, ranch_id: Str, bull_id: Str) -> Bool {
  @requests.count_by(it => it.waiting_from, (ranch_id, bull_id)) > 0
}

pub fn State.is_disputed(self, bull_id: Str) -> Bool {
  claim result == @has_open_dispute(bull_id)

  @disputes.count_by(it => it.open, bull_id) > 0
}

pub spec fn State.has_open_dispute(self, bull_id: Str) -> Bool {
  any id: Text {
    @disputes.row(id) is some(it) and it.bull_id == bull_id and it.ruling is none
  }
}

pub fn State.tests_of(self, bull_id: Str) -> List<HealthTest> {
  claim every id: Text {
    if @tests.row((bull_id, id)) is some(it) { result.has(it) }
  }

  claim every it in result {
    any id: Text { @tests.row((bull_id, id)) == it }
  }

  keys = @tests.all().under(bull_id).keys()
  found = keys.map(key => @tests.get(key) else panic("a walk has just listed it"))
  prove every i in 0..keys.size { @tests.row((bull_id, keys[i].1)) == found[i] }
  found
}

pub fn State.has_trich(self, bull_id: Str) -> Bool {
  claim result == @has_trich_failure(bull_id)

  @tests_of(bull_id).any(it => it.kind is :trich and it.outcome is :failed and it.strike is none)
}

pub spec fn State.has_trich_failure(self, bull_id: Str) -> Bool {
  any id: Text {
    @tests.row((bull_id, id)) is some(it)
      and it.kind is :trich
      and it.outcome is :failed
      and it.strike is none
  }
}

pub fn State.sons_of(self, id: Str) -> List<(Text, Bull)> {
  @bulls.all_with_key(it => it.father, id).to_list()
}

pub fn State.add_event(edit self, edit tx: saved_state.Tx, bull_id: Str, summary: Str) {
  @history.insert((bull_id, tx.new_id()), Event { at: tx.now, author_id: tx.user_id, summary })
}

pub State is store.Tables

pub const database = saved_state.Database<State>.new()

// Users sign in with an email address that they've shown is theirs. Their session is in a cookie.
pub const store_options: saved_state.Options = saved_state.Options {
  members: members.Options {
    token_transport: :cookie,
    names: :confirmed_emails,
    // So that an admin who leaves can be removed by another.
    top_role: Role.admin.rank(),
  },
}

pub State is saved_state.Stored {
  keeps_members = true
  keeps_jobs = true
  staff_role = Role.secretary.rank()  // The lowest rank for an export that takes `Staff`.

  fn add_to_change(before: State, edit after: State, edit tx: saved_state.Tx) {
    notices.warn_of_setbacks(before, after, edit tx)
  }

  // This runs after every change, whichever mutation, job or sign-up made it. If a rule is broken,
  // nothing is saved. Each `proved require` proves that no change breaks its rule, and
  // state.tests breaks each one on purpose.
  fn rules(before: State, after: State, edit tx: saved_state.Tx) {
    // A new table won't compile until it's listed here, as a reminder to give it a rule.
    State {
      names,
      ranches,
      bulls: _,
      services: _,
      departures: _,
      history,
      tests: _,
      requests: _,
      disputes: _,
      trades: _,
      messages: _,
    } = after

    is_secretary = tx.role >= Role.secretary.rank()

    only_own_name = names.all_changes(before.names, (member_id, _, _) => member_id == tx.user_id)
    kept_names =
      tx.keeps_rule("only the secretary can set someone else's name", only_own_name or is_secretary)
    proved require kept_names

    only_own_ranch =
      ranches.all_changes(before.ranches, (id, _, ranch) => id == tx.user_id and ranch is not none)
    kept_ranches =
      tx.keeps_rule("only its rancher describes a ranch, and it's never removed", only_own_ranch)
    proved require kept_ranches

    kept_keepers = tx.keeps_rule(
      "only his keeper or the secretary changes a bull's record",
      rules.keepers_keep_bulls(before, after, tx.user_id, is_secretary),
    )
    proved require kept_keepers

    kept_herds = tx.keeps_rule(
      "only a ranch itself rewrites its herd's history",
      rules.ranches_keep_histories(before, after, tx.user_id, records.year_of(tx.now)),
    )
    proved require kept_herds

    kept_pedigrees = tx.keeps_rule(
      "only the secretary changes a bull's number, his year of birth or a father on record",
      is_secretary or rules.pedigrees_stand(before, after),
    )
    proved require kept_pedigrees

    kept_logged = tx.keeps_rule(
      "each change to a pedigree is in the bull's history",
      rules.pedigree_changes_are_logged(before, after),
    )
    proved require kept_logged

    kept_history = tx.keeps_rule(
      "a bull's history is never changed",
      history.all_old_rows(before.history, _ => false),
    )
    proved require kept_history

    kept_rulings = tx.keeps_rule(
      "only the secretary rules on a dispute, and only its author raises or withdraws it",
      rules.secretary_settles_disputes(before, after, tx.user_id, is_secretary),
    )
    proved require kept_rulings

    kept_consent = tx.keeps_rule(
      "a proposal's terms never change, and each ranch only speaks for itself",
      trade_rules.each_speaks_for_itself(before, after, tx.user_id),
    )
    proved require kept_consent

    kept_together = tx.keeps_rule(
      "a trade moves both bulls together, and only if neither has gone elsewhere",
      trade_rules.both_bulls_move(before, after),
    )
    proved require kept_together

    kept_agreements = tx.keeps_rule(
      "a trade is only agreed in time, which takes both bulls off the exchange and moves neither",
      trade_rules.agreeing_moves_nothing(before, after, tx.now),
    )
    proved require kept_agreements

    kept_promises = tx.keeps_rule(
      "no trade stays agreed once one of its bulls has left or is offered",
      trade_rules.promised_bulls_stay(before, after),
    )
    proved require kept_promises

    kept_confirmations = tx.keeps_rule(
      "a trade is made just when both ranches have confirmed, each with both bulls' papers in order",
      trade_rules.both_confirm_with_papers(before, after, tx.now),
    )
    proved require kept_confirmations

    kept_doubts = tx.keeps_rule(
      "no confirmation outlasts a new dispute about either bull, or about a sire of either herd",
      trade_rules.disputes_cancel_confirmations(before, after),
    )
    proved require kept_doubts

    kept_from_theft = tx.keeps_rule(
      "nobody takes a bull from another ranch except by a trade",
      trade_rules.only_trades_take_bulls(before, after),
    )
    proved require kept_from_theft

    kept_approvals = tx.keeps_rule(
      "a bull on no ranch only gets a new keeper if his keeper or another secretary approves",
      rules.new_keepers_are_approved(before, after, tx.user_id, is_secretary),
    )
    proved require kept_approvals

    kept_apart = tx.keeps_rule(
      "no trade is proposed, agreed or confirmed that would put a bull among close kin",
      trade_rules.kin_are_kept_apart(before, after),
    )
    proved require kept_apart

    kept_offers = tx.keeps_rule(
      "a trade is only proposed or agreed while both bulls are on offer",
      trade_rules.both_bulls_are_offered(before, after),
    )
    proved require kept_offers

    kept_dates = tx.keeps_rule(
      "a proposal is dated when it's made",
      trade_rules.proposals_are_dated(before, after, tx.now),
    )
    proved require kept_dates

    kept_causes = tx.keeps_rule(
      "a trade only falls through for the cause that it gives",
      trade_rules.proposals_fall_through_for_cause(before, after, is_secretary),
    )
    proved require kept_causes

    // A proof can't tell what Stet's sign-in does to an account, so this is only checked.
    tx.guard_rule(
      "a trade only falls through for a disabled rancher if their account is disabled",
      trade_rules.named_accounts_are_disabled(before, after, tx.members),
    )

    kept_endings = tx.keeps_rule(
      "a bull's live proposals all end as he leaves or is taken off the exchange",
      trade_rules.proposals_end_with_offers(before, after, tx.now),
    )
    proved require kept_endings

    kept_terms = tx.keeps_rule(
      "no trade stays open or agreed once a bull's number, birth, father or breed has changed",
      trade_rules.proposals_end_with_records(before, after),
    )
    proved require kept_terms

    kept_sires = tx.keeps_rule(
      "a trade drops no sire from any herd's history",
      rules.trades_drop_no_sires(before, after),
    )
    proved require kept_sires

    kept_services = tx.keeps_rule(
      "a bull's service begins as he comes to a ranch, and ends but stays on record as he leaves",
      rules.services_follow_moves(before, after, records.year_of(tx.now)),
    )
    proved require kept_services

    kept_moves = tx.keeps_rule(
      "each of a bull's moves is in his history",
      rules.moves_are_logged(before, after),
    )
    proved require kept_moves

    kept_departures = tx.keeps_rule(
      "every ranch that a bull has left stays on record, and no other does",
      rules.departures_are_kept(before, after),
    )
    proved require kept_departures

    kept_bulls = tx.keeps_rule(
      "a bull who has a history, a dispute, a proposal or a test is never deleted",
      rules.bulls_on_record_stay(before, after),
    )
    proved require kept_bulls

    kept_own_years = tx.keeps_rule(
      "what a moved year was is remembered, until that year is otherwise changed",
      rules.own_years_are_kept(before, after),
    )
    proved require kept_own_years

    kept_years = tx.keeps_rule(
      "no year of birth or of service is saved before it has come",
      rules.no_year_is_to_come(before, after, records.year_of(tx.now)),
    )
    proved require kept_years

    kept_requests = tx.keeps_rule(
      "a ranch makes its own request, which ends once, and as its ending says",
      request_rules.requests_are_true(before, after, tx.user_id, is_secretary),
    )
    proved require kept_requests

    kept_asking = tx.keeps_rule(
      "a bull on no ranch only goes to a new keeper who has asked for him",
      request_rules.new_keepers_have_asked(before, after),
    )
    proved require kept_asking

    kept_waiting = tx.keeps_rule(
      "a bull's requests all end as he comes to a ranch or is deleted",
      request_rules.requests_end_with_bulls(before, after),
    )
    proved require kept_waiting

    kept_messages = tx.keeps_rule(
      "only a trade's two ranches write about it, and no message is changed",
      trade_rules.only_parties_write(before, after, tx.user_id),
    )
    proved require kept_messages

    kept_tests = tx.keeps_rule(
      "only the ranch where a bull stands records a test, and it's never edited or deleted",
      health_rules.tests_are_kept(before, after, tx.user_id),
    )
    proved require kept_tests

    kept_strikes = tx.keeps_rule(
      "only a secretary who isn't his keeper strikes out a test, and that's never undone",
      health_rules.secretaries_strike_out(before, after, tx.user_id, is_secretary),
    )
    proved require kept_strikes

    kept_own_tests = tx.keeps_rule(
      "nobody strikes out a test that they recorded",
      health_rules.nobody_strikes_their_own(before, after, tx.user_id),
    )
    proved require kept_own_tests

    kept_test_dates = tx.keeps_rule(
      "no test is dated in the future, or before the bull's year of birth",
      health_rules.tests_are_dated(before, after, tx.now),
    )
    proved require kept_test_dates

    kept_stays = tx.keeps_rule(
      "a test belongs to the stay that it was recorded in, which ends just as the bull leaves",
      health_rules.stays_are_counted(before, after),
    )
    proved require kept_stays

    kept_clean = tx.keeps_rule(
      "a failed trich test ends a bull's offer and his trades, and he isn't offered while it stands",
      health_rules.trich_stops_trading(before, after),
    )
    proved require kept_clean

    // Those tests look only at what has changed. These say what stays true of all the rows.
    if not tx.skips_proof {
      proved require if trade_rules.are_promises_sound(before) {
        trade_rules.are_promises_sound(after)
      }

      proved require if health_rules.is_trich_kept_out(before) {
        health_rules.is_trich_kept_out(after)
      }
    }
  }

  // This runs after every change too, and on all the rows when a new release starts.
  fn invariants(before: State, after: State, edit checks: saved_state.Checks) {
    are_older = rules.fathers_are_older(before, after)
    kept_fathers =
      checks.keeps_rule("a father is in the herd book, and was born before his son", are_older)
    proved require kept_fathers

    are_recorded = rules.sires_are_recorded(before, after)
    kept_recorded = checks.keeps_rule("each of a herd's sires is in the herd book", are_recorded)
    proved require kept_recorded

    are_born = rules.sires_serve_after_birth(before, after)
    kept_births = checks.keeps_rule("no bull serves a herd before he's born", are_born)
    proved require kept_births

    // Those tests look only at what has changed. This says that they're enough for all the rows.
    proved require if checks.have_passed()
        and rules.is_sound(before)
        and are_older
        and are_recorded
        and are_born {
      rules.is_sound(after)
    }
  }
}
