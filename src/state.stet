// What the server saves, and the rules that it follows. Rows are held in memory, and each change is
// synced to a log on disk before the reply is sent.
import server/members
import server/private_rows { Private }
import server/saved_state
import server/store
import ./records {
  Bull, Dispute, Event, HealthTest, Message, Ranch, Request, Service, Side, Standing, Trade,
}
import ./book_rules
import ./health_rules
import ./herd_rules
import ./member_rules
import ./notices
import ./request_rules
import ./row_rules
import ./trade_rules
import ./roles { Role }

// A form shows the message that follows each `where`.
pub type UserName = Text
  where not it.is_blank() and it.char_count() <= 100, "Enter a name of up to 100 characters."

pub type State {
  // By user id. Show these to others, and not email addresses.
  pub names: store.Table<Text, UserName> = store.Table(),

  // Each rancher has one ranch, and its id is their user id.
  pub ranches: store.Table<Text, Ranch> = store.Table(),

  // The herd book, which all the ranches share, so that a bull has one record wherever he goes.
  pub bulls: store.Table<Text, Bull, store.InMemory, BullIndexes> = store.Table(),

  // Each herd's sires, past and present. The key is the ranch and then the bull.
  pub services: store.Table<(Text, Text), Service, store.InMemory, ServiceIndexes> = store.Table(),

  // When a bull last left a ranch, whether or not it lists him. The key is the same.
  pub departures: store.Table<(Text, Text), Moment> = store.Table(),

  // The key is the bull and then an id, so that his history is in order.
  pub history: store.Table<(Text, Text), Event> = store.Table(),

  // The key is the bull and then an id, as for his history.
  pub tests: store.Table<(Text, Text), HealthTest> = store.Table(),

  pub requests: Requests = store.Table(),
  pub disputes: store.Table<Text, Dispute, store.InMemory, DisputeIndexes> = store.Table(),
  pub trades: Trades = store.Table(),

  // The key is the trade and then an id. Each row's owner is that trade.
  pub messages: store.Table<(Text, Text), Private<Message>> = store.Table(),
}

pub data BullIndexes {
  number: store.Index<Text>,
  father: store.Index<Text>,
  ranch: store.Index<Text>,
  standing: store.Index<Int>,
  keeper_if_away: store.Index<Text>,
}

pub BullIndexes is store.Indexes<Text, Bull> {
  fn add_keys(edit self, _id: Text, bull: Bull) {
    @number.add_unique(records.number_key(bull.number))
    if bull.father_id is some(father_id) { @father.add(father_id) }
    if bull.standing is :away {
      @keeper_if_away.add(bull.keeper_id)
    } else {
      @ranch.add(bull.keeper_id)
    }

    @standing.add(Int(bull.standing))
  }
}

pub data ServiceIndexes { bull: store.Index<Text> }

pub ServiceIndexes is store.Indexes<(Text, Text), Service> {
  fn add_keys(edit self, key: (Text, Text), _service: Service) { @bull.add(key.1) }
}

pub type Requests = store.Table<Text, Request, store.InMemory, RequestIndexes>

// The last two have only the waiting requests: by the bull, and by the ranch and then the bull.
pub data RequestIndexes {
  ranch: store.Index<Text>,
  waiting: store.Index<Text>,
  waiting_from: store.Index<(Text, Text)>,
}

pub RequestIndexes is store.Indexes<Text, Request> {
  fn add_keys(edit self, _id: Text, request: Request) {
    @ranch.add(request.ranch_id)
    if request.status is not :waiting { return }
    @waiting.add(request.bull_id)
    @waiting_from.add_unique((request.ranch_id, request.bull_id))
  }
}

// `open` has only the open disputes, by their bulls.
pub data DisputeIndexes {
  bull: store.Index<Text>,
  open: store.Index<Text>,
  ruled: store.Index<Moment>,
}

pub DisputeIndexes is store.Indexes<Text, Dispute> {
  fn add_keys(edit self, _id: Text, dispute: Dispute) {
    @bull.add(dispute.bull_id)
    if dispute.ruling is some(ruling) { @ruled.add(ruling.at) } else { @open.add(dispute.bull_id) }
  }
}

pub type Trades = store.Table<Text, Trade, store.InMemory, TradeIndexes>

// `agreed` has only the agreed trades, by their bulls.
pub data TradeIndexes {
  ranch: store.Index<Text>,
  bull: store.Index<Text>,
  agreed: store.Index<Text>,
}

pub TradeIndexes is store.Indexes<Text, Trade> {
  fn add_keys(edit self, _id: Text, trade: Trade) {
    @ranch.add(trade.proposer.ranch_id)
    @ranch.add(trade.recipient.ranch_id)
    @bull.add(trade.proposer.bull_id)
    @bull.add(trade.recipient.bull_id)
    if trade.status is not :agreed { return }
    @agreed.add(trade.proposer.bull_id)
    @agreed.add(trade.recipient.bull_id)
  }
}

// For an id that came from a saved row. One from a caller goes through access.stet.
pub fn State.bull(self, id: Str) -> Bull { @bulls.get(id) else panic("a row names a missing bull") }

pub fn State.ranch(self, id: Str) -> Ranch {
  @ranches.get(id) else panic("a row names a missing ranch")
}

pub fn State.bulls_on(self, ranch_id: Str) -> List<Text> {
  claim every id: Text {
    result.has(id) == (@bulls.row(id) is some(it) and it.is_on(ranch_id))
  }

  @bulls.all_with_key(it => it.ranch, ranch_id).keys()
}

pub fn State.bulls_who_left(self, ranch_id: Str) -> List<Text> {
  claim every id: Text {
    result.has(id) == (@departures.row((ranch_id, id)) is not none)
  }

  @departures.all().under(ranch_id).keys().map(key => copy key.1)
}

pub fn State.offered_bulls(self) -> List<Text> {
  claim every id: Text { result.has(id) == (@bulls.row(id)?.standing == :offered) }

  @bulls.all_with_key(it => it.standing, Int(Standing.offered)).keys()
}

// Whether the bull is still on that ranch, and still on the exchange.
pub fn State.is_offering(self, side: Side) -> Bool {
  @bulls.get(side.bull_id) is some(bull)
    and bull.keeper_id == side.ranch_id
    and bull.standing is :offered
}

pub fn State.live_trades_of(self, bull_id: Str, now: Moment) -> List<(Text, Trade)> {
  @trades.all_with_key(it => it.bull, bull_id).to_list().filter(((_, trade)) => trade.is_live(now))
}

pub fn State.is_promised(self, bull_id: Str) -> Bool {
  claim result == any id: Text {
    @trades.row(id) is some(it) and it.has_bull(bull_id) and it.status is :agreed
  }

  @trades.count_by(it => it.agreed, bull_id) > 0
}

pub fn State.is_asking_for(self, ranch_id: Str, bull_id: Str) -> Bool {
  @requests.count_by(it => it.waiting_from, (ranch_id, bull_id)) > 0
}

pub fn State.is_disputed(self, bull_id: Str) -> Bool {
  claim result == @has_open_dispute(bull_id)

  @disputes.count_by(it => it.open, bull_id) > 0
}

pub spec fn State.has_open_dispute(self, bull_id: Str) -> Bool {
  any id: Text {
    @disputes.row(id) is some(it) and it.bull_id == bull_id and it.ruling is none
  }
}

pub fn State.tests_of(self, bull_id: Str) -> List<HealthTest> {
  claim every id: Text {
    if @tests.row((bull_id, id)) is some(it) { result.has(it) }
  }

  claim every it in result {
    any id: Text { @tests.row((bull_id, id)) == it }
  }

  keys = @tests.all().under(bull_id).keys()
  found = keys.map(key => @tests.get(key) else panic("a walk has just listed it"))
  prove every i in 0..keys.size { @tests.row((bull_id, keys[i].1)) == found[i] }
  found
}

pub fn State.has_trich(self, bull_id: Str) -> Bool {
  claim result == @has_trich_failure(bull_id)

  @tests_of(bull_id).any(it => it.kind is :trich and it.outcome is :failed and it.strike is none)
}

pub spec fn State.has_trich_failure(self, bull_id: Str) -> Bool {
  any id: Text {
    @tests.row((bull_id, id)) is some(it)
      and it.kind is :trich
      and it.outcome is :failed
      and it.strike is none
  }
}

pub fn State.sons_of(self, id: Str) -> List<(Text, Bull)> {
  @bulls.all_with_key(it => it.father, id).to_list()
}

// older_data.stet takes a line that begins with one of its `pedigree_lines` for a change of
// pedigree, which stops an acceptance. So begin no other kind of line that way.
pub fn State.add_event(edit self, edit tx: saved_state.Tx, bull_id: Str, summary: Str) {
  @history.insert((bull_id, tx.new_id()), Event { at: tx.now, author_id: tx.user_id, summary })
}

pub State is store.Tables

pub const database = saved_state.Database<State>.new()

// Users sign in with an email address that they've shown is theirs. Their session is in a cookie.
pub const store_options: saved_state.Options = saved_state.Options {
  members: members.Options {
    token_transport: :cookie,
    names: :confirmed_emails,
    // So that an admin who leaves can be removed by another.
    top_role: Role.admin.rank(),
  },
}

pub State is saved_state.Stored {
  keeps_members = true
  keeps_jobs = true
  staff_role = Role.secretary.rank()  // The lowest rank for an export that takes `Staff`.

  fn add_to_change(before: State, edit after: State, edit tx: saved_state.Tx) {
    notices.warn_of_setbacks(before, after, edit tx)
  }

  // This runs after every change, whichever mutation, job or sign-up made it. If a rule is broken,
  // nothing is saved. Each subject's file has its rules, where `proved require` proves that no
  // change breaks one. The .tests file beside it breaks each on purpose, under the rule's own
  // words.
  fn rules(before: State, after: State, edit tx: saved_state.Tx) {
    // A new table won't compile until it's listed here, as a reminder to give it a rule.
    State {
      names: _,
      ranches: _,
      bulls: _,
      services: _,
      departures: _,
      history: _,
      tests: _,
      requests: _,
      disputes: _,
      trades: _,
      messages: _,
    } = after

    is_secretary = tx.role >= Role.secretary.rank()
    member_rules.keep(before, after, edit tx, is_secretary)
    trade_rules.keep_consent(before, after, edit tx)
    trade_rules.keep_handovers(before, after, edit tx)
    trade_rules.keep_proposals(before, after, edit tx)
    trade_rules.keep_endings(before, after, edit tx, is_secretary)
    book_rules.keep(before, after, edit tx, is_secretary)
    herd_rules.keep(before, after, edit tx)
    request_rules.keep(before, after, edit tx, is_secretary)
    health_rules.keep(before, after, edit tx, is_secretary)

    // Those checks look only at what has changed. These say what stays true of all the rows. They
    // have to be here, since only a function with a `proved require` passes on those that it calls.
    if not tx.skips_proof {
      proved require if trade_rules.are_promises_sound(before) {
        trade_rules.are_promises_sound(after)
      }

      proved require if health_rules.is_trich_kept_out(before) {
        health_rules.is_trich_kept_out(after)
      }
    }
  }

  // This runs after every change too, and on all the rows when a new release starts.
  fn invariants(before: State, after: State, edit checks: saved_state.Checks) {
    have_held = row_rules.keep(before, after, edit checks)

    // Those checks look only at what has changed. This says that they're enough for all the rows.
    proved require if checks.have_passed() and row_rules.is_sound(before) and have_held {
      row_rules.is_sound(after)
    }
  }
}
