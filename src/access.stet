// Who may do what. Queries and mutations get their rows from these functions, and don't check the
// user themselves. A ranch's id is its rancher's user id.
import calls
import server/backend { Tx, User }
import server/private_rows { Private }
import server/store
import ./records { Bull, Dispute, HealthTest, Message, Ranch, Request, Service, Trade }
import ./roles { Role }
import ./state { State }

// It's none until they've described it. A secretary needn't have one.
pub fn own_ranch(db: State, user_id: Str) -> Ranch? { db.ranches.get(user_id) }

pub fn required_ranch(db: State, user_id: Str) -> Ranch {
  own_ranch(db, user_id) else fail calls.forbidden("Set up your ranch first.")
}

// ## The herd book
// Every member may read all of it.

pub fn all_bulls(db: State) -> List<(Text, Bull)> { db.bulls.all().to_list() }

pub fn bull(db: State, id: Str) -> Bull {
  db.bulls.get(id) else fail calls.not_found("That bull isn't in the herd book.")
}

pub fn ranch(db: State, id: Str) -> Ranch {
  db.ranches.get(id) else fail calls.not_found("There's no such ranch.")
}

// ## A rancher's own records

pub fn own_service(db: State, user_id: Str, bull_id: Str) -> Service {
  db.services.get((user_id, bull_id))
    else fail calls.not_found("That bull is no longer listed among your herd's sires.")
}

// ## Changing a bull's record

// Who is asking. A mutation goes by its Tx, since that's what the rules in state.stet see.
pub data Member { id: Text, is_secretary: Bool }

pub fn reader(user: User) -> Member {
  Member { id: user.id, is_secretary: user.role >= Role.secretary.rank() }
}

pub fn writer(tx: Tx) -> Member {
  Member { id: tx.user_id, is_secretary: tx.role >= Role.secretary.rank() }
}

pub type BullAction = describe | offer | record_test | name_father | mark_gone | take_in | delete

// The page asks this, so that it only offers what the server would allow.
pub fn bull_actions(db: State, member: Member, id: Str) -> List<BullAction> {
  saved = bull(db, id)
  facts = facts_about(db, member, id, saved)
  BullAction.all.filter(action => bull_refusal(member, saved, facts, action) is none)
}

// Returns the bull if the member may do that to him. Otherwise the page shows why they may not.
pub fn bull_to_change(db: State, member: Member, id: Str, action: BullAction) -> Bull {
  saved = bull(db, id)
  if bull_refusal(member, saved, facts_about(db, member, id, saved), action) is some(reason) {
    fail calls.forbidden(reason)
  }

  saved
}

data Facts { has_ranch: Bool, has_asked: Bool, is_deletable: Bool }

// A bull's proposals are private, so they're only looked at for his keeper.
fn facts_about(db: State, member: Member, id: Str, saved: Bull) -> Facts {
  Facts {
    has_ranch: db.ranches.has(member.id),
    has_asked: db.is_asking_for(member.id, id),
    is_deletable: saved.keeper_id == member.id and not is_relied_on(db, id, saved),
  }
}

fn bull_refusal(member: Member, saved: Bull, facts: Facts, action: BullAction) -> Text? {
  if not may(action, is_keeper: saved.keeper_id == member.id, is_secretary: member.is_secretary) {
    return "That bull isn't on your ranch."
  }

  match action {
    :name_father if saved.father_id is not none or saved.is_father_ruled_on =>
      "Only the secretary can change {saved.name}'s father now. Dispute his pedigree if it's wrong."
    :offer | :record_test | :mark_gone if saved.standing is :away =>
      "{saved.name} has already left the ranch."
    :take_in if saved.standing is not :away => "{saved.name} is already on a member's ranch."
    :take_in if not facts.has_ranch => "Set up your ranch first."
    :take_in if facts.has_asked => "You've already asked to take in {saved.name}."
    :delete if not facts.is_deletable =>
      "Other records rely on {saved.name}, so he has to stay in the herd book."
    else => none
  }
}

// The first row that matches wins. For anyone but his keeper, taking a bull in is only a request.
table may(action: BullAction, is_keeper: Bool, is_secretary: Bool) -> Bool {
  :take_in                | _    | _    => true
  _                       | true | _    => true
  :describe or :mark_gone | _    | true => true
  _                       | _    | _    => false
}

// His place among his own keeper's sires doesn't count, since that's deleted with him.
fn is_relied_on(db: State, id: Str, saved: Bull) -> Bool {
  own_services = if db.services.has((saved.keeper_id, id)) { 1 } else { 0 }
  not db.sons_of(id).is_empty()
    or db.services.count_by(it => it.bull, id) > own_services
    or db.history.count_under(id) > 0
    or db.tests.count_under(id) > 0
    or db.disputes.count_by(it => it.bull, id) > 0
    or was_ever_proposed(db, id)
}

fn was_ever_proposed(db: State, bull_id: Str) -> Bool {
  claim result == any id: Text { db.trades.row(id) is some(it) and it.has_bull(bull_id) }

  db.trades.count_by(it => it.bull, bull_id) > 0
}

// ## Health tests
// Every member may read them all.

pub fn may_strike(member: Member, tested: Bull, test: HealthTest) -> Bool {
  member.is_secretary and tested.keeper_id != member.id and test.author_id != member.id
}

pub fn test_to_strike(db: State, member: Member, bull_id: Str, id: Str) -> HealthTest {
  tested = bull(db, bull_id)
  saved = db.tests.get((bull_id, id)) else fail calls.not_found("He has no such test.")
  if not may_strike(member, tested, saved) {
    fail calls.forbidden(
      "Only a secretary who isn't his keeper, and didn't record the test, can strike it out."
    )
  }

  if saved.strike is not none { fail calls.invalid("That test has already been struck out.") }
  saved
}

// ## Requests to take in a bull
// The asker sees their own. His keeper and the secretaries see those that are waiting.

// The newest comes first.
pub fn own_requests(db: State, user_id: Str) -> List<(Text, Request)> {
  db.requests.all_with_key(it => it.ranch, user_id).reversed().to_list()
}

// The oldest comes first.
pub fn requests_to_answer(db: State, member: Member) -> List<(Text, Request)> {
  waiting = if member.is_secretary {
    db.requests.all_by(it => it.waiting).to_list()
  } else {
    db.bulls
      .all_with_key(it => it.keeper_if_away, member.id)
      .keys()
      .flat_map(id => db.requests.all_with_key(it => it.waiting, id).to_list())
  }

  waiting.filter(((_, it)) => it.ranch_id != member.id).sorted_by(((id, _)) => copy id)
}

pub fn request_to_answer(db: State, member: Member, id: Str) -> Request {
  if db.requests.get(id) is some(saved) {
    if saved.ranch_id == member.id { fail calls.forbidden("Nobody can answer their own request.") }
    if member.is_secretary or db.bulls.get(saved.bull_id)?.keeper_id == member.id { return saved }
  }

  fail calls.not_found("That request isn't waiting for your answer.")
}

pub fn request_to_withdraw(db: State, user_id: Str, id: Str) -> Request {
  if db.requests.get(id) is some(saved) and saved.ranch_id == user_id { return saved }
  fail calls.not_found("You've made no such request.")
}

// ## Disputes
// Every member may read them all, and raise one.

pub fn open_dispute(db: State, id: Str) -> Dispute {
  saved = db.disputes.get(id) else fail calls.not_found("That dispute has been withdrawn.")
  if saved.ruling is not none {
    fail calls.invalid("That dispute has already been ruled on.")
  }

  saved
}

pub fn may_withdraw(member: Member, dispute: Dispute) -> Bool {
  dispute.ruling is none and dispute.author_id == member.id
}

pub fn dispute_to_withdraw(db: State, member: Member, id: Str) -> Dispute {
  saved = open_dispute(db, id)
  if not may_withdraw(member, saved) {
    fail calls.forbidden("Only the member who raised a dispute can withdraw it.")
  }

  saved
}

// ## Trades
// Only its two ranches may see a trade. Not even the secretary can tell that it exists.

// The newest comes first. The index gives them in order already, but a proof only knows that of
// `sorted`.
pub fn trades_of(db: State, user_id: Str) -> List<(Text, Trade)> {
  spec own = db.trades.entries()
    .filter(((_, it)) => it.proposer.ranch_id == user_id or it.recipient.ranch_id == user_id)
  claim result == own.reversed()

  ids = db.trades.all_with_key(it => it.ranch, user_id).keys().sorted()
  found = ids.map(id => (copy id, db.trades.get(id) else panic("an index has just listed it")))

  // Both lists are in order of id and have the same rows, so they're equal.
  prove ids.strictly_sorted((a, b) => a < b)
  prove found.strictly_sorted((a, b) => a.0 < b.0)
  prove own.strictly_sorted((a, b) => a.0 < b.0)
  prove every i in 0..ids.size {
    found[i].0 == ids[i] and identical(db.trades.row(ids[i]), some(found[i].1))
  }

  prove every (_, it) in found {
    it.proposer.ranch_id == user_id or it.recipient.ranch_id == user_id
  }

  prove every row in found { db.trades.entries().has(row) }
  prove every row in found { own.has(row) }
  prove every row in own { ids.has(row.0) }
  prove every row in own { found.has(row) }
  proof same_members_sorted(found, own, (a, b) => a.0 < b.0)
  found.reversed()
}

pub fn trade(db: State, user_id: Str, id: Str) -> Trade {
  claim if succeeds {
    user_id == result.proposer.ranch_id or user_id == result.recipient.ranch_id
  }

  if db.trades.get(id) is some(saved)
      and (saved.proposer.ranch_id == user_id or saved.recipient.ranch_id == user_id) {
    return saved
  }

  fail calls.not_found("There's no such trade.")
}

pub fn trade_to_answer(db: State, user_id: Str, id: Str) -> Trade {
  saved = trade(db, user_id, id)
  if saved.recipient.ranch_id != user_id {
    fail calls.forbidden("Only the other ranch can answer your proposal.")
  }

  saved
}

pub fn trade_to_withdraw(db: State, user_id: Str, id: Str) -> Trade {
  saved = trade(db, user_id, id)
  if saved.proposer.ranch_id != user_id {
    fail calls.forbidden("Only the ranch that made a proposal can withdraw it.")
  }

  saved
}

// This is the only way to look inside a message, as main.stet claims. The oldest comes first.
pub fn messages(db: State, user_id: Str, trade_id: Str) -> List<(Text, Message)> {
  claim if succeeds {
    db.trades.row(trade_id) is some(saved)
      and (saved.proposer.ranch_id == user_id or saved.recipient.ranch_id == user_id)
  }

  claim before private_rows.read_as(owner) { owner == trade_id }

  _ = trade(db, user_id, trade_id)
  opened(db.messages, private_rows.read_as(trade_id))
}

// It takes just the table, so that privacy.stet's proof needn't look inside the loop.
fn opened(
  saved: store.Table<(Text, Text), Private<Message>>,
  reader: private_rows.Reader,
) -> List<(Text, Message)> {
  var found = List<(Text, Message)>()
  for ((_, id), stored) in saved.all().under(reader.owner).to_list() {
    found.push((id, stored.read(reader) else panic("a message belongs to its trade")))
  }

  found
}
