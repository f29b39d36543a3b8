// Proves that nobody can tell anything about a proposal between two other ranches. Nothing calls
// this code. access.tests tries the same with every export, including any that's missing here.
import calls { CallError, Seen }
import extra/data_table
import server/backend { Now, Tx, User }
import ./access
import ./account
import ./arrivals
import ./bull_page
import ./disputes
import ./handover
import ./herd_book
import ./herds
import ./matches
import ./messages
import ./ranches
import ./records { MessageText, Reason, Trade }
import ./requests
import ./state { State }
import ./swaps { Swap }
import ./trades
import ./trading

// This doesn't call access.stet, or a mistake there would change the rule along with the code.
fn is_party(user_id: Str, row: Trade?) -> Bool {
  row is some(trade) and (trade.proposer.ranch_id == user_id or trade.recipient.ranch_id == user_id)
}

// ## Reading

// Every query that takes the State, with its arguments. Add a case for each new one.
pub type Query =
  | my_name
  | my_ranch
  | my_herd
  | herd(ranch_id: Text)
  | herd_book(data_table.Query)
  | suggestions(typed: Text)
  | bull(id: Text)
  | matches(bull_id: Text?)
  | docket
  | disputes_about(bull_id: Text)
  | disputes_waiting
  | requests
  | requests_waiting
  | trades
  | trade(id: Text)
  | trades_waiting
  | promises
  | thread(trade_id: Text)

// The trade `id` is added, changed or removed, so that its row becomes `row`.
pub data Secret { id: Text, row: Trade? }

pub fn hidden_trade_changes_no_reply(
  edit db: State,
  user: User,
  now: Now,
  query: Query,
  secret: Secret,
) -> ProofOnly<Bool> fails nothing {
  claim result

  was = db.trades.get(secret.id)
  if is_party(user.id, was) or is_party(user.id, secret.row) { return proof_only(true) }
  before = copy db
  if secret.row is some(trade) {
    db.trades.put(secret.id, trade)
  } else {
    db.trades.remove(secret.id)
  }

  // The user's own trades are the same, and so are the bulls that they know to be promised.
  (own_before, own) = (access.trades_of(before, user.id), access.trades_of(db, user.id))
  prove identical(own_before, own)
  (known_before, known) = (arrivals.known_to(before, user.id), arrivals.known_to(db, user.id))
  prove identical(known_before, known)

  match query {
    :my_name => is_kept(before, db, it => account.my_name(user, it))
    :my_ranch => is_kept(before, db, it => ranches.mine(user, it))
    :my_herd => is_kept(before, db, it => herds.mine(user, it, now))
    :herd(id) => is_kept(before, db, it => herds.show(user, it, now, id))
    :herd_book(asked) => is_kept(before, db, it => herd_book.list(user, it, asked))
    :suggestions(typed) => is_kept(before, db, it => herd_book.suggest(user, it, typed))
    :bull(id)
      if is_impossible(db, user.id, id, was) or is_impossible(db, user.id, id, secret.row) =>
        proof_only(true)
    :bull(id) => {
      reader = access.reader(user)
      actions_before = outcome(() => access.bull_actions(before, reader, id))
      actions = outcome(() => access.bull_actions(db, reader, id))
      prove identical(actions_before, actions)
      is_kept(before, db, it => bull_page.show(user, it, now, id))
    }
    :matches(id) => is_kept(before, db, it => matches.find(user, it, now, id))
    :docket => is_kept(before, db, it => disputes.docket(user, it))
    :disputes_about(id) => is_kept(before, db, it => disputes.about(user, it, id))
    :disputes_waiting => is_kept(before, db, it => disputes.waiting(user, it))
    :requests => is_kept(before, db, it => requests.list(user, it))
    :requests_waiting => is_kept(before, db, it => requests.waiting(user, it))
    :trades => is_kept(before, db, it => trades.list(user, it, now))
    :trade(id) => is_kept(before, db, it => trades.show(user, it, now, id))
    :trades_waiting => is_kept(before, db, it => trades.waiting(user, it, now))
    :promises => is_kept(before, db, it => trades.promises(user, it))
    :thread(id) => is_kept(before, db, it => messages.thread(user, it, now, id))
  }
}

// A keeper is told whether their bull can be deleted, which he can't once he has a proposal or a
// history. Other ranches' proposal for him would date from before he came to this keeper, and by
// `State.rules` that move is in his history.
fn is_impossible(db: State, user_id: Str, bull_id: Str, others_trade: Trade?) -> Bool {
  others_trade is some(trade)
    and trade.has_bull(bull_id)
    and db.bulls.get(bull_id)?.keeper_id == user_id
    and db.history.count_under(bull_id) == 0
}

// Whether `ask` has the same outcome before and after the secret.
inline fn is_kept<T: Owned, E: Owned>(
  before: State,
  after: State,
  ask: fn(State) -> T fails E,
) -> ProofOnly<Bool> fails nothing {
  (first, second) = (outcome(() => ask(before)), outcome(() => ask(after)))
  proof_only(identical(first, second))
}

// A refusal could give as much away as a reply, so it's compared too.
type Outcome<T, E> = replied(T) | refused(E)

fn outcome<T, E>(f: fn() -> T fails E) -> Outcome<T, E> {
  :replied(f() catch failure { return :refused(failure) })
}

// ## Writing

// Every mutation that takes a trade's id, with its other arguments.
pub type Mutation =
  | accept(Seen<Swap>)
  | decline
  | withdraw
  | confirm(Seen<Swap>)
  | call_off(Reason)
  | send(MessageText)

// An outsider gets the same refusal whether or not there is such a trade.
pub fn outsider_finds_no_trade(edit db: State, edit tx: Tx, id: Text, mutation: Mutation) -> Bool
    fails nothing {
  claim result

  if is_party(tx.user_id, db.trades.get(id)) { return true }
  attempt(edit db, edit tx, id, mutation) catch e {
    return e is CallError(refusal) and refusal == calls.not_found("There's no such trade.")
  }

  false
}

fn attempt(edit db: State, edit tx: Tx, id: Text, mutation: Mutation) {
  match mutation {
    :accept(seen) => trading.accept(edit db, edit tx, id, seen)
    :decline => trading.decline(edit db, edit tx, id)
    :withdraw => trading.withdraw(edit db, edit tx, id)
    :confirm(seen) => handover.confirm(edit db, edit tx, id, seen)
    :call_off(reason) => handover.call_off(edit db, edit tx, id, reason)
    :send(text) => messages.send(edit db, edit tx, id, text)
  }
}
