// What a member does in a scene, as one call each. AGENTS.md says where the other helpers are.
import calls { Edit, ExportCall, Seen }
import test_tabs { BrowserTab, role }
import time
import server/scenarios { Checkpoint, TestClient, last_as_reply, wait }
import ./account { joined, signed_in }
import ./bull_page { BullPage }
import ./bulls { NewBull }
import ./cards { Years }
import ./disputes
import ./handover
import ./health { NewTest }
import ./herds { Herd }
import ./keeping { Description }
import ./matches { Matches }
import ./people
import ./ranches { RanchDetails }
import ./records { BullName, Outcome, TestKind, Year }
import ./requests
import ./roles { Role }
import ./rulings { Pedigree }
import ./sires
import ./swaps { Swap }
import ./trades { Phase }
import ./trading

// ## Ranches

// Returns someone who has joined, and has set up a ranch such as "ann's ranch".
pub fn rancher(name: Str) -> TestClient {
  member = joined(name)
  member.send(Server.ranches.set_up(RanchDetails { name: "{name}'s ranch", place: "Ely, Nevada" }))
  member
}

pub fn herd_of(member: TestClient) -> Herd {
  member.send(Server.herds.mine()) else panic("no ranch")
}

pub fn bulls_of(member: TestClient) -> List<Text> { herd_of(member).bulls.map(it => it.bull.name) }

pub fn give_role(member: TestClient, given: Role) {
  signed_in("admin").send(Server.people.set_role(herd_of(member).ranch.id, given))
}

// ## Recording bulls

// A bull whose number is made from his name, as in "Atlas-1".
pub fn new_bull(name: BullName, born: Year, father_id: Text? = none) -> NewBull {
  NewBull {
    name,
    number: "{name}-1",
    breed: "Angus",
    born,
    father: if father_id is some(id) { :listed(id) } else { :unknown },
    is_on_ranch: true,
  }
}

// Records a bull who is on no ranch, and returns his id.
pub fn outside_bull(
  member: TestClient,
  name: BullName,
  born: Year,
  father_id: Text? = none,
) -> Text {
  member.send(Server.bulls.record(NewBull {
    ..new_bull(name, born, father_id),
    is_on_ranch: false,
  }))
}

// Records a bull who has served the rancher's herd since `first_year`, and returns his id.
pub fn working_bull(
  member: TestClient,
  name: BullName,
  first_year: Year,
  father_id: Text? = none,
) -> Text {
  member.send(Server.bulls.record(NewBull {
    ..new_bull(name, first_year - 1, father_id),
    first_year,
  }))
}

pub fn pick(tab: BrowserTab, field: Str, name: Str) {
  tab.type(field, name)
  tab.click(role(:option, "{name} · {name}-1"))
}

// ## A bull's record

pub fn page_of(member: TestClient, id: Str) -> BullPage { member.send(Server.bull_page.show(id)) }

pub fn redescribe(member: TestClient, id: Str, change: fn(edit Description)) {
  was = page_of(member, id).description
  var new = copy was
  change(edit new)
  _ = member.send(Server.keeping.describe(id, Edit.of(was, new)))
}

pub fn sell(member: TestClient, id: Str) {
  member.send(Server.keeping.mark_gone(id, Seen.of(Text(page_of(member, id).ranch?.id else ""))))
}

pub fn pedigree_of(member: TestClient, id: Str) -> Pedigree {
  bull = page_of(member, id).bull
  Pedigree { number: bull.number, born: bull.born, father_id: bull.father.map(it => it.id) }
}

pub fn amend(member: TestClient, id: Str, change: fn(edit Pedigree)) {
  was = pedigree_of(member, id)
  var new = copy was
  change(edit new)
  _ = member.send(Server.rulings.correct(id, none, Edit.of(was, new), "DNA."))
}

// Raises a dispute, and returns its id.
pub fn dispute(member: TestClient, bull_id: Str) -> Text {
  member.send(Server.disputes.raise(bull_id, "His papers say otherwise."))
  member.send(Server.disputes.about(bull_id))[0].id
}

// ## Sires

// Lists a bull among the herd's past sires, for the year that's given.
pub fn served(member: TestClient, bull_id: Str, year: Year) {
  member.send(Server.sires.add(bull_id, Years { first_year: year, last_year: year }))
}

pub fn years_of(member: TestClient, bull_id: Str) -> Years {
  herd_of(member).sires.first_where(it => it.bull.id == bull_id)?.years else panic("he's a sire")
}

pub fn set_years(member: TestClient, bull_id: Str, years: Years) {
  _ = member.send(Server.sires.change_years(bull_id, Edit.of(years_of(member, bull_id), years)))
}

// ## Health tests

// Day 0 is March 1, 2027, on which a scene starts.
pub fn day(number: Int) -> time.Date {
  time.Date.of(2027, 3, 1)?.plus_days(number) else panic("it's a date")
}

// Returns the test's id.
pub fn record_test(
  member: TestClient,
  bull_id: Str,
  kind: TestKind,
  outcome: Outcome,
  on: Int = 0,
) -> Text {
  member.send(Server.health.record(bull_id, NewTest {
    kind,
    date: day(on),
    outcome,
    vet: "Dr. Lee",
  }))
}

// Records a pass of each kind.
pub fn pass_both(member: TestClient, bull_id: Str, on: Int = 0) {
  for kind in TestKind.all { _ = record_test(member, bull_id, kind, :passed, on: on) }
}

// ## Requests

// Asks to take in another's bull, and returns the request's id.
pub fn ask_for(member: TestClient, bull_id: Str) -> Text {
  member.send(Server.keeping.take_in(bull_id))
  latest_request(member)
}

pub fn latest_request(member: TestClient) -> Text { member.send(Server.requests.list()).own[0].id }

// ## Matches

// These are for the first bull that they offer.
pub fn suggested_to(member: TestClient) -> List<Text> {
  first = member.send(Server.matches.find(none)).my_bulls.first()?.id else return []
  member.send(Server.matches.find(Text(first))).suggested.map(swap => swap.theirs.name)
}

// Those that are ruled out come last.
pub fn swaps_in(found: Matches) -> List<Swap> {
  (found.suggested + found.ruled_out).map(it => found.swap(it) else panic("it's incomplete"))
}

// ## Trades
// offered_bulls.tests proposes them.

// The call that the Accept button would make, from a screen that was drawn now.
pub fn acceptance_by(member: TestClient, trade_id: Str) -> ExportCall<()> {
  Server.trading.accept(trade_id, seen_swap(member, trade_id))
}

// Likewise for the Confirm button.
pub fn confirmation_by(member: TestClient, trade_id: Str) -> ExportCall<()> {
  Server.handover.confirm(trade_id, seen_swap(member, trade_id))
}

fn seen_swap(member: TestClient, trade_id: Str) -> Seen<Swap> {
  Seen.of(member.send(Server.trades.show(trade_id)).swap else panic("it has ended"))
}

pub fn accept_trade(member: TestClient, id: Str) { member.send(acceptance_by(member, id)) }
pub fn confirm_trade(member: TestClient, id: Str) { member.send(confirmation_by(member, id)) }
pub fn phase_of(member: TestClient, id: Str) -> Phase { member.send(Server.trades.show(id)).phase }

pub fn ending_of(member: TestClient, id: Str) -> Text? {
  member.send(Server.trades.show(id)).ending
}

// ## Mail

pub fn count_to(name: Str, since: Checkpoint) -> Int {
  wait(20s)
  since.outgoing_calls("MAIL {name}@example.com").size
}

pub fn last_to(name: Str, since: Checkpoint) -> List<Text> {
  wait(20s)
  last_as_reply(since.outgoing_calls("MAIL {name}@example.com")).body.lines().map(it => Text(it))
}

// The first line of each email that they've been sent.
pub fn all_to(name: Str, since: Checkpoint) -> List<Text> {
  wait(20s)
  since.outgoing_calls("MAIL {name}@example.com").map(it => Text(it.body.lines()[0]))
}
