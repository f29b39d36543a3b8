// Takes random walks through the real server and model.tests together. They have to agree on which
// calls go through, and on what each rancher then sees. Unlike server/request_search, this sends
// what a screen has shown, so it gets as far as acceptances and rulings.
import calls { Edit, Seen }
import random { Rng }
import server/scenarios { Checkpoint, TestClient, checkpoint, kill, move_clock, start, wait }
import ./account { signed_in }
import ./bulls { NewBull }
import ./cards { BullCard, Years }
import ./disputes
import ./fit { Fit, Tie }
import ./handover
import ./health
import ./helpers {
  dispute, herd_of, latest_request, new_bull, page_of, pedigree_of, rancher, record_test,
  redescribe, sell, served, swaps_in,
}
import ./keeping
import ./main { play }
import ./matches { Matches }
import ./messages
import ./model { Action, Animal, Exam, Model, bull_count, ranch_count }
import ./offers
import ./requests { RequestLists }
import ./rulings { Pedigree }
import ./sires
import ./swaps { Swap }
import ./trades
import ./trading

with scenarios

test "the server agrees with a plain model of the exchange" (seed: u32) {
  set_time_limit(2m)
  play(() => { _ = walk(seed, steps: 200) })
}

test "a walk gets every kind of action both saved and refused, and makes trades" {
  set_time_limit(2m)
  play(() => {
    (tried, model) = walk(1, steps: 1_000)
    expect model.proposals.count(it => it.ending == "completed") >= 3
    expect model.proposals.count(it => it.is_agreed and it.ending == "fell_through") >= 3
    expect model.proposals.count(it => not it.canceled.is_empty()) >= 3
    expect kinds.filter(it => not tried.has((Text(it), true)) or not tried.has((Text(it), false)))
      == []
  })
}

// Returns each kind of action that was tried, with whether it went through, and the model at the
// end.
fn walk(seed: u32, steps: Int) -> (Set<(Text, Bool)>, Model) {
  var rng = random.new(seed), model = Model {}, tried = Set<(Text, Bool)>()
  var exchange = set_up(edit model, edit rng)
  for step in 1..=steps {
    wanted = rng.choice(kinds + busiest_kinds) else panic("there are some")
    (kind, ranch, action) = choose(model, wanted, edit rng) else continue
    is_saved = exchange.attempt(ranch, action)
    expect is_saved == model.allows(ranch, action)
    if is_saved { model.apply(ranch, action) }
    _ = tried.add((kind, is_saved))
    exchange.compare(model, rng.below(ranch_count))

    if step % 40 == 0 {
      exchange.compare_mail(model)
      exchange.restart_after(days: 15)
      model.day += 15
    }
  }

  for ranch in 0..ranch_count { exchange.compare(model, ranch) }
  exchange.compare_mail(model)
  (tried, model)
}

// ## Choosing what to try

const kinds: List<Str> = [
  "offer", "end_offer", "sell", "take_in", "answer", "secretary_answers", "withdraw_request",
  "describe", "name_father", "list_sire", "remove_sire", "propose", "accept", "decline", "withdraw",
  "confirm", "call_off", "pass_both", "examine", "strike_out", "dispute", "uphold", "correct",
]

const busiest_kinds: List<Str> = [
  "offer", "offer", "remove_sire", "propose", "propose", "propose", "propose", "propose", "accept",
  "accept", "accept", "decline", "withdraw", "take_in", "sell", "pass_both", "pass_both",
  "pass_both", "pass_both", "confirm", "confirm", "confirm", "confirm", "confirm", "confirm",
  "confirm", "dispute", "dispute", "uphold",
]

// A blind choice would nearly always be refused, so two times in three this looks for one that
// isn't. If there's none, it tries a kind of action that leads to one.
fn choose(model: Model, kind: Str, edit rng: Rng) -> (Text, Int, Action)? {
  should_be_allowed = rng.below(3) > 0
  for _ in 0..200 {
    ranch = rng.below(ranch_count)
    action = any_action(model, kind, edit rng) else break
    if model.allows(ranch, action) == should_be_allowed { return (Text(kind), ranch, action) }
  }

  match kind {
    "answer" | "secretary_answers" | "withdraw_request" => choose(model, "take_in", edit rng)
    "confirm" if model.proposals.any(it => it.is_awaited()) => choose(model, "pass_both", edit rng)
    "confirm" | "call_off" => choose(model, "accept", edit rng)
    "accept" | "decline" | "withdraw" => choose(model, "propose", edit rng)
    "propose" => choose(model, "offer", edit rng)
    else => none
  }
}

fn any_action(model: Model, kind: Str, edit rng: Rng) -> Action? {
  (bull, other) = (rng.below(bull_count), rng.below(bull_count))
  proposal: Int? = if model.proposals.is_empty() { none } else { rng.below(model.proposals.size) }
  request: Int? = if model.requests.is_empty() { none } else { rng.below(model.requests.size) }
  match kind {
    "offer" => :offer(bull)
    "end_offer" => :end_offer(bull)
    "sell" => :sell(bull)
    "take_in" => :take_in(bull)
    "answer" => :answer(try request, rng.below(3) > 0)
    "secretary_answers" => :secretary_answers(try request, rng.below(3) > 0)
    "withdraw_request" => :withdraw_request(try request)
    "describe" => :describe(bull, rng.below(2) == 0)
    "name_father" => :name_father(bull, other)
    "list_sire" => :list_sire(bull)
    "remove_sire" => :remove_sire(bull)
    "propose" => :propose(bull, other)
    "accept" => :accept(try proposal)
    "decline" => :decline(try proposal)
    "withdraw" => :withdraw(try proposal)
    "confirm" => :confirm(try proposal)
    "call_off" => :call_off(try proposal)
    "pass_both" => {
      // The vet goes first to a bull whose trade is waiting for that.
      promised = model.proposals.filter(it => it.is_awaited()).flat_map(it => [it.given, it.asked])
      tested = if rng.below(10) == 0 {
        bull
      } else {
        promised.first_where(it => not model.has_papers(it)) else bull
      }

      :examine([true, false].map(is_trich => Exam {
        bull: tested,
        is_trich,
        is_pass: true,
        day: model.day,
      }))
    }
    "examine" => {
      age = try rng.choice([-1, 0, 15, 45, 60, 61, 165, 180, 181])
      :examine([
        Exam {
          bull,
          is_trich: rng.below(2) == 0,
          is_pass: rng.below(2) == 0,
          day: model.day - age,
        },
      ])
    }
    "strike_out" => if model.exams.is_empty() {
      none
    } else {
      :strike_out(rng.below(model.exams.size))
    }
    "dispute" => :dispute(bull)
    "uphold" => :uphold(bull)
    else => :correct(bull, if rng.below(3) == 0 { none } else { other })
  }
}

// ## The real server

const names: List<Str> = ["ann", "bo", "cy"]

data Exchange {
  ranchers: List<TestClient>,
  secretary: TestClient,
  began: Checkpoint,
  bull_ids: List<Text> = [],
  screens: Map<(Int, Int), Swap> = Map(),
  proposals: List<(Text, Swap)> = [],
  request_ids: List<Text> = [],
  test_keys: List<(Text, Text)> = [],          // The bull's id, and then the test's.
  dispute_ids: Map<(Int, Int), Text> = Map(),  // It's each rancher's latest about each bull.
}

// The three oldest bulls are away, and each ranch has three of the rest.
fn set_up(edit model: Model, edit rng: Rng) -> Exchange {
  var exchange = Exchange {
    ranchers: names.map(rancher),
    secretary: signed_in("admin"),
    began: checkpoint(),
  }

  for bull in 0..bull_count {
    (ranch, is_on_ranch) = (bull % ranch_count, bull >= 3)
    father: Int? = if bull > 0 and rng.below(3) == 0 { rng.below(bull) } else { none }
    new = new_bull("{bull}", 2010 + bull, father.map(it => copy exchange.bull_ids[it]))
    exchange.bull_ids.push(exchange.ranchers[ranch].send(Server.bulls.record(NewBull {
      ..new,
      is_on_ranch,
    })))

    if is_on_ranch { _ = model.stood.add((ranch, bull)) }
    model.bulls.push(Animal {
      father,
      keeper: ranch,
      ranch: if is_on_ranch { ranch } else { none },
    })
  }

  exchange
}

// Sessions don't last, so everyone signs in again.
fn Exchange.restart_after(edit self, days: Int) {
  kill()
  move_clock(24h * days)
  start([])
  (@ranchers, @secretary) = (names.map(signed_in), signed_in("admin"))
}

// Returns whether it went through. Anything but a proper refusal, such as a 500, fails the test.
fn Exchange.attempt(edit self, ranch: Int, action: Action) -> Bool {
  @send(ranch, action) catch e {
    expect e.kind is :invalid | :forbidden | :not_found
    return false
  }

  true
}

fn Exchange.send(edit self, ranch: Int, action: Action) {
  (member, ids) = (copy @ranchers[ranch], copy @bull_ids)
  match action {
    :offer(bull) => member.send(Server.offers.set_offered(ids[bull], true))
    :end_offer(bull) => member.send(Server.offers.set_offered(ids[bull], false))
    :sell(bull) => sell(member, ids[bull])
    :take_in(bull) => {
      member.send(Server.keeping.take_in(ids[bull]))
      if page_of(member, ids[bull]).ranch is none { @request_ids.push(latest_request(member)) }
    }
    :answer(i, is_approved) => answer(member, @request_ids[i], is_approved)
    :secretary_answers(i, is_approved) => answer(@secretary, @request_ids[i], is_approved)
    :withdraw_request(i) => member.send(Server.requests.withdraw(@request_ids[i]))
    :describe(bull, is_hereford) => redescribe(member, ids[bull], it => {
      // The spelling alternates, as the notes do.
      it.breed = match (is_hereford, it.notes.is_empty()) {
        (true, true) => " HEREFORD"
        (true, false) => "Hereford"
        (false, true) => "angus "
        (false, false) => "Angus"
      }

      it.notes = if it.notes.is_empty() { "Calm" } else { "" }
    })
    :name_father(bull, father) =>
      member.send(Server.keeping.name_father(ids[bull], :listed(ids[father])))
    :list_sire(bull) => served(member, ids[bull], 2025)
    :remove_sire(bull) => {
      listed = herd_of(member).sires.first_where(it => it.bull.id == ids[bull])?.years
      member.send(Server.sires.remove(ids[bull], Seen.of(listed
        else Years { first_year: 2025, last_year: none })))
    }
    :propose(given, asked) => {
      _ = @look_at_matches(ranch, given)
      swap = @screens.get((given, asked)) else fail calls.not_found("No screen has shown it.")
      id = member.send(Server.trading.propose(Seen.of(swap)))
      @proposals.push((id, copy swap))
    }
    :accept(i) => member.send(Server.trading.accept(@proposals[i].0, @seen_by(member, i)))
    :confirm(i) => member.send(Server.handover.confirm(@proposals[i].0, @seen_by(member, i)))
    :call_off(i) => member.send(Server.handover.call_off(@proposals[i].0, "He is lame."))
    :examine(exams) => for Exam { bull, is_trich, is_pass, day, .. } in exams {
      id = record_test(
        member,
        ids[bull],
        if is_trich { :trich } else { :soundness },
        if is_pass { :passed } else { :failed },
        on: day,
      )
      @test_keys.push((ids[bull], id))
    }
    :strike_out(i) =>
      @secretary.send(Server.health.strike_out(@test_keys[i].0, @test_keys[i].1, "A slip."))
    :decline(i) => member.send(Server.trading.decline(@proposals[i].0))
    :withdraw(i) => member.send(Server.trading.withdraw(@proposals[i].0))
    :dispute(bull) => @dispute_ids[(ranch, bull)] = dispute(member, ids[bull])
    :uphold(bull) => {
      card = Seen.of(page_of(@secretary, ids[bull]).bull)
      @secretary.send(
        Server.rulings.uphold(@dispute_ids.get((ranch, bull)) else "none", card, "It stands.")
      )
    }
    :correct(bull, father) => {
      was = pedigree_of(@secretary, ids[bull])
      change = Edit.of(was, Pedigree { ..was, father_id: father.map(it => copy ids[it]) })
      latest = @dispute_ids.get((ranch, bull))
      open = member.send(Server.disputes.docket()).open.first_where(it => it.id == latest)?.id
      _ = @secretary.send(
        Server.rulings.correct(ids[bull], open.map(it => copy it), change, "DNA.")
      )
    }
  }
}

// The swap as the trade's page shows it to them, or else as it was proposed.
fn Exchange.seen_by(self, member: TestClient, proposal: Int) -> Seen<Swap> {
  (id, first_seen) = @proposals[proposal]
  shown = member.send(Server.trades.show(id)).swap catch e {
    expect e.kind is :not_found
    none
  }

  Seen.of(shown else first_seen)
}

fn answer(member: TestClient, id: Str, is_approved: Bool) {
  member.send(if is_approved { Server.requests.approve(id) } else { Server.requests.refuse(id) })
}

// Each swap that's shown is kept, so that it can be proposed later from an old screen.
fn Exchange.look_at_matches(edit self, ranch: Int, bull: Int) -> Matches {
  found = @ranchers[ranch].send(Server.matches.find(@bull_ids[bull]))
  for swap in swaps_in(found) { @screens[(number(swap.mine), number(swap.theirs))] = swap }

  found
}

fn Exchange.compare(edit self, model: Model, ranch: Int) {
  member = copy @ranchers[ranch]
  (all, herd) = (List.filled_by(bull_count, i => i), herd_of(member))
  own = all.filter(bull => model.bulls[bull].ranch == ranch)
  expect herd.bulls.map(it => (number(it.bull), it.standing is :offered)).sorted()
    == own.map(bull => (bull, model.bulls[bull].is_offered))
  expect herd.bulls.filter(it => it.papers is :in_order(_)).map(it => number(it.bull)).sorted()
    == own.filter(bull => model.has_papers(bull))
  expect herd.sires.map(it => number(it.bull)).sorted()
    == all.filter(it => model.sires.has((ranch, it)))
  expect member.send(Server.trades.list()).map(it => Text(it.phase.name)) == model.phases(ranch)
  expect member.send(Server.trades.waiting()) == model.waiting(ranch)
  expect member.send(Server.trades.promises()).map(it => copy it.bull_id).sorted()
    == own.filter(bull => model.is_promised(bull)).map(bull => copy @bull_ids[bull])
  expect member.send(Server.disputes.docket()).open.size == model.disputes.size

  RequestLists { to_answer, own: asked } = member.send(Server.requests.list())
  expect to_answer.map(it => number(it.bull))
    == model.requests
      .filter(it => it.is_waiting and model.bulls[it.bull].keeper == ranch)
      .map(it => it.bull)
  expect asked.reversed().map(it => (number_in(it.bull_name), it.ending is none))
    == model.requests.filter(it => it.ranch == ranch).map(it => (it.bull, it.is_waiting))

  for mine in own.filter(bull => model.bulls[bull].is_offered) {
    found = @look_at_matches(ranch, mine)
    expect found.suggested.map(it => number(it.theirs)).sorted()
      == all.filter(it => model.can_swap(mine, it))
    expect found.ruled_out.map(it => number(it.theirs)).sorted()
      == all.filter(it => model.are_paired(mine, it) and not model.can_swap(mine, it))
    for swap in swaps_in(found) { check_nearby_kin(swap, model) }
  }

  for i, it in model.proposals {
    if not it.is_with(ranch) { continue }
    expect member.send(Server.messages.thread(@proposals[i].0)).is_open == model.takes_messages(it)
    if model.is_live(it) or it.is_awaited() {
      shown = member.send(Server.trades.show(@proposals[i].0))
      check_nearby_kin(shown.swap else panic("it hasn't ended"), model)
      expect shown.have_i_confirmed == it.confirmed_by.has(ranch)
      expect (shown.mine_canceled_over is not none)
        == (it.canceled.has(ranch) and not shown.have_i_confirmed)
    }
  }
}

fn Exchange.compare_mail(self, model: Model) {
  wait(20s)
  for ranch, name in names {
    expect @mailed_about(name, "has fallen through") == model.losses(ranch)
    expect @mailed_about(name, "needs your confirmation again") == model.cancellations(ranch)
  }
}

// The proposal that's linked to by each of their emails that has those words, in order.
fn Exchange.mailed_about(self, name: Str, words: Str) -> List<Int> {
  mail = @began.outgoing_calls("MAIL {name}@example.com").filter(it => it.body.contains(words))
  mail
    .map(it => @proposals.find_where(((id, _)) => it.body.contains(id)) else panic("it has a link"))
    .map(i => Int(i))
    .sorted()
}

fn check_nearby_kin(swap: Swap, model: Model) {
  (mine, theirs) = (number(swap.mine), number(swap.theirs))
  (reader, other) = (model.bulls[mine].keeper, model.bulls[theirs].keeper)
  for (fit, bull, ranch) in [(swap.incoming, theirs, reader), (swap.outgoing, mine, other)] {
    expect kin_by(fit, :stood) == model.unlisted_kin(bull, ranch)
    expect kin_by(fit, :promised) == model.promised_kin(bull, ranch, reader)
  }
}

fn kin_by(fit: Fit, tie: Tie) -> List<Int> {
  fit.nearby_kin.filter(it => it.tie == tie).map(it => number_in(it.bull.name)).sorted()
}

fn number(bull: BullCard) -> Int { number_in(bull.name) }
fn number_in(name: Str) -> Int { name.to_int() else panic("each bull is named by his number") }
