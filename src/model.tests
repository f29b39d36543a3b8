// A plain model of the exchange, written from SPEC.md and NOTES.md. It shares no code with the
// server, and exchange.tests compares the two. Ranches and bulls are numbered from 0.

pub const ranch_count = 3
pub const bull_count = 12

// The bulls are in order of birth. `ranch` is none if he's away.
pub data Animal {
  father: Int?,
  ranch: Int?,
  keeper: Int,
  is_offered: Bool = false,
  is_hereford: Bool = false,
  was_father_corrected: Bool = false,
}

// `is_new` means that it was recorded since he last came to his ranch.
pub data Exam {
  bull: Int,
  is_trich: Bool,
  is_pass: Bool,
  day: Int,
  is_new: Bool = true,
  is_struck: Bool = false,
}

pub data Proposal {
  proposer: Int,
  given: Int,
  recipient: Int,
  asked: Int,
  day: Int,
  is_agreed: Bool = false,
  confirmed_by: Set<Int> = Set(),
  canceled: List<Int> = [],  // The ranch that gave each confirmation that a dispute has canceled.
  ending: Text? = none,
}

pub data Asking { ranch: Int, bull: Int, is_waiting: Bool = true }

pub data Model {
  bulls: List<Animal> = [],
  sires: Set<(Int, Int)> = Set(),  // The ranch, and then the bull.
  stood: Set<(Int, Int)> = Set(),  // Likewise, for every ranch that a bull has been on.
  proposals: List<Proposal> = [],
  exams: List<Exam> = [],
  requests: List<Asking> = [],
  disputes: Set<(Int, Int)> = Set(),  // These are the open ones: the author, and then the bull.
  day: Int = 0,
}

// What a rancher tries to do. The secretary, who has no ranch, does the last four. The last two
// are about that rancher's dispute.
pub type Action =
  | offer(bull: Int)
  | end_offer(bull: Int)
  | sell(bull: Int)
  | take_in(bull: Int)
  | answer(request: Int, is_approved: Bool)
  | withdraw_request(request: Int)
  | describe(bull: Int, is_hereford: Bool)  // This always changes his notes.
  | name_father(bull: Int, father: Int)
  | list_sire(bull: Int)
  | remove_sire(bull: Int)
  | propose(given: Int, asked: Int)
  | accept(proposal: Int)
  | decline(proposal: Int)
  | withdraw(proposal: Int)
  | confirm(proposal: Int)
  | call_off(proposal: Int)
  | examine(List<Exam>)
  | dispute(bull: Int)
  | strike_out(exam: Int)
  | secretary_answers(request: Int, is_approved: Bool)
  | uphold(bull: Int)
  | correct(bull: Int, father: Int?)

pub fn Model.allows(self, ranch: Int, action: Action) -> Bool {
  match action {
    :offer(bull) => @bulls[bull].ranch == ranch
      and not @exams_of(bull).any(it => it.is_trich and not it.is_pass)
      and not @is_promised(bull)
    :end_offer(bull) | :sell(bull) => @bulls[bull].ranch == ranch
    :take_in(bull) => @bulls[bull].ranch is none
      and not @requests.any(it => it.is_waiting and it.ranch == ranch and it.bull == bull)
    :answer(i, _) => @requests[i].is_waiting and @bulls[@requests[i].bull].keeper == ranch
    :secretary_answers(i, _) => @requests[i].is_waiting
    :withdraw_request(i) => @requests[i].is_waiting and @requests[i].ranch == ranch
    :describe(bull, _) => @bulls[bull].keeper == ranch
    :name_father(bull, father) => @bulls[bull].keeper == ranch
      and @bulls[bull].father is none
      and not @bulls[bull].was_father_corrected
      and father < bull
    :list_sire(bull) => not @sires.has((ranch, bull))
    :remove_sire(bull) => @sires.has((ranch, bull))
    :propose(given, asked) => @bulls[given].ranch == ranch
      and @can_swap(given, asked)
      and not @proposals.any(it => @is_live(it) and it.has(given) and it.has(asked))
      and @proposals.count(it => it.proposer == ranch and it.day == @day) < 20
    :accept(i) => @allows_answer(ranch, i) and @can_swap(@proposals[i].given, @proposals[i].asked)
    :decline(i) => @allows_answer(ranch, i)
    :withdraw(i) => @proposals[i].proposer == ranch and @is_live(@proposals[i])
    :confirm(i) => @can_confirm(ranch, @proposals[i])
    :call_off(i) => @proposals[i].is_awaited() and @proposals[i].is_with(ranch)
    :examine(exams) => exams.all(it => @bulls[it.bull].ranch == ranch and it.day <= @day)
    :strike_out(i) => not @exams[i].is_struck
    :dispute(bull) => not @disputes.has((ranch, bull))
    :uphold(bull) => @disputes.has((ranch, bull))
    :correct(bull, father) => father != @bulls[bull].father and (father else -1) < bull
  }
}

fn Model.allows_answer(self, ranch: Int, proposal: Int) -> Bool {
  @proposals[proposal].recipient == ranch and @is_live(@proposals[proposal])
}

fn Model.can_confirm(self, ranch: Int, it: Proposal) -> Bool {
  it.is_awaited()
    and it.is_with(ranch)
    and @has_papers(it.given)
    and @has_papers(it.asked)
    and @may_join(it.given, it.recipient)
    and @may_join(it.asked, it.proposer)
}

fn Model.exams_of(self, bull: Int) -> List<Exam> {
  @exams.filter(it => it.bull == bull and not it.is_struck)
}

pub fn Model.has_papers(self, bull: Int) -> Bool {
  passes = @exams_of(bull).filter(it => it.is_pass and it.is_new)
  failures = @exams_of(bull).filter(it => not it.is_pass)
  passes.any(it => it.is_trich and @day - it.day <= 60)
    and passes.any(
      it => not it.is_trich
        and @day - it.day <= 180
        and failures.all(failure => failure.day < it.day)
    )
    and not failures.any(it => it.is_trich)
}

pub fn Model.apply(edit self, ranch: Int, action: Action) {
  match action {
    :offer(bull) => @bulls[bull].is_offered = true
    :end_offer(bull) => @end_offer(bull)
    :sell(bull) => @move(bull, none)
    :take_in(bull) if @bulls[bull].keeper == ranch => @move(bull, ranch)
    :take_in(bull) => @requests.push(Asking { ranch, bull })
    :answer(i, is_approved) | :secretary_answers(i, is_approved) => {
      asked = copy @requests[i]
      @requests[i].is_waiting = false
      if is_approved { @move(asked.bull, asked.ranch) }
    }
    :withdraw_request(i) => @requests[i].is_waiting = false
    :describe(bull, is_hereford) => {
      if is_hereford != @bulls[bull].is_hereford { @end_trades(bull) }
      @bulls[bull].is_hereford = is_hereford
    }
    :name_father(bull, father) => {
      @bulls[bull].father = father
      @end_trades(bull)
    }
    :list_sire(bull) => _ = @sires.add((ranch, bull))
    :remove_sire(bull) => _ = @sires.swap_remove((ranch, bull))
    :propose(given, asked) => {
      recipient = @bulls[asked].ranch else panic("he's on offer")
      @proposals.push(Proposal { proposer: ranch, given, recipient, asked, day: @day })
    }
    :accept(i) => {
      Proposal { given, asked, .. } = copy @proposals[i]
      @proposals[i].is_agreed = true
      @end_offer(given)
      @end_offer(asked)
    }
    :confirm(i) => {
      _ = @proposals[i].confirmed_by.add(ranch)
      if @proposals[i].confirmed_by.size < 2 { return }
      Proposal { proposer, given, recipient, asked, .. } = copy @proposals[i]
      @proposals[i].ending = "completed"
      @move(given, recipient)
      @move(asked, proposer)
    }
    :call_off(i) => @proposals[i].ending = "called_off"
    :examine(exams) => for exam in exams {
      @exams.push(exam)
      if exam.is_trich and not exam.is_pass {
        @end_offer(exam.bull)
        @end_trades(exam.bull)
      }
    }
    :strike_out(i) => @exams[i].is_struck = true
    :decline(i) => @proposals[i].ending = "declined"
    :withdraw(i) => @proposals[i].ending = "withdrawn"
    :dispute(bull) => {
      _ = @disputes.add((ranch, bull))
      for i, it in copy @proposals {
        is_sire = @sires.has((it.proposer, bull)) or @sires.has((it.recipient, bull))
        if it.is_awaited() and (it.has(bull) or is_sire) {
          for confirmer in it.confirmed_by { @proposals[i].canceled.push(confirmer) }
          @proposals[i].confirmed_by = Set()
        }
      }
    }
    :uphold(bull) => _ = @disputes.swap_remove((ranch, bull))
    :correct(bull, father) => {
      @bulls[bull].father = father
      @bulls[bull].was_father_corrected = true
      @end_trades(bull)
      _ = @disputes.swap_remove((ranch, bull))
    }
  }
}

fn Model.move(edit self, bull: Int, to: Int?) {
  @end_offer(bull)
  @end_trades(bull)
  @bulls[bull].ranch = to
  ranch = to else return
  @bulls[bull].keeper = ranch
  _ = @stood.add((ranch, bull))
  _ = @sires.add((ranch, bull))
  for edit exam in @exams {
    if exam.bull == bull { exam.is_new = false }
  }

  for edit request in @requests {
    if request.bull == bull { request.is_waiting = false }
  }
}

fn Model.end_offer(edit self, bull: Int) {
  @bulls[bull].is_offered = false
  for i in 0..@proposals.size {
    if @proposals[i].has(bull) and @is_live(@proposals[i]) { @proposals[i].ending = "fell_through" }
  }
}

fn Model.end_trades(edit self, bull: Int) {
  for i, it in copy @proposals {
    if it.has(bull) and (@is_live(it) or it.is_awaited()) { @proposals[i].ending = "fell_through" }
  }
}

// It's agreed, and hasn't ended.
pub fn Proposal.is_awaited(self) -> Bool { @is_agreed and @ending is none }

pub fn Proposal.is_with(self, ranch: Int) -> Bool { @proposer == ranch or @recipient == ranch }
fn Proposal.has(self, bull: Int) -> Bool { @given == bull or @asked == bull }

pub fn Model.is_live(self, proposal: Proposal) -> Bool {
  proposal.ending is none and not proposal.is_agreed and @day < proposal.day + 30
}

pub fn Model.takes_messages(self, proposal: Proposal) -> Bool {
  proposal.is_agreed or @is_live(proposal)
}

// The proposals that the ranch has had an email about, to say that they fell through.
pub fn Model.losses(self, ranch: Int) -> List<Int> {
  List.filled_by(@proposals.size, i => i).filter(i => {
    it = @proposals[i]
    it.is_with(ranch) and it.is_agreed and it.ending == "fell_through"
  })
}

// Likewise for the emails that ask it to confirm again.
pub fn Model.cancellations(self, ranch: Int) -> List<Int> {
  List
    .filled_by(@proposals.size, i => i)
    .flat_map(i => @proposals[i].canceled.filter(it => it == ranch).map(_ => i))
}

// Whether two different ranches offer them.
pub fn Model.are_paired(self, mine: Int, theirs: Int) -> Bool {
  @bulls[mine].is_offered
    and @bulls[theirs].is_offered
    and @bulls[mine].ranch != @bulls[theirs].ranch
}

pub fn Model.can_swap(self, mine: Int, theirs: Int) -> Bool {
  @are_paired(mine, theirs)
    and @may_join(mine, @bulls[theirs].ranch)
    and @may_join(theirs, @bulls[mine].ranch)
}

fn Model.may_join(self, bull: Int, ranch: Int?) -> Bool {
  for (herd, sire) in @sires {
    if herd == ranch and @are_close(bull, sire) { return false }
  }

  true
}

// His close kin who have stood on the ranch and aren't among its sires, oldest first.
pub fn Model.unlisted_kin(self, bull: Int, ranch: Int?) -> List<Int> {
  herd = ranch else return []
  List
    .filled_by(bull_count, i => i)
    .filter(it => @stood.has((herd, it)) and not @sires.has((herd, it)) and @are_close(bull, it))
}

// His father, sons and half brothers who are promised to the ranch's herd, oldest first. A reader
// only knows of their own trades.
pub fn Model.promised_kin(self, bull: Int, ranch: Int, reader: Int) -> List<Int> {
  var coming = List<Int>()
  for it in @proposals.filter(it => it.is_awaited() and it.is_with(reader)) {
    if it.proposer == ranch { coming.push(it.asked) }
    if it.recipient == ranch { coming.push(it.given) }
  }

  coming.filter(it => it != bull and @are_close(bull, it)).sorted()
}

fn Model.are_close(self, bull: Int, other: Int) -> Bool {
  (father, others_father) = (@bulls[bull].father, @bulls[other].father)
  is_half_brother = father is not none and others_father == father
  other == bull or other == father or others_father == bull or is_half_brother
}

// The ranch's trades, newest first.
pub fn Model.phases(self, ranch: Int) -> List<Text> {
  own = @proposals.filter(it => it.is_with(ranch))
  own.reversed().map(it => @phase(it, ranch))
}

fn Model.phase(self, proposal: Proposal, ranch: Int) -> Text {
  if proposal.ending is some(ending) { return ending }
  if proposal.is_agreed { return "agreed" }
  if not @is_live(proposal) { return "expired" }
  if proposal.recipient == ranch { "your_turn" } else { "their_turn" }
}

// The count beside Trades.
pub fn Model.waiting(self, ranch: Int) -> Int {
  @proposals.count(it => {
    (@is_live(it) and it.recipient == ranch)
      or (@can_confirm(ranch, it) and not it.confirmed_by.has(ranch))
  })
}

pub fn Model.is_promised(self, bull: Int) -> Bool {
  @proposals.any(it => it.is_awaited() and it.has(bull))
}
