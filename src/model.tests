// A plain model of the exchange, written from SPEC.md and NOTES.md. It shares no code with the
// server, and exchange.tests compares the two. Ranches and bulls are numbered from 0.

pub const ranch_count = 3
pub const bull_count = 12

// The bulls are in order of birth. `ranch` is none if he's away.
pub data Animal {
  father: Int?,
  ranch: Int?,
  keeper: Int,
  is_offered: Bool = false,
  is_hereford: Bool = false,
  was_father_corrected: Bool = false,
}

pub data Proposal {
  proposer: Int,
  given: Int,
  recipient: Int,
  asked: Int,
  day: Int,
  ending: Text? = none,
}

pub data Asking { ranch: Int, bull: Int, is_waiting: Bool = true }

pub data Model {
  bulls: List<Animal> = [],
  sires: Set<(Int, Int)> = Set(),  // The ranch, and then the bull.
  stood: Set<(Int, Int)> = Set(),  // Likewise, for every ranch that a bull has been on.
  proposals: List<Proposal> = [],
  requests: List<Asking> = [],
  disputes: Set<(Int, Int)> = Set(),  // These are the open ones: the author, and then the bull.
  day: Int = 0,
}

// What a rancher tries to do. The secretary, who has no ranch, does the last three. The last two
// are about that rancher's dispute.
pub type Action =
  | offer(bull: Int)
  | end_offer(bull: Int)
  | sell(bull: Int)
  | take_in(bull: Int)
  | answer(request: Int, is_approved: Bool)
  | withdraw_request(request: Int)
  | describe(bull: Int, is_hereford: Bool)  // This always changes his notes.
  | name_father(bull: Int, father: Int)
  | list_sire(bull: Int)
  | remove_sire(bull: Int)
  | propose(given: Int, asked: Int)
  | accept(proposal: Int)
  | decline(proposal: Int)
  | withdraw(proposal: Int)
  | dispute(bull: Int)
  | secretary_answers(request: Int, is_approved: Bool)
  | uphold(bull: Int)
  | correct(bull: Int, father: Int?)

pub fn Model.allows(self, ranch: Int, action: Action) -> Bool {
  match action {
    :offer(bull) | :end_offer(bull) | :sell(bull) => @bulls[bull].ranch == ranch
    :take_in(bull) => @bulls[bull].ranch is none
      and not @requests.any(it => it.is_waiting and it.ranch == ranch and it.bull == bull)
    :answer(i, _) => @requests[i].is_waiting and @bulls[@requests[i].bull].keeper == ranch
    :secretary_answers(i, _) => @requests[i].is_waiting
    :withdraw_request(i) => @requests[i].is_waiting and @requests[i].ranch == ranch
    :describe(bull, _) => @bulls[bull].keeper == ranch
    :name_father(bull, father) => @bulls[bull].keeper == ranch
      and @bulls[bull].father is none
      and not @bulls[bull].was_father_corrected
      and father < bull
    :list_sire(bull) => not @sires.has((ranch, bull))
    :remove_sire(bull) => @sires.has((ranch, bull))
    :propose(given, asked) => @bulls[given].ranch == ranch
      and @can_swap(given, asked)
      and not @proposals.any(it => @is_live(it) and it.has(given) and it.has(asked))
      and @proposals.count(it => it.proposer == ranch and it.day == @day) < 20
    :accept(i) => @allows_answer(ranch, i) and @can_swap(@proposals[i].given, @proposals[i].asked)
    :decline(i) => @allows_answer(ranch, i)
    :withdraw(i) => @proposals[i].proposer == ranch and @is_live(@proposals[i])
    :dispute(bull) => not @disputes.has((ranch, bull))
    :uphold(bull) => @disputes.has((ranch, bull))
    :correct(bull, father) => father != @bulls[bull].father and (father else -1) < bull
  }
}

fn Model.allows_answer(self, ranch: Int, proposal: Int) -> Bool {
  @proposals[proposal].recipient == ranch and @is_live(@proposals[proposal])
}

pub fn Model.apply(edit self, ranch: Int, action: Action) {
  match action {
    :offer(bull) => @bulls[bull].is_offered = true
    :end_offer(bull) => @end_offer(bull)
    :sell(bull) => @move(bull, none)
    :take_in(bull) if @bulls[bull].keeper == ranch => @move(bull, ranch)
    :take_in(bull) => @requests.push(Asking { ranch, bull })
    :answer(i, is_approved) | :secretary_answers(i, is_approved) => {
      asked = copy @requests[i]
      @requests[i].is_waiting = false
      if is_approved { @move(asked.bull, asked.ranch) }
    }
    :withdraw_request(i) => @requests[i].is_waiting = false
    :describe(bull, is_hereford) => {
      if is_hereford != @bulls[bull].is_hereford { @end_proposals(bull) }
      @bulls[bull].is_hereford = is_hereford
    }
    :name_father(bull, father) => {
      @bulls[bull].father = father
      @end_proposals(bull)
    }
    :list_sire(bull) => _ = @sires.add((ranch, bull))
    :remove_sire(bull) => _ = @sires.swap_remove((ranch, bull))
    :propose(given, asked) => {
      recipient = @bulls[asked].ranch else panic("he's on offer")
      @proposals.push(Proposal { proposer: ranch, given, recipient, asked, day: @day })
    }
    :accept(i) => {
      Proposal { proposer, given, recipient, asked, .. } = copy @proposals[i]
      @proposals[i].ending = "completed"
      @move(given, recipient)
      @move(asked, proposer)
    }
    :decline(i) => @proposals[i].ending = "declined"
    :withdraw(i) => @proposals[i].ending = "withdrawn"
    :dispute(bull) => _ = @disputes.add((ranch, bull))
    :uphold(bull) => _ = @disputes.swap_remove((ranch, bull))
    :correct(bull, father) => {
      @bulls[bull].father = father
      @bulls[bull].was_father_corrected = true
      @end_proposals(bull)
      _ = @disputes.swap_remove((ranch, bull))
    }
  }
}

fn Model.move(edit self, bull: Int, to: Int?) {
  @end_offer(bull)
  @bulls[bull].ranch = to
  ranch = to else return
  @bulls[bull].keeper = ranch
  _ = @stood.add((ranch, bull))
  _ = @sires.add((ranch, bull))
  for edit request in @requests {
    if request.bull == bull { request.is_waiting = false }
  }
}

fn Model.end_offer(edit self, bull: Int) {
  @bulls[bull].is_offered = false
  @end_proposals(bull)
}

fn Model.end_proposals(edit self, bull: Int) {
  for i in 0..@proposals.size {
    if @proposals[i].has(bull) and @is_live(@proposals[i]) { @proposals[i].ending = "fell_through" }
  }
}

fn Proposal.has(self, bull: Int) -> Bool { @given == bull or @asked == bull }

pub fn Model.is_live(self, proposal: Proposal) -> Bool {
  proposal.ending is none and @day < proposal.day + 30
}

// Whether two different ranches offer them.
pub fn Model.are_paired(self, mine: Int, theirs: Int) -> Bool {
  @bulls[mine].is_offered
    and @bulls[theirs].is_offered
    and @bulls[mine].ranch != @bulls[theirs].ranch
}

pub fn Model.can_swap(self, mine: Int, theirs: Int) -> Bool {
  @are_paired(mine, theirs)
    and @may_join(mine, @bulls[theirs].ranch)
    and @may_join(theirs, @bulls[mine].ranch)
}

fn Model.may_join(self, bull: Int, ranch: Int?) -> Bool {
  for (herd, sire) in @sires {
    if herd == ranch and @are_close(bull, sire) { return false }
  }

  true
}

// His close kin who have stood on the ranch and aren't among its sires, oldest first.
pub fn Model.unlisted_kin(self, bull: Int, ranch: Int?) -> List<Int> {
  herd = ranch else return []
  List
    .filled_by(bull_count, i => i)
    .filter(it => @stood.has((herd, it)) and not @sires.has((herd, it)) and @are_close(bull, it))
}

fn Model.are_close(self, bull: Int, other: Int) -> Bool {
  (father, others_father) = (@bulls[bull].father, @bulls[other].father)
  is_half_brother = father is not none and others_father == father
  other == bull or other == father or others_father == bull or is_half_brother
}

// The ranch's trades, newest first.
pub fn Model.phases(self, ranch: Int) -> List<Text> {
  own = @proposals.filter(it => it.proposer == ranch or it.recipient == ranch)
  own.reversed().map(it => @phase(it, ranch))
}

fn Model.phase(self, proposal: Proposal, ranch: Int) -> Text {
  if proposal.ending is some(ending) { return ending }
  if not @is_live(proposal) { return "expired" }
  if proposal.recipient == ranch { "your_turn" } else { "their_turn" }
}
