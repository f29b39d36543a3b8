// Who a rancher could swap with, and why the rest are ruled out.
import calls { Seen }
import icons { Icon }
import router
import text_search
import widgets/tabs
import ../../share/breeds
import ../../share/stale { stale_swap }
import ../../src/matches { Match, Matches }
import ../../src/swaps { Swap }
import ../../src/trades { BothPapers, TradeRow }
import ../../src/trading
import ./bull_parts { BullHeading, RanchName }
import ./decisions { deciding_on_swap }
import ./fit_view { VerdictBadge }
import ./layout { FormButtons, FormDialog, Shell }
import ./papers_view { SwapPapers }
import ./swap_view { KinshipCaveat, SwapFindings, flag_warning }
import ./trades_screen { has_ended }

type Shown = suggested | ruled_out

const batch_size = 20

view MatchesScreen(bull: Text? = none) at "/matches" in Shell {
  // What the rancher is being asked about. It's kept here, since its card may go meanwhile.
  var proposal: Seen<Swap>? = none
  live found = await Server.matches.find(bull)
  live my_trades = await Server.trades.list()
  live default_id = if bull is none { @found.my_bulls.first()?.id } else { none }

  // A bull's matches are only shown once he's in the address, which then keeps the screen on him.
  task choose_a_bull {
    restart on @default_id

    if @default_id is some(id) { router.replace("/matches?bull={id}") }
  }

  <title>"Matches"</title>
  if @found.chosen is some(chosen) {
    <header>
      <hgroup>
        <h1>"Matches for {chosen.name}"</h1>
        <p>"Each bull is checked against all the sires of the herd that he would join."</p>
      </hgroup>
      if @found.my_bulls.size > 1 { <BullChooser found={@found}/> }
    </header>
    <Results found={@found} my_trades={@my_trades} key={chosen.id} on.propose={@proposal = value}/>
    <KinshipCaveat/>
  } else if bull is not none {
    <header>
      <h1>
        if @found.name is some(name) { "Matches for {name}" } else { "Matches" }
      </h1>
      if not @found.my_bulls.is_empty() { <BullChooser found={@found}/> }
    </header>
    <NoMatches reason="{@found.name else "That bull"} is no longer on offer from your ranch."/>
  } else {
    <h1>"Matches"</h1>
    if @found.my_bulls.is_empty() {
      <NoMatches reason="Offer one of your bulls for trade, and you'll see who could swap with you."/>
    }
  }
  if @proposal is some(seen) { <Proposing seen={seen} on.close={@proposal = none}/> }
}

// Two bulls can share a name, so this gives their numbers too.
view Proposing(seen: Seen<Swap>, on.close) {
  Swap { mine, theirs, their_ranch, .. } = seen.value

  <FormDialog title="Propose {mine.name} for {theirs.name}?" on.close={on.close()}>
    <form
      on.submit={
        id = await Server.trading.propose(seen) catch e {
          fail if e.code == "changed_elsewhere" { calls.invalid(stale_swap) } else { e }
        }

        router.push("/trades/{id}")
      }
    >
      <p>
        "{flag_warning(seen.value)}You would give {mine.name} ({mine.number}) to {their_ranch.name}, and get {theirs.name} ({theirs.number})."
      </p>
      <FormButtons accept="Send the proposal" on.cancel={on.close()}/>
    </form>
  </FormDialog>
}

view NoMatches(reason: Str) {
  <div class="empty" role="status">
    <Icon name={icons.arrow_left_right}/>
    <p>{reason}</p>
    <a class="button primary" href="/">"Go to your herd"</a>
  </div>
}

view BullChooser(found: Matches) {
  <nav class="row chooser" aria-label="Your offered bulls">
    <span class="muted">
      if found.chosen is none { "See matches for:" } else { "Your bull:" }
    </span>
    for bull in found.my_bulls {
      <a
        class="button"
        href="/matches?bull={bull.id}"
        aria-current={if bull.id == found.chosen?.id { "true" }}
      >
        {bull.name}
      </a>
    }
  </nav>
}

view Results(found: Matches, my_trades: List<TradeRow>, on.propose: Seen<Swap>) {
  var shown = Shown.suggested
  var search = ""
  var limit = batch_size
  live suggested = found.suggested.filter(it => mentions(it, @search))
  live ruled_out = found.ruled_out.filter(it => mentions(it, @search))
  live listed = if @shown is :suggested { @suggested } else { @ruled_out }

  <div class="row toolbar">
    <tabs.Tabs
      id="results"
      aria-label="Matches"
      items={Shown.all}
      selected={@shown}
      on.select={@shown = value}
    >
      view label(tab) {
        if tab is :suggested {
          "Could swap ({@suggested.size})"
        } else {
          "Ruled out ({@ruled_out.size})"
        }
      }
    </tabs.Tabs>
    <input
      type="search"
      aria-label="Search"
      placeholder="Breed, bull, ranch or town"
      value={edit @search}
    />
  </div>
  <tabs.Panel id="results" class="stack">
    if @listed.is_empty() { <p class="empty">{why_empty(found, @shown, @search)}</p> }
    for it in @listed[..min(@limit, @listed.size)] key it.theirs.id {
      swap = swap_of(found, it)
      papers = BothPapers {
        mine: found.my_papers else panic("only a chosen bull has matches"),
        theirs: it.papers,
      }
      <MatchCard
        swap={swap}
        papers={papers}
        trade_id={pending_trade_for(swap, my_trades)}
        on.propose={on.propose(value)}
      />
    }
    if @listed.size > @limit {
      <button on.click={@limit += batch_size}>"Show more"</button>
    }
  </tabs.Panel>
}

fn swap_of(found: Matches, it: Match) -> Swap {
  Swap {
    mine: found.chosen else panic("only a chosen bull has matches"),
    theirs: it.theirs,
    their_ranch: it.their_ranch,
    incoming: it.incoming,
    outgoing: found.outgoing.get(it.their_ranch.id) else panic("each match's herd is assessed"),
    verdict: it.verdict,
  }
}

fn mentions(it: Match, search: Str) -> Bool {
  text = "{it.theirs.name} {it.their_ranch.name} {it.their_ranch.place}"
  search.words()
    .list()
    .all(word => text_search.contains(text, word) or breeds.mentions(it.theirs.breed, word))
}

fn why_empty(found: Matches, shown: Shown, search: Str) -> Text {
  if found.suggested.is_empty() and found.ruled_out.is_empty() {
    "No other ranch is offering a bull yet."
  } else if not search.is_blank() {
    "Nothing here fits that search."
  } else if shown is :suggested {
    "Every bull on offer is ruled out. The other tab says why."
  } else {
    "No bull on offer is ruled out."
  }
}

fn pending_trade_for(swap: Swap, my_trades: [TradeRow]) -> Text? {
  for trade in my_trades {
    if not has_ended(trade.phase)
        and trade.mine.id == swap.mine.id
        and trade.theirs.id == swap.theirs.id {
      return trade.id
    }
  }

  none
}

view MatchCard(swap: Swap, papers: BothPapers, trade_id: Text?, on.propose: Seen<Swap>) {
  live decision = deciding_on_swap(swap)

  <article class="card match {swap.verdict.name}">
    <div class="match-top">
      <BullHeading bull={swap.theirs}/>
      <div class="match-side">
        <p class="match-ranch">
          <RanchName ranch={swap.their_ranch}/><small class="muted">{swap.their_ranch.place}</small>
        </p>
        <div class="row">
          <VerdictBadge verdict={swap.verdict}/>
          if trade_id is some(id) {
            <a class="button" href="/trades/{id}">"See the proposal"</a>
          } else if swap.verdict is not :ruled_out {
            <button
              class="primary"
              aria-label="Propose {swap.mine.name} for {swap.theirs.name}"
              on.click={on.propose(@decision.seen)}
            >
              "Propose"
            </button>
          }
        </div>
      </div>
    </div>
    <SwapFindings swap={swap}/>
    <SwapPapers mine={swap.mine} theirs={swap.theirs} papers={papers}/>
  </article>
}
