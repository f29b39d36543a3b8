// Who a rancher could swap with, and why the rest are ruled out.
import calls
import icons { Icon }
import router
import text_search
import widgets/tabs
import ../../src/cards { BullCard }
import ../../src/matches { Match, Matches }
import ../../src/swaps { Swap }
import ../../src/trades { BothPapers, TradeRow }
import ../../src/trading
import ./bull_parts { BullHeading, RanchName }
import ./fit_view { VerdictBadge }
import ./layout { Shell }
import ./papers_view { SwapPapers }
import ./swap_view { KinshipCaveat, SwapFindings }

type Shown = suggested | ruled_out

const batch_size = 20

view MatchesScreen(bull: Text? = none) at "/matches" in Shell {
  live found = await Server.matches.find(bull)
  live my_trades = await Server.trades.list()

  <title>"Matches"</title>
  if @found.chosen is some(chosen) {
    <header>
      <hgroup>
        <h1>"Matches for {chosen.name}"</h1>
        <p>"Each bull is checked against all the sires of the herd that he would join."</p>
      </hgroup>
      if @found.my_bulls.size > 1 { <BullChooser bulls={@found.my_bulls} chosen={chosen}/> }
    </header>
    <Results found={@found} my_trades={@my_trades} key={chosen.id}/>
    <KinshipCaveat/>
  } else {
    <h1>"Matches"</h1>
    <div class="empty">
      <Icon name={icons.arrow_left_right}/>
      <p>"Offer one of your bulls for trade, and you'll see who could swap with you."</p>
      <a class="button primary" href="/">"Go to your herd"</a>
    </div>
  }
}

view BullChooser(bulls: List<BullCard>, chosen: BullCard) {
  <nav class="row chooser" aria-label="Your offered bulls">
    <span class="muted">"Your bull:"</span>
    for bull in bulls {
      <a
        class="button"
        href="/matches?bull={bull.id}"
        aria-current={if bull.id == chosen.id { "true" }}
      >
        {bull.name}
      </a>
    }
  </nav>
}

view Results(found: Matches, my_trades: List<TradeRow>) {
  var shown = Shown.suggested
  var search = ""
  var limit = batch_size
  live suggested = found.suggested.filter(it => mentions(it, @search))
  live ruled_out = found.ruled_out.filter(it => mentions(it, @search))
  live listed = if @shown is :suggested { @suggested } else { @ruled_out }

  <div class="row toolbar">
    <tabs.Tabs
      id="results"
      aria-label="Matches"
      items={Shown.all}
      selected={@shown}
      on.select={@shown = value}
    >
      view label(tab) {
        if tab is :suggested {
          "Could swap ({@suggested.size})"
        } else {
          "Ruled out ({@ruled_out.size})"
        }
      }
    </tabs.Tabs>
    <input
      type="search"
      aria-label="Search"
      placeholder="Breed, bull, ranch or town"
      value={edit @search}
    />
  </div>
  <tabs.Panel id="results" class="stack">
    if @listed.is_empty() { <p class="empty">{why_empty(found, @shown, @search)}</p> }
    for it in @listed[..min(@limit, @listed.size)] key it.theirs.id {
      swap = swap_of(found, it)
      papers = BothPapers {
        mine: found.my_papers else panic("only a chosen bull has matches"),
        theirs: it.papers,
      }
      <MatchCard swap={swap} papers={papers} trade_id={live_trade_for(swap, my_trades)}/>
    }
    if @listed.size > @limit {
      <button on.click={@limit += batch_size}>"Show more"</button>
    }
  </tabs.Panel>
}

fn swap_of(found: Matches, it: Match) -> Swap {
  Swap {
    mine: found.chosen else panic("only a chosen bull has matches"),
    theirs: it.theirs,
    their_ranch: it.their_ranch,
    incoming: it.incoming,
    outgoing: found.outgoing.get(it.their_ranch.id) else panic("each match's herd is assessed"),
    verdict: it.verdict,
  }
}

fn mentions(it: Match, search: Str) -> Bool {
  text = "{it.theirs.name} {it.theirs.breed} {it.their_ranch.name} {it.their_ranch.place}"
  search.words().list().all(word => text_search.contains(text, word))
}

fn why_empty(found: Matches, shown: Shown, search: Str) -> Text {
  if found.suggested.is_empty() and found.ruled_out.is_empty() {
    "No other ranch is offering a bull yet."
  } else if not search.is_blank() {
    "Nothing here fits that search."
  } else if shown is :suggested {
    "Every bull on offer is ruled out. The other tab says why."
  } else {
    "No bull on offer is ruled out."
  }
}

fn live_trade_for(swap: Swap, my_trades: [TradeRow]) -> Text? {
  for trade in my_trades {
    if trade.verdict is not none
        and trade.mine.id == swap.mine.id
        and trade.theirs.id == swap.theirs.id {
      return trade.id
    }
  }

  none
}

view MatchCard(swap: Swap, papers: BothPapers, trade_id: Text?) {
  live decision = calls.deciding_on(swap)

  <article class="card match {swap.verdict.name}">
    <div class="match-top">
      <BullHeading bull={swap.theirs}/>
      <div class="match-side">
        <p class="match-ranch">
          <RanchName ranch={swap.their_ranch}/><small class="muted">{swap.their_ranch.place}</small>
        </p>
        <div class="row">
          <VerdictBadge verdict={swap.verdict}/>
          if trade_id is some(id) {
            <a class="button" href="/trades/{id}">"See the proposal"</a>
          } else if swap.verdict is not :ruled_out {
            <button
              class="primary"
              aria-label="Propose {swap.mine.name} for {swap.theirs.name}"
              on.click={
                id = await Server.trading.propose(@decision.seen)
                router.push("/trades/{id}")
              }
            >
              "Propose"
            </button>
          }
        </div>
      </div>
    </div>
    <SwapFindings swap={swap}/>
    <SwapPapers mine={swap.mine} theirs={swap.theirs} papers={papers}/>
  </article>
}
