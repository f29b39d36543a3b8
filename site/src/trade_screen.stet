// One trade, where its two ranches look it over and answer it.
import calls
import icons { Icon }
import locale
import widgets/dialog
import ../../src/messages
import ../../src/swaps { Swap }
import ../../src/trades { TradeView }
import ../../src/trading
import ./bull_parts { BullHeading, RanchName }
import ./conversation { Conversation }
import ./decisions { deciding_on_swap }
import ./handover_view { Handover }
import ./layout { Shell }
import ./papers_view { SwapPapers }
import ./swap_view { KinshipCaveat, SwapFindings, flag_warning }
import ./trades_screen { PhaseBadge, trade_title }

view TradeScreen(id: Text) at "/trades/{id}" in Shell {
  live trade = await Server.trades.show(id)
  live thread = await Server.messages.thread(id)
  live is_made = @trade.phase is :completed

  <title>{trade_title(@trade.mine, @trade.theirs)}</title>
  <header>
    <hgroup>
      <h1>{trade_title(@trade.mine, @trade.theirs)}</h1>
      <p>"With " <RanchName ranch={@trade.their_ranch}/> " · {@trade.their_ranch.place}"</p>
    </hgroup>
    <PhaseBadge phase={@trade.phase} verdict={@trade.swap?.verdict}/>
  </header>
  if @trade.ending is some(ending) {
    <p class="alert ending" class.success={@is_made} role="status">{ending}</p>
  }
  <div class="card deal">
    <div class="pair">
      <div>
        <p class="eyebrow">
          if @is_made { "You got" } else { "You would get" }
        </p>
        <BullHeading bull={@trade.theirs}/>
      </div>
      <span class="swap-mark"><Icon name={icons.arrow_left_right}/></span>
      <div>
        <p class="eyebrow">
          if @is_made { "You gave" } else { "You would give" }
        </p>
        <BullHeading bull={@trade.mine}/>
      </div>
    </div>
    if @trade.swap is some(swap) and @trade.papers is some(papers) {
      <SwapFindings swap={swap}/>
      <SwapPapers mine={swap.mine} theirs={swap.theirs} papers={papers}/>
      if @trade.phase is :agreed {
        <Handover trade={@trade} swap={swap} papers={papers}/>
      } else {
        <Answers trade={@trade} swap={swap}/>
      }
    }
  </div>
  if @trade.swap is not none { <KinshipCaveat/> }
  <Conversation trade={@trade} thread={@thread}/>
}

view Answers(trade: TradeView, swap: Swap) {
  live decision = deciding_on_swap(swap)
  live question = "Trade {swap.mine.name} for {swap.theirs.name}?"

  <div class="row answers">
    if swap.verdict is :ruled_out {
      <p class="danger">
        "The records have changed since this was proposed, so it can't be accepted."
      </p>
    } else {
      <p class="muted">"This is open until {locale.date_time(trade.expires_at)}."</p>
    }
    if trade.phase is :their_turn {
      <button on.click={await Server.trading.withdraw(trade.id)}>"Withdraw"</button>
    } else {
      <button on.click={await Server.trading.decline(trade.id)}>"Decline"</button>
      if swap.verdict is not :ruled_out {
        <button
          class="primary"
          on.click={
            if await dialog.confirm(@question, warning(swap), accept: "Agree to the trade") {
              await Server.trading.accept(trade.id, @decision.seen)
            }
          }
        >
          <Icon name={icons.handshake}/>"Accept"
        </button>
      }
    }
  </div>
}

fn warning(swap: Swap) -> Text {
  "{flag_warning(swap)}Both bulls come off the exchange. They change hands once their papers are in order and both ranches have confirmed."
}
