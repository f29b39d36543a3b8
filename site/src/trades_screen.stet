// A ranch's proposals and past trades.
import icons { Icon }
import widgets/relative_time { RelativeTime }
import ../../src/cards { BullCard }
import ../../src/fit { Verdict }
import ../../src/trades { Phase, TradeRow }
import ./layout { Shell }
import ./papers_view { SwapPapers }

view TradesScreen() at "/trades" in Shell {
  live all = await Server.trades.list()

  <title>"Trades"</title>
  <h1>"Trades"</h1>
  if @all.is_empty() {
    <div class="empty">
      <Icon name={icons.handshake}/>
      <p>"Proposals that you make or get will be listed here."</p>
      <a class="button primary" href="/matches">"Find a match"</a>
    </div>
  }
  <TradeList title="Waiting for your answer" listed={@all.filter(it => it.phase is :your_turn)}/>
  <TradeList title="Waiting for your confirmation" listed={@all.filter(it => it.can_confirm)}/>
  <TradeList title="Waiting for theirs" listed={@all.filter(it => it.phase is :their_turn)}/>
  <TradeList title="Agreed" listed={@all.filter(it => it.phase is :agreed and not it.can_confirm)}/>
  <TradeList title="Ended" listed={@all.filter(it => has_ended(it.phase))}/>
}

view TradeList(title: Str, listed: List<TradeRow>) {
  if not listed.is_empty() {
    <section>
      <h2>{title}</h2>
      <div class="trade-list">
        for trade in listed {
          <a
            class="card trade-row"
            href="/trades/{trade.id}"
            aria-label={trade_title(trade.mine, trade.theirs)}
          >
            <div>
              <h3>{trade_title(trade.mine, trade.theirs)}</h3>
              <small class="muted">
                "With {trade.their_ranch.name} · proposed "
                <RelativeTime at={trade.proposed_at} is_past={true}/>
              </small>
            </div>
            <PhaseBadge phase={trade.phase} verdict={trade.verdict}/>
            if trade.papers is some(papers) {
              <SwapPapers mine={trade.mine} theirs={trade.theirs} papers={papers}/>
            }
          </a>
        }
      </div>
    </section>
  }
}

pub fn trade_title(mine: BullCard, theirs: BullCard) -> Text { "{mine.name} for {theirs.name}" }

pub view PhaseBadge(phase: Phase, verdict: Verdict?) {
  if verdict == :ruled_out {
    <span class="badge danger">
      if phase is :agreed { "Agreed, but barred" } else { "Now ruled out" }
    </span>
  } else {
    <span class="badge" class.primary={phase is :your_turn} class.success={phase is :completed}>
      {phase_label(phase)}
    </span>
  }
}

pub fn has_ended(phase: Phase) -> Bool { phase is not :your_turn | :their_turn | :agreed }

table phase_label(phase: Phase) -> Str {
  :your_turn    => "Your turn"
  :their_turn   => "Their turn"
  :agreed       => "Agreed"
  :completed    => "Traded"
  :declined     => "Declined"
  :withdrawn    => "Withdrawn"
  :called_off   => "Called off"
  :expired      => "Expired"
  :fell_through => "Fell through"
}
