// Where an agreed trade stands, and what's left to do.
import calls
import icons { Icon }
import widgets/dialog
import ../../src/handover
import ../../src/swaps { Swap }
import ../../src/trades { BothPapers, TradeView }
import ./decisions { deciding_on_swap }
import ./layout { FormButtons, FormDialog }
import ./swap_view { flag_warning }

pub view Handover(trade: TradeView, swap: Swap, papers: BothPapers) {
  var is_calling_off = false
  live decision = deciding_on_swap(swap)

  <div class="directions">
    <div class="confirmed">
      <h4>"Confirmed by"</h4>
      <ul class="findings">
        if trade.have_i_confirmed {
          <li><Icon name={icons.circle_check} class="success"/>"You"</li>
        }
        if trade.have_they_confirmed {
          <li><Icon name={icons.circle_check} class="success"/>{trade.their_ranch.name}</li>
        } else if not trade.have_i_confirmed {
          <li>"Neither ranch yet"</li>
        }
        <Cancellation whose="Your" bull={trade.mine_canceled_over}/>
        <Cancellation whose="{trade.their_ranch.name}'s" bull={trade.theirs_canceled_over}/>
      </ul>
    </div>
    <div class="needed">
      <h4>"Still needed"</h4>
      <ul class="findings">
        for i, need in needs(trade, swap, papers) key i {
          <li><Icon name={icons.hourglass}/>{need}</li>
        }
      </ul>
    </div>
  </div>
  <div class="row answers">
    <p class="muted">
      "A ranch can confirm while both bulls' papers are in order and neither is barred."
    </p>
    <button on.click={@is_calling_off = true}>"Call it off"</button>
    if trade.can_confirm {
      <button
        class="primary"
        on.click={
          question = "Hand over {swap.mine.name} for {swap.theirs.name}?"
          if await dialog.confirm(question, warning(swap), accept: "Confirm") {
            await Server.handover.confirm(trade.id, @decision.seen)
          }
        }
      >
        <Icon name={icons.truck}/>"Confirm the handover"
      </button>
    }
  </div>
  if @is_calling_off {
    <CallingOff trade={trade} on.close={@is_calling_off = false}/>
  }
}

view Cancellation(whose: Str, bull: Text?) {
  name = bull else return

  <li>
    <Icon name={icons.gavel} class="warning"/>
    "{whose} confirmation was canceled, because {name}'s pedigree was disputed afterwards."
  </li>
}

view CallingOff(trade: TradeView, on.close) {
  <FormDialog title="Call off this trade?" on.close={on.close()}>
    <form on.submit={await Server.handover.call_off(trade.id, form)}>
      <label>"Your reason" <textarea name="reason" required></textarea></label>
      <p class="muted">
        "{trade.their_ranch.name} will see it. Both bulls stay off the exchange until they're offered again."
      </p>
      <FormButtons accept="Call off the trade" on.cancel={on.close()}/>
    </form>
  </FormDialog>
}

// The findings and the papers above this list have the details.
fn needs(trade: TradeView, swap: Swap, papers: BothPapers) -> List<Text> {
  var found = List<Text>()
  for (name, its_papers, fit) in [
    (swap.theirs.name, papers.theirs, swap.incoming),
    (swap.mine.name, papers.mine, swap.outgoing),
  ] {
    if its_papers is :wanting(_) { found.push("{name}'s papers have to be put in order.") }
    if not fit.close_kin.is_empty() {
      found.push("{name} has to be clear of close kin in his new herd.")
    }
  }

  if not trade.have_i_confirmed { found.push("You have to confirm.") }
  if not trade.have_they_confirmed { found.push("{trade.their_ranch.name} has to confirm.") }
  found
}

fn warning(swap: Swap) -> Text {
  "{flag_warning(swap)}As soon as both ranches have confirmed, both bulls change hands, and it can't be undone."
}
