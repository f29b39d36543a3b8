// One dispute, and the dialog that raises one.
import widgets/relative_time { RelativeTime }
import ../../src/cards { BullCard }
import ../../src/disputes { ShownDispute }
import ./bull_parts { BullHeading }
import ./layout { FormButtons, FormDialog }
import ./ruling_forms { RulingButtons }

// On a bull's own page, there's no need to say which bull it's about.
pub view DisputeCard(dispute: ShownDispute, names_bull: Bool = false) {
  <article class="card stack dispute">
    if names_bull { <BullHeading bull={dispute.bull}/> }
    <blockquote>
      <p class="complaint">{dispute.complaint}</p>
      <small class="muted">
        "{dispute.author}, " <RelativeTime at={dispute.at} is_past={true}/>
      </small>
    </blockquote>
    if dispute.ruling is some(ruling) {
      <div>
        <p class="ruling">
          <strong>
            if ruling.is_corrected { "Corrected. " } else { "Left as it was. " }
          </strong>
          {ruling.reason}
        </p>
        <small class="muted">
          "{ruling.secretary}, " <RelativeTime at={ruling.at} is_past={true}/>
        </small>
      </div>
    } else {
      <div class="row">
        if dispute.may_rule {
          <RulingButtons dispute={dispute}/>
        } else {
          <span class="status warning">"With the secretary"</span>
        }
        if dispute.may_withdraw {
          <button class="ghost end" on.click={await Server.disputes.withdraw(dispute.id)}>
            "Withdraw"
          </button>
        }
      </div>
    }
  </article>
}

pub view DisputeRaiser(bull: BullCard, on.close) {
  <FormDialog title="Dispute {bull.name}'s pedigree" on.close={on.close()}>
    <form
      on.submit={
        await Server.disputes.raise(bull.id, form)
        on.close()
      }
    >
      <label>
        "What's wrong, and how do you know?"
        <textarea name="complaint" required></textarea>
      </label>
      <p class="muted">
        "Every member can read this. His matches will be flagged until the secretary rules."
      </p>
      <FormButtons accept="Send to the secretary" on.cancel={on.close()}/>
    </form>
  </FormDialog>
}
