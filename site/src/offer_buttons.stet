// The buttons that put one of the rancher's own bulls on the exchange, and take him off.
import widgets/dialog
import ../../src/cards { BullCard }
import ../../src/offers
import ../../src/papers { Papers }
import ../../src/records { Standing }
import ../../src/trades { Promise }

pub view OfferButtons(bull: BullCard, standing: Standing, papers: Papers, promises: List<Promise>) {
  if standing is :offered {
    <a class="button" href="/matches?bull={bull.id}" aria-label="See matches for {bull.name}">
      "See matches"
    </a>
    <button
      class="ghost"
      aria-label="Stop offering {bull.name}"
      on.click={
        detail = "Any proposals for him will end."
        if await dialog.confirm("Stop offering {bull.name}?", detail, accept: "Stop offering") {
          await Server.offers.set_offered(bull.id, false)
        }
      }
    >
      "Stop offering"
    </button>
  } else if promises.first_where(it => it.bull_id == bull.id)?.trade_id is some(id) {
    <a class="button" href="/trades/{id}" aria-label="See the trade for {bull.name}">
      "See the trade"
    </a>
  } else if not has_trich(papers) {
    <button
      aria-label="Offer {bull.name} for trade"
      on.click={await Server.offers.set_offered(bull.id, true)}
    >
      "Offer for trade"
    </button>
  }
}

fn has_trich(papers: Papers) -> Bool {
  papers is :wanting(faults) and faults.any(fault => fault is :failed(:trich, _))
}
