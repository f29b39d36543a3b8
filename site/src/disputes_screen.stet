// The association's disputes, which are the secretary's work to do.
import icons { Icon }
import ../../src/disputes
import ./dispute_card { DisputeCard }
import ./layout { Shell }

view DisputesScreen() at "/disputes" in Shell {
  live docket = await Server.disputes.docket()

  <title>"Disputes"</title>
  <hgroup>
    <h1>"Disputed pedigrees"</h1>
    <p>"Any member can dispute a pedigree from the bull's page, and the secretary rules on it."</p>
  </hgroup>
  if @docket.open.is_empty() {
    <div class="empty"><Icon name={icons.gavel}/><p>"No pedigree is in dispute."</p></div>
  }
  <div class="two-columns docket">
    for dispute in @docket.open { <DisputeCard dispute={dispute} names_bull={true}/> }
  </div>
  if not @docket.settled.is_empty() {
    <section>
      <h2>"Recent rulings"</h2>
      <div class="two-columns docket">
        for dispute in @docket.settled { <DisputeCard dispute={dispute} names_bull={true}/> }
      </div>
    </section>
  }
}
