// A rancher's first screen, which shows their own herd.
import icons { Icon }
import ../../src/account
import ../../src/herds { Herd, Sire }
import ../../src/ranches
import ../../src/trades { Promise }
import ./herd_parts { BullTile, SireChart, is_due }
import ./layout { Shell }
import ./offer_buttons { OfferButtons }
import ./ranch_forms { RanchEditor, RanchSetUp }
import ./sire_forms { SireAdder, YearsEditor }

view MyHerd() at "/" in Shell {
  live mine = await Server.herds.mine()
  live ranch = await Server.ranches.mine()
  live promises = await Server.trades.promises()
  live is_secretary = await Server.account.is_staff()
  var is_editing = false

  <title>"My herd"</title>
  if @mine is some(herd) and @ranch is some(details) {
    <header>
      <hgroup><h1>{details.name}</h1><p>{details.place}</p></hgroup>
      <button class="ghost" on.click={@is_editing = true}>"Edit ranch"</button>
      <a class="button primary" href="/new-bull"><Icon name={icons.plus}/>"Record a bull"</a>
    </header>
    if @is_editing {
      <RanchEditor details={details} on.close={@is_editing = false}/>
    }
    <KeptBulls herd={herd} promises={@promises}/>
    <Sires herd={herd}/>
  } else {
    if @is_secretary {
      <p class="alert">
        <span>
          "You needn't have a ranch to "
          <a href="/disputes">"rule on disputes"</a>
          ", "
          <a href="/requests">"answer requests"</a>
          " or "
          <a href="/people">"look after the members"</a> "."
        </span>
      </p>
    }
    <RanchSetUp/>
  }
}

view KeptBulls(herd: Herd, promises: List<Promise>) {
  live due = herd.bulls.count(kept => is_due(kept, herd.this_year))

  <section>
    <header>
      <h2>"On the ranch"</h2>
      if @due > 0 {
        <span class="badge danger">"{@due.with_noun("bull is", "bulls are")} due to go"</span>
      }
    </header>
    if herd.bulls.is_empty() {
      <p class="empty">
        "Record the bulls that you have now, and you'll see when each is due to be traded."
      </p>
    }
    <div class="tiles">
      for kept in herd.bulls key kept.bull.id {
        is_promised = promises.any(it => it.bull_id == kept.bull.id)
        <BullTile kept={kept} this_year={herd.this_year} is_promised={is_promised}>
          <div class="row tile-buttons">
            <OfferButtons
              bull={kept.bull}
              standing={kept.standing}
              papers={kept.papers}
              promises={promises}
            />
          </div>
        </BullTile>
      }
    </div>
  </section>
}

view Sires(herd: Herd) {
  var is_adding = false

  <section>
    <header>
      <hgroup>
        <h2>"Your herd's sires"</h2>
        <p>"Every bull that you're offered is checked against these, so list them all."</p>
      </hgroup>
      <button on.click={@is_adding = true}>"Add a sire"</button>
    </header>
    if herd.sires.is_empty() {
      <p class="empty">"No sires are listed yet."</p>
    } else {
      <SireChart herd={herd}>
        view buttons(sire) { <YearsButton sire={sire}/> }
      </SireChart>
    }
    if @is_adding { <SireAdder on.close={@is_adding = false}/> }
  </section>
}

view YearsButton(sire: Sire) {
  var is_editing = false

  <button
    class="ghost icon"
    aria-label="Edit {sire.bull.name}'s years"
    on.click={@is_editing = true}
  >
    <Icon name={icons.pencil}/>
  </button>
  if @is_editing {
    <YearsEditor sire={sire} on.close={@is_editing = false}/>
  }
}
