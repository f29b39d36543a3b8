// One bull's page in the herd book.
import widgets/relative_time { RelativeTime }
import ../../src/bull_page { HerdServed, HistoryLine, Prospect }
import ../../src/disputes
import ../../src/trades
import ./bull_buttons { BullButtons }
import ./bull_parts { RanchName, StandingBadge, years_text }
import ./dispute_card { DisputeCard }
import ./family_tree { FamilyTree }
import ./fit_view { Findings, VerdictBadge }
import ./health_view { HealthPapers }
import ./layout { Shell }

view BullScreen(id: Text) at "/bulls/{id}" in Shell {
  live page = await Server.bull_page.show(id)
  live its_disputes = await Server.disputes.about(id)
  live promises = await Server.trades.promises()
  live bull = @page.bull

  <title>{@bull.name}</title>
  <header>
    <hgroup>
      <h1>{@bull.name}</h1>
      <p>"{@bull.breed} · born {@bull.born} · {@bull.number}"</p>
    </hgroup>
    <BullButtons page={@page} promises={@promises}/>
  </header>
  <p class="row whereabouts">
    <StandingBadge standing={@page.standing}/>
    if @its_disputes.any(it => it.ruling is none) {
      <span class="badge warning">"Pedigree in dispute"</span>
    }
    if @page.is_asking { <a href="/requests">"You've asked to take him in."</a> }
    if @page.ranch is some(ranch) { <span><RanchName ranch={ranch}/> " · {ranch.place}"</span> }
  </p>
  if not @page.description.notes.is_blank() { <p class="notes">{@page.description.notes}</p> }
  <div class="two-columns bull-columns">
    <div class="stack">
      <h2>"His family"</h2>
      <FamilyTree bull={@bull} family={@page.family}/>
      if not @its_disputes.is_empty() { <h2>"Disputes"</h2> }
      for dispute in @its_disputes { <DisputeCard dispute={dispute}/> }
    </div>
    <div class="stack">
      if @page.prospect is some(prospect) { <ProspectCard prospect={prospect}/> }
      <HealthPapers page={@page}/>
      <HerdsServed herds={@page.herds}/>
      if not @page.history.is_empty() { <History lines={@page.history}/> }
    </div>
  </div>
}

view ProspectCard(prospect: Prospect) {
  <h2>"Would he suit your herd?"</h2>
  <div class="card stack prospect">
    <p><VerdictBadge verdict={prospect.verdict}/></p>
    <Findings fit={prospect.fit}/>
  </div>
}

view HerdsServed(herds: List<HerdServed>) {
  <h2>"Herds he has served"</h2>
  if herds.is_empty() { <p class="muted">"None are on record."</p> }
  <ul class="list herds-served">
    for herd in herds key herd.ranch.id {
      <li><div><RanchName ranch={herd.ranch}/></div>{years_text(herd.years)}</li>
    }
  </ul>
}

view History(lines: List<HistoryLine>) {
  <h2>"History"</h2>
  <ul class="list history">
    for line in lines {
      <li>
        <div>
          <p>{line.summary}</p>
          <small>"{line.author}, " <RelativeTime at={line.at} is_past={true}/></small>
        </div>
      </li>
    }
  </ul>
}
