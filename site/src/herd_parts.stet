// What a rancher's own herd and a neighbor's have in common.
import icons { Icon }
import ../../src/herds { Herd, KeptBull, Sire }
import ./bull_parts { BullHeading, FatherLine, years_text }
import ./fit_view { KinFinding }
import ./papers_view { PapersStatus }

pub fn is_due(kept: KeptBull, this_year: Int) -> Bool {
  kept.daughters_join is some(year) and year <= this_year
}

// The children are the tile's buttons.
pub view BullTile(kept: KeptBull, this_year: Int, is_promised: Bool = false, children: view()) {
  <article class="card tile" class.due={is_due(kept, this_year)}>
    <div class="tile-top">
      <BullHeading bull={kept.bull}/>
      if kept.standing is :offered { <span class="badge success">"Offered"</span> }
      if is_promised { <span class="badge primary">"Promised"</span> }
    </div>
    <p class="timing">
      <Icon name={if is_due(kept, this_year) { icons.alarm_clock } else { icons.calendar }}/>
      {timing_text(kept.daughters_join, this_year)}
    </p>
    if not kept.close_kin.is_empty() {
      <ul class="findings">
        for relative in kept.close_kin key relative.sire.id {
          <KinFinding relative={relative} is_close={true}/>
        }
        if kept.more_close_kin > 0 {
          <li class="bar">"And {kept.more_close_kin} more of his close kin."</li>
        }
      </ul>
    }
    <PapersStatus papers={kept.papers}/>
    children()
  </article>
}

fn timing_text(daughters_join: Int?, this_year: Int) -> Text {
  year = daughters_join else return "He hasn't served this herd."
  if year < this_year {
    "Time to trade. His daughters joined the breeding herd in {year}."
  } else if year == this_year {
    "Time to trade. His daughters join the breeding herd this year."
  } else if year == this_year + 1 {
    "This is his last season. His daughters join the herd in {year}."
  } else {
    "He can serve through {year - 1}. His daughters join the herd in {year}."
  }
}

// The chart looks a few years ahead, to when the newest sire's daughters will be bred.
const years_ahead = 3
const most_year_labels = 8

// A row for each sire, with a bar for his years, and a line for those that his daughters breed in.
pub view SireChart(herd: Herd, buttons: view(Sire)) {
  live start = herd.sires.first()?.years.first_year else herd.this_year
  live end = herd.this_year + years_ahead
  live count = @end - @start + 1
  live step = @count.ceil_div(most_year_labels)

  <div class="card chart" style.--years={@count} style.--now={herd.this_year - @start}>
    <div class="chart-row" aria-hidden="true">
      <div class="track axis">
        for year in @start..=@end if (year - herd.this_year) % @step == 0 {
          <span class.now={year == herd.this_year} style.grid-column={year - @start + 1}>
            "{year}"
          </span>
        }
      </div>
    </div>
    <ul>
      for sire in herd.sires key sire.bull.id {
        last = sire.years.last_year else herd.this_year
        <li class="chart-row">
          <div class="sire">
            <p>
              <a href="/bulls/{sire.bull.id}">{sire.bull.name}</a>" "
              <span class="muted">{years_text(sire.years)}</span>
            </p>
            <FatherLine bull={sire.bull}/>
          </div>
          <div class="track" role="img" aria-label="Daughters breed from {sire.daughters_join}">
            <Span kind="daughters" from={sire.daughters_join - @start} to={@end - @start}/>
            <Span kind="served" from={sire.years.first_year - @start} to={last - @start}/>
            <Span kind="overlap" from={sire.daughters_join - @start} to={last - @start}/>
          </div>
          <div>buttons(sire)</div>
        </li>
      }
    </ul>
    <p class="row legend">
      <span><i class="served"></i>"Served"</span>
      <span><i class="daughters"></i>"His daughters breed"</span>
      <span><i class="overlap"></i>"Both at once"</span>
    </p>
  </div>
}

// Covers the columns `from` through `to`, which count from 0.
view Span(kind: Literal, from: Int, to: Int) {
  if from <= to {
    <i class={kind} style.grid-column="{from + 1} / {to + 2}"></i>
  }
}
