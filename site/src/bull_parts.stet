// The small pieces that show a bull, on any screen.
import icons { Icon }
import ../../src/cards { BullCard, RanchLink, Years }
import ../../src/records { Standing }

pub fn years_text(years: Years) -> Text {
  last = years.last_year else return "since {years.first_year}"
  if last == years.first_year { "{last}" } else { "{years.first_year}–{last}" }
}

// A bull's name, and a few words on what he is.
pub view BullHeading(bull: BullCard) {
  <div class="bull-heading">
    <h3><a href="/bulls/{bull.id}">{bull.name}</a></h3>
    <p class="muted">"{bull.breed} · born {bull.born} · {bull.number}"</p>
    <FatherLine bull={bull}/>
  </div>
}

pub view FatherLine(bull: BullCard) {
  if bull.father is some(father) {
    <p class="muted father-line">
      <span>"Son of " <a href="/bulls/{father.id}">{father.name}</a></span>
    </p>
  } else {
    <p class="warning father-line"><Icon name={icons.flag}/>"Father unknown"</p>
  }
}

pub table standing_label(standing: Standing) -> Str {
  :away     => "On no member's ranch"
  :on_ranch => "On the ranch"
  :offered  => "Offered for trade"
}

pub view StandingBadge(standing: Standing) {
  <span class="badge" class.success={standing is :offered}>{standing_label(standing)}</span>
}

pub view RanchName(ranch: RanchLink) { <a href="/ranches/{ranch.id}">{ranch.name}</a> }
