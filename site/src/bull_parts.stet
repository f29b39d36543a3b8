// The small pieces that show a bull, on any screen.
import icons { Icon }
import ../../src/cards { BullCard, Years }

pub fn years_text(years: Years) -> Text {
  last = years.last_year else return "since {years.first_year}"
  if last == years.first_year { "{last}" } else { "{years.first_year}–{last}" }
}

// A bull's name, and a few words on what he is.
pub view BullHeading(bull: BullCard) {
  <div class="bull-heading">
    <h3>{bull.name}</h3>
    <p class="muted">"{bull.breed} · born {bull.born} · {bull.number}"</p>
    <FatherLine bull={bull}/>
  </div>
}

pub view FatherLine(bull: BullCard) {
  if bull.father is some(father) {
    <p class="muted father-line">"Son of {father.name}"</p>
  } else {
    <p class="warning father-line"><Icon name={icons.flag}/>"Father unknown"</p>
  }
}
