// Explains, in sentences, why a bull does or doesn't suit a herd.
import icons { Icon }
import ../../src/cards { BullLink }
import ../../src/fit { Fit, Relative, Tie, Verdict }
import ../../src/kinship { Kin }
import ./bull_parts { years_text }

pub view VerdictBadge(verdict: Verdict) {
  match verdict {
    :clear => <span class="badge success">"No kin on record"</span>
    :flagged => <span class="badge warning">"Flagged"</span>
    :ruled_out => <span class="badge danger">"Ruled out"</span>
  }
}

// Put it under a heading that names the bull and the herd.
pub view Findings(fit: Fit) {
  <ul class="findings">
    for relative in fit.close_kin key relative.sire.id {
      <KinFinding relative={relative} is_close={true}/>
    }
    for relative in fit.nearby_kin key "{relative.tie.name} {relative.bull.id}" {
      <Flag><Subject kin={relative.kin} bull={relative.bull}/>{predicate(relative.tie)}</Flag>
    }
    if fit.close_kin.is_empty() and fit.nearby_kin.is_empty() and not fit.has_no_sires {
      <li>
        <Icon name={icons.circle_check} class="success"/>
        <span>"No close kin is on record in this herd."</span>
      </li>
    }
    for relative in fit.distant_kin key relative.sire.id {
      <KinFinding relative={relative} is_close={false}/>
    }
    if fit.is_father_unknown {
      <Flag>"His father is unknown, so a father or a half brother can't be ruled out."</Flag>
    }
    if not fit.sires_of_unknown_fathers.is_empty() {
      <UnknownFathers sires={fit.sires_of_unknown_fathers}/>
    }
    for bull in fit.disputed {
      <Flag>"The pedigree of " <a href="/bulls/{bull.id}">{bull.name}</a> " is in dispute."</Flag>
    }
    if fit.has_no_sires {
      <Flag>"This herd has listed no sires, so there's nothing to check him against."</Flag>
    }
  </ul>
}

pub view KinFinding(relative: Relative, is_close: Bool) {
  <li class.bar={is_close} class.flag={not is_close}>
    if is_close {
      <Icon name={icons.circle_x} class="danger"/>
    } else {
      <Icon name={icons.flag} class="warning"/>
    }
    <span>
      <Subject kin={relative.kin} bull={relative.sire}/>
      "served this herd ({years_text(relative.years)}). {consequence(relative.kin)}"
    </span>
  </li>
}

// The start of a sentence, such as "His father Atlas ".
view Subject(kin: Kin, bull: BullLink) {
  "{subject(kin)} "
  if kin is not :himself { <a href="/bulls/{bull.id}">{bull.name}</a> " " }
}

view UnknownFathers(sires: List<BullLink>) {
  <Flag>
    if sires.size == 1 {
      "The father of this herd's sire "
    } else {
      "The fathers of this herd's sires "
    }
    <Names bulls={sires}/>
    if sires.size == 1 { " is unknown." } else { " are unknown." }
  </Flag>
}

// Links such as "Atlas, Boone and Cash".
view Names(bulls: List<BullLink>) {
  for i, bull in bulls key bull.id {
    if i == bulls.size - 1 and i > 0 { " and " } else if i > 0 { ", " }
    <a href="/bulls/{bull.id}">{bull.name}</a>
  }
}

view Flag(children: view()) {
  <li class="flag"><Icon name={icons.flag} class="warning"/><span>children()</span></li>
}

table subject(kin: Kin) -> Str {
  :himself      => "He himself"
  :father       => "His father"
  :son          => "His son"
  :half_brother => "His half brother"
  :grandfather  => "His grandfather"
  :grandson     => "His grandson"
  :uncle        => "His uncle"
  :nephew       => "His nephew"
  :cousin       => "His cousin"
}

table predicate(tie: Tie) -> Str {
  :stood    => "has stood on this ranch, with no years among its sires, and may have served there."
  :promised => "is promised to this herd."
}

// What that sire's daughters are to the bull.
table consequence(kin: Kin) -> Str {
  :himself          => "He could meet his own daughters."
  :father           => "He could meet his half sisters."
  :son              => "He could meet his granddaughters."
  :half_brother     => "He could meet his nieces."
  :grandfather      => "He could meet his aunts."
  :grandson         => "He could meet his great-granddaughters."
  :nephew           => "He could meet his great-nieces."
  :uncle or :cousin => "He could meet his cousins."
}
