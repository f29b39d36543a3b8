// Says until when a bull's health papers are in order, or everything that's wrong with them.
import icons { Icon }
import locale
import ../../src/cards { BullCard }
import ../../src/papers { Fault, Papers }
import ../../src/trades { BothPapers }

// Put it under a heading that names the bull.
pub view PapersStatus(papers: Papers) {
  <div class="papers">
    match papers {
      :in_order(until) => <p>
        <Icon name={icons.file_check} class="success"/>"Papers in order until {locale.date(until)}."
      </p>
      :wanting(faults) => for i, fault in faults key i {
        <p class.danger={fault is :failed(_, _)}><Icon name={icons.file_x}/>{fault_text(fault)}</p>
      }
    }
  </div>
}

pub view SwapPapers(mine: BullCard, theirs: BullCard, papers: BothPapers) {
  <div class="directions">
    <div class="their-papers">
      <h4>"{theirs.name}'s papers"</h4>
      <PapersStatus papers={papers.theirs}/>
    </div>
    <div class="my-papers">
      <h4>"{mine.name}'s papers"</h4>
      <PapersStatus papers={papers.mine}/>
    </div>
  </div>
}

fn fault_text(fault: Fault) -> Text {
  match fault {
    :no_pass(kind) => "He has no {kind.name} pass."
    :before_move(kind) => "His {kind.name} pass was recorded before he last moved."
    :too_old(kind, date) => "His {kind.name} pass of {locale.date(date)} is too old."
    :failed(:soundness, date) =>
      "He failed a soundness test on {locale.date(date)}, and needs a later pass."
    :failed(:trich, date) => "He failed a trich test on {locale.date(date)}, and can't be offered."
  }
}
