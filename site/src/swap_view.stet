// How each bull in a swap would suit the other's herd.
import icons { Icon }
import ../../src/swaps { Swap }
import ./fit_view { Findings }

pub view SwapFindings(swap: Swap) {
  <div class="directions">
    <div class="incoming">
      <h4>
        {swap.theirs.name} <Icon name={icons.arrow_right}/> <span class="sr-only">" to "</span>
        "your herd"
      </h4>
      <Findings fit={swap.incoming}/>
    </div>
    <div class="outgoing">
      <h4>
        {swap.mine.name} <Icon name={icons.arrow_right}/> <span class="sr-only">" to "</span> {
          swap.their_ranch.name
        }
      </h4>
      <Findings fit={swap.outgoing}/>
    </div>
  </div>
}

pub view KinshipCaveat() {
  <p class="muted caveat">
    "These checks go by what members have recorded, and only by fathers. They can't see two bulls out of the same cow."
  </p>
}

// The start of a dialog's text, before a rancher commits to a swap.
pub fn flag_warning(swap: Swap) -> Text {
  if swap.verdict is :flagged {
    "This match is flagged, so the bulls may be related to the herds. "
  } else {
    ""
  }
}
