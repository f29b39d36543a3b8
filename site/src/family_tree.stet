// Four generations on the father's side, from a bull's grandfather down to his sons.
import ../../src/bull_page { Family }
import ../../src/cards { BullCard, BullLink }

pub view FamilyTree(bull: BullCard, family: Family) {
  <dl class="card family">
    if bull.father is not none {
      <div><dt>"Grandfather"</dt><dd><Ancestor bull={family.grandfather}/></dd></div>
    }
    <div><dt>"Father"</dt><dd><Ancestor bull={bull.father}/></dd></div>
    <div>
      <dt>
        if family.half_brothers.is_empty() { "Himself" } else { "He and his half brothers" }
      </dt>
      <dd>
        <span class="node himself">{bull.name} <small>"{bull.born}"</small></span>
        if not family.half_brothers.is_empty() {
          <div class="brothers">
            for brother in family.half_brothers { <Node bull={brother}/> }
          </div>
        }
      </dd>
    </div>
    if not family.sons.is_empty() {
      <div>
        <dt>"Sons"</dt>
        <dd>
          for son in family.sons { <Node bull={son}/> }
        </dd>
      </div>
    }
  </dl>
}

view Ancestor(bull: BullLink?) {
  if bull is some(known) {
    <Node bull={known}/>
  } else {
    <span class="node unknown">"Unknown"</span>
  }
}

view Node(bull: BullLink) {
  <a class="node" href="/bulls/{bull.id}">{bull.name} <small>"{bull.born}"</small></a>
}
