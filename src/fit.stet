// How well a bull would suit a herd, with every reason.
import ./cards { BullLink, Years }
import ./kinship { Kin }
import ./state { State }

// One of the herd's sires, and what he is to the bull.
pub data Relative { kin: Kin, sire: BullLink, years: Years }

pub data Fit {
  close_kin: List<Relative>,  // Any of these bars him. The rest are flags.
  distant_kin: List<Relative>,
  is_father_unknown: Bool,
  sires_of_unknown_fathers: List<BullLink>,
  disputed: List<BullLink>,  // He, or any of the herd's sires, whose pedigree is in dispute.
  has_no_sires: Bool,
}

pub type Verdict = clear | flagged | ruled_out

pub fn assess(db: State, bull_id: Str, ranch_id: Str) -> Fit {
  claim result.explains(db, bull_id, ranch_id)

  Fit {
    close_kin: close_kin(db, bull_id, ranch_id),
    distant_kin: distant_kin(db, bull_id, ranch_id),
    is_father_unknown: db.bull(bull_id).father_id is none,
    sires_of_unknown_fathers: sires_of_unknown_fathers(db, bull_id, ranch_id),
    disputed: disputed(db, bull_id, ranch_id),
    has_no_sires: kinship.sires_of(db, ranch_id).is_empty(),
  }
}

// He's barred exactly when the brief says so, each sire who bars him is named, and each unknown
// father is flagged.
pub spec fn Fit.explains(self, db: State, bull_id: Str, ranch_id: Str) -> Bool {
  @close_kin.is_empty() == kinship.may_join(db, bull_id, ranch_id)
    and @is_father_unknown == kinship.has_unknown_father(db, bull_id)
    and (every id: Text {
      if kinship.has_served(db, id, ranch_id) and kinship.are_close_kin(db, bull_id, id) {
        any it in @close_kin { it.sire.id == id }
      }
    })
    and (every id: Text {
      if kinship.has_served(db, id, ranch_id)
          and id != bull_id
          and kinship.has_unknown_father(db, id) {
        any it in @sires_of_unknown_fathers { it.id == id }
      }
    })
}

fn close_kin(db: State, bull_id: Str, ranch_id: Str) -> List<Relative> {
  claim result.is_empty() == kinship.may_join(db, bull_id, ranch_id)
  claim every id: Text {
    if kinship.has_served(db, id, ranch_id) and kinship.are_close_kin(db, bull_id, id) {
      any it in result { it.sire.id == id }
    }
  }

  ids = kinship.sires_of(db, ranch_id).filter(id => kinship.is_close(db, bull_id, id))
  ids.map(id => relative(db, bull_id, ranch_id, id))
}

fn distant_kin(db: State, bull_id: Str, ranch_id: Str) -> List<Relative> {
  ids = kinship.sires_of(db, ranch_id)
    .filter(id => kinship.kin(db, bull_id, id)?.is_close() == false)
  ids.map(id => relative(db, bull_id, ranch_id, id))
}

fn relative(db: State, bull_id: Str, ranch_id: Str, sire_id: Str) -> Relative {
  claim result.sire.id == sire_id

  Relative {
    kin: kinship.kin(db, bull_id, sire_id) else panic("only kin are passed"),
    sire: cards.bull_link(db, sire_id),
    years: cards.years_of(db.services.get((ranch_id, sire_id)) else panic("only sires are passed")),
  }
}

// The bull himself is left out, since his own father has a flag of its own.
fn sires_of_unknown_fathers(db: State, bull_id: Str, ranch_id: Str) -> List<BullLink> {
  claim every id: Text {
    if kinship.has_served(db, id, ranch_id)
        and id != bull_id
        and kinship.has_unknown_father(db, id) {
      any it in result { it.id == id }
    }
  }

  ids = kinship.sires_of(db, ranch_id)
    .filter(id => id != bull_id and db.bulls.get(id)?.father_id is none)
  ids.map(id => cards.bull_link(db, id))
}

fn disputed(db: State, bull_id: Str, ranch_id: Str) -> List<BullLink> {
  var ids = kinship.sires_of(db, ranch_id)
  if not ids.has(bull_id) { ids.insert(0, bull_id) }
  ids.filter(id => db.is_disputed(id)).map(id => cards.bull_link(db, id))
}

pub fn Fit.verdict(self) -> Verdict {
  claim (result is :ruled_out) == not @close_kin.is_empty()
  claim if result is :clear { not @has_unknowns() }

  if not @close_kin.is_empty() { return :ruled_out }
  if @flag_count() > 0 { :flagged } else { :clear }
}

pub fn Fit.flag_count(self) -> Int {
  [@is_father_unknown, @has_no_sires].count(is_set => is_set)
    + @distant_kin.size
    + @disputed.size
    + @sires_of_unknown_fathers.size
}

pub spec fn Fit.has_unknowns(self) -> Bool {
  @is_father_unknown or not @sires_of_unknown_fathers.is_empty()
}
