// How well a bull would suit a herd, with every reason.
import ./arrivals { Arrivals }
import ./cards { BullLink, Years }
import ./kinship { Kin }
import ./state { State }

// One of the herd's sires, and what he is to the bull.
pub data Relative { kin: Kin, sire: BullLink, years: Years }

// Close kin whose tie to the herd is only a flag. One who has `stood` on the ranch has no years
// there, so he may have served, or be a calf. One who is `promised` would come by an agreed trade.
pub data NearbyRelative { kin: Kin, bull: BullLink, tie: Tie }
pub type Tie = stood | promised

pub data Fit {
  close_kin: List<Relative>,  // Any of these bars him. The rest are flags.
  nearby_kin: List<NearbyRelative>,
  distant_kin: List<Relative>,
  is_father_unknown: Bool,
  sires_of_unknown_fathers: List<BullLink>,
  disputed: List<BullLink>,  // He, or any of the herd's sires, whose pedigree is in dispute.
  has_no_sires: Bool,
}

pub type Verdict = clear | flagged | ruled_out

pub fn assess(db: State, bull_id: Str, ranch_id: Str, known: Arrivals) -> Fit {
  proved require known.are_current(db)
  claim result.explains(db, bull_id, ranch_id, known.reader_id)

  Fit {
    close_kin: close_kin(db, bull_id, ranch_id),
    nearby_kin: nearby_kin(db, bull_id, ranch_id, known),
    distant_kin: distant_kin(db, bull_id, ranch_id),
    is_father_unknown: db.bull(bull_id).father_id is none,
    sires_of_unknown_fathers: sires_of_unknown_fathers(db, bull_id, ranch_id),
    disputed: disputed(db, bull_id, ranch_id),
    has_no_sires: kinship.sires_of(db, ranch_id).is_empty(),
  }
}

pub fn is_barred(db: State, bull_id: Str, ranch_id: Str) -> Bool {
  claim result == not kinship.may_join(db, bull_id, ranch_id)

  not close_kin(db, bull_id, ranch_id).is_empty()
}

// He's barred exactly when the brief says so. Each list names all the bulls that it should and no
// others, and each relative is given the right word.
pub spec fn Fit.explains(self, db: State, bull_id: Str, ranch_id: Str, reader_id: Str) -> Bool {
  @close_kin.is_empty() == kinship.may_join(db, bull_id, ranch_id)
    and names_close_kin(@close_kin, db, bull_id, ranch_id)
    and names_nearby_kin(@nearby_kin, db, bull_id, ranch_id, reader_id)
    and names_distant_kin(@distant_kin, db, bull_id, ranch_id)
    and @is_father_unknown == kinship.has_unknown_father(db, bull_id)
    and names_unknown_fathers(@sires_of_unknown_fathers, db, bull_id, ranch_id)
    and names_disputed(@disputed, db, bull_id, ranch_id)
    and @has_no_sires == (every id: Text { not kinship.has_served(db, id, ranch_id) })
}

spec fn names_close_kin(named: [Relative], db: State, bull_id: Str, ranch_id: Str) -> Bool {
  (every it in named {
    it.is_true_of(db, bull_id, ranch_id) and kinship.are_close_kin(db, bull_id, it.sire.id)
  })
    and (every id: Text {
      if kinship.has_served(db, id, ranch_id) and kinship.are_close_kin(db, bull_id, id) {
        any it in named { it.sire.id == id }
      }
    })
}

spec fn names_nearby_kin(
  named: [NearbyRelative],
  db: State,
  bull_id: Str,
  ranch_id: Str,
  reader_id: Str,
) -> Bool {
  (every it in named { it.is_true_of(db, bull_id) })
    and (every id: Text {
      (any it in named { it.bull.id == id and it.tie is :stood })
        == (kinship.has_stood(db, id, ranch_id)
          and not kinship.has_served(db, id, ranch_id)
          and kinship.are_close_kin(db, bull_id, id))
    })
    and (every id: Text {
      (any it in named { it.bull.id == id and it.tie is :promised })
        == (kinship.knows_of_promise(db, reader_id, id, ranch_id)
          and id != bull_id
          and kinship.are_close_kin(db, bull_id, id))
    })
}

spec fn NearbyRelative.is_true_of(self, db: State, bull_id: Str) -> Bool {
  kinship.is_his(db, @kin, bull_id, @bull.id) and db.bulls.row(@bull.id)?.name == @bull.name
}

spec fn names_distant_kin(named: [Relative], db: State, bull_id: Str, ranch_id: Str) -> Bool {
  (every it in named {
    it.is_true_of(db, bull_id, ranch_id) and not kinship.are_close_kin(db, bull_id, it.sire.id)
  })
    and (every id: Text {
      if kinship.has_served(db, id, ranch_id)
          and kinship.are_kin(db, bull_id, id)
          and not kinship.are_close_kin(db, bull_id, id) {
        any it in named { it.sire.id == id }
      }
    })
}

// A bull of that name served the herd in those years, and is what the word says.
spec fn Relative.is_true_of(self, db: State, bull_id: Str, ranch_id: Str) -> Bool {
  kinship.is_his(db, @kin, bull_id, @sire.id)
    and db.bulls.row(@sire.id)?.name == @sire.name
    and db.services.row((ranch_id, @sire.id)) is some(service)
    and @years == Years { first_year: service.first, last_year: service.last }
}

spec fn names_unknown_fathers(named: [BullLink], db: State, bull_id: Str, ranch_id: Str) -> Bool {
  every id: Text {
    (any it in named { it.id == id })
      == (kinship.has_served(db, id, ranch_id)
        and id != bull_id
        and kinship.has_unknown_father(db, id))
  }
}

spec fn names_disputed(named: [BullLink], db: State, bull_id: Str, ranch_id: Str) -> Bool {
  every id: Text {
    (any it in named { it.id == id })
      == ((id == bull_id or kinship.has_served(db, id, ranch_id)) and db.has_open_dispute(id))
  }
}

fn close_kin(db: State, bull_id: Str, ranch_id: Str) -> List<Relative> {
  claim result.is_empty() == kinship.may_join(db, bull_id, ranch_id)
  claim names_close_kin(result, db, bull_id, ranch_id)

  ids = kinship.sires_of(db, ranch_id).filter(id => kinship.is_close(db, bull_id, id))
  ids.map(id => relative(db, bull_id, ranch_id, id))
}

fn nearby_kin(db: State, bull_id: Str, ranch_id: Str, known: Arrivals) -> List<NearbyRelative> {
  proved require known.are_current(db)
  claim names_nearby_kin(result, db, bull_id, ranch_id, known.reader_id)

  close_among(db, bull_id, kinship.unlisted_on(db, ranch_id), :stood)
    + close_among(db, bull_id, known.at(ranch_id).filter(id => id != bull_id), :promised)
}

fn close_among(db: State, bull_id: Str, ids: [Text], tie: Tie) -> List<NearbyRelative> {
  claim every it in result { it.tie == tie and it.is_true_of(db, bull_id) }
  claim every id: Text {
    (any it in result { it.bull.id == id })
      == (ids.has(id) and kinship.are_close_kin(db, bull_id, id))
  }

  ids.filter(id => kinship.is_close(db, bull_id, id)).map(id => NearbyRelative {
    kin: kinship.kin(db, bull_id, id) else panic("only kin are left"),
    bull: cards.bull_link(db, id),
    tie,
  })
}

fn distant_kin(db: State, bull_id: Str, ranch_id: Str) -> List<Relative> {
  claim names_distant_kin(result, db, bull_id, ranch_id)

  ids = kinship.sires_of(db, ranch_id)
    .filter(id => kinship.kin(db, bull_id, id)?.is_close() == false)
  ids.map(id => relative(db, bull_id, ranch_id, id))
}

pub fn relative(db: State, bull_id: Str, ranch_id: Str, sire_id: Str) -> Relative {
  claim result.sire.id == sire_id and result.is_true_of(db, bull_id, ranch_id)

  Relative {
    kin: kinship.kin(db, bull_id, sire_id) else panic("only kin are passed"),
    sire: cards.bull_link(db, sire_id),
    years: cards.years_of(db.services.get((ranch_id, sire_id)) else panic("only sires are passed")),
  }
}

// The bull himself is left out, since his own father has a flag of its own.
fn sires_of_unknown_fathers(db: State, bull_id: Str, ranch_id: Str) -> List<BullLink> {
  claim names_unknown_fathers(result, db, bull_id, ranch_id)

  ids = kinship.sires_of(db, ranch_id)
    .filter(id => id != bull_id and db.bulls.get(id)?.father_id is none)
  ids.map(id => cards.bull_link(db, id))
}

fn disputed(db: State, bull_id: Str, ranch_id: Str) -> List<BullLink> {
  claim names_disputed(result, db, bull_id, ranch_id)

  var ids = kinship.sires_of(db, ranch_id)
  if not ids.has(bull_id) { ids.insert(0, bull_id) }
  ids.filter(id => db.is_disputed(id)).map(id => cards.bull_link(db, id))
}

pub fn Fit.verdict(self) -> Verdict {
  claim (result is :ruled_out) == not @close_kin.is_empty()
  claim (result is :clear) == @has_no_findings()

  if not @close_kin.is_empty() { return :ruled_out }
  if @flag_count() > 0 { :flagged } else { :clear }
}

pub fn Fit.flag_count(self) -> Int {
  [@is_father_unknown, @has_no_sires].count(is_set => is_set)
    + @nearby_kin.size
    + @distant_kin.size
    + @disputed.size
    + @sires_of_unknown_fathers.size
}

pub spec fn Fit.has_no_findings(self) -> Bool {
  @close_kin.is_empty()
    and @nearby_kin.is_empty()
    and @distant_kin.is_empty()
    and not @is_father_unknown
    and @sires_of_unknown_fathers.is_empty()
    and @disputed.is_empty()
    and not @has_no_sires
}
