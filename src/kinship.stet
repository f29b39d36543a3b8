// How two bulls are related. Only fathers are recorded, so this is all on the father's side.
import ./records { Trade }
import ./state { State }

pub type Kin =
  | himself
  | father
  | son
  | half_brother
  | grandfather
  | grandson
  | uncle
  | nephew
  | cousin

// Close kin in a herd's history bar a bull from it. The others are only flagged.
pub fn Kin.is_close(self) -> Bool { self is :himself | :father | :son | :half_brother }

// An ancestor is none if he's unknown.
data Line { id: Text, father_id: Text?, grandfather_id: Text? }

fn line_of(db: State, id: Str) -> Line {
  father_id = db.bulls.get(id)?.father_id
  grandfather_id = if father_id is some(father) { db.bulls.get(father)?.father_id } else { none }
  Line { id, father_id, grandfather_id }
}

// Returns what the other is to the bull, or none if the records don't connect them.
pub fn kin(db: State, bull_id: Str, other_id: Str) -> Kin? {
  claim (result is some(found) and found.is_close()) == are_close_kin(db, bull_id, other_id)
  claim if result is some(word) { is_his(db, word, bull_id, other_id) }
  claim (result is not none) == are_kin(db, bull_id, other_id)

  (bull, other) = (line_of(db, bull_id), line_of(db, other_id))
  if other.id == bull.id { return :himself }
  if bull.father_id == other.id { return :father }
  if other.father_id == bull.id { return :son }
  if are_one_bull(bull.father_id, other.father_id) { return :half_brother }
  if bull.grandfather_id == other.id { return :grandfather }
  if other.grandfather_id == bull.id { return :grandson }
  if are_one_bull(bull.grandfather_id, other.father_id) { return :uncle }
  if are_one_bull(bull.father_id, other.grandfather_id) { return :nephew }
  if are_one_bull(bull.grandfather_id, other.grandfather_id) { return :cousin }
  none
}

// Two unknown ancestors aren't taken for the same one.
fn are_one_bull(first: Text?, second: Text?) -> Bool { first is not none and first == second }

pub fn is_close(db: State, bull_id: Str, other_id: Str) -> Bool {
  claim result == are_close_kin(db, bull_id, other_id)

  kin(db, bull_id, other_id) is some(found) and found.is_close()
}

// The id of every bull who has ever served the ranch's herd.
pub fn sires_of(db: State, ranch_id: Str) -> List<Text> {
  claim every id: Text { result.has(id) == has_served(db, id, ranch_id) }

  db.services.all().under(ranch_id).keys().map(key => copy key.1)
}

// The id of every bull who stands on the ranch, or ever has, and isn't among its sires.
pub fn unlisted_on(db: State, ranch_id: Str) -> List<Text> {
  claim every id: Text {
    result.has(id) == (has_stood(db, id, ranch_id) and not has_served(db, id, ranch_id))
  }

  // One who has left and come back is in both lists.
  never_left = db.bulls_on(ranch_id).filter(id => not db.departures.has((ranch_id, id)))
  (db.bulls_who_left(ranch_id) + never_left).filter(id => not db.services.has((ranch_id, id)))
}

// ## The brief's rule
// The claims elsewhere are stated in these terms. They read the saved rows, and share nothing with
// the code above, so that one slip can't change both.

pub spec fn has_served(db: State, bull_id: Str, ranch_id: Str) -> Bool {
  db.services.row((ranch_id, bull_id)) is not none
}

// He's on that ranch, or has left it.
pub spec fn has_stood(db: State, bull_id: Str, ranch_id: Str) -> Bool {
  db.departures.row((ranch_id, bull_id)) is not none
    or (db.bulls.row(bull_id) is some(bull)
      and bull.keeper_id == ranch_id
      and bull.standing is :on_ranch | :offered)
}

pub spec fn has_unknown_father(db: State, bull_id: Str) -> Bool {
  db.bulls.row(bull_id)?.father_id is none
}

spec fn is_father_of(db: State, father_id: Str, son_id: Str) -> Bool {
  db.bulls.row(son_id) is some(son) and son.father_id is some(id) and id == father_id
}

pub spec fn are_close_kin(db: State, first: Str, second: Str) -> Bool {
  first == second
    or is_father_of(db, first, second)
    or is_father_of(db, second, first)
    or (db.bulls.row(first)?.father_id is some(father) and is_father_of(db, father, second))
}

// Neither he, his father, his son nor a half brother has served the herd.
pub spec fn may_join(db: State, bull_id: Str, ranch_id: Str) -> Bool {
  every sire_id: Text {
    if has_served(db, sire_id, ranch_id) { not are_close_kin(db, bull_id, sire_id) }
  }
}

// Neither he, his father, his son nor a half brother is known to have stood on the ranch.
pub spec fn is_stranger_to(db: State, bull_id: Str, ranch_id: Str) -> Bool {
  every id: Text {
    if has_stood(db, id, ranch_id) { not are_close_kin(db, bull_id, id) }
  }
}

// No agreed trade, between any two ranches, would bring his father, his son or a half brother to
// the herd.
pub spec fn has_no_kin_coming(db: State, bull_id: Str, ranch_id: Str) -> Bool {
  every id: Text {
    every other_id: Text {
      if db.trades.row(id) is some(trade) and promises(trade, other_id, ranch_id) {
        other_id == bull_id or not are_close_kin(db, bull_id, other_id)
      }
    }
  }
}

// An agreed trade would bring him to that herd, and the reader's ranch is one of its two.
pub spec fn knows_of_promise(db: State, reader_id: Str, bull_id: Str, ranch_id: Str) -> Bool {
  any id: Text {
    db.trades.row(id) is some(trade)
      and promises(trade, bull_id, ranch_id)
      and (trade.proposer.ranch_id == reader_id or trade.recipient.ranch_id == reader_id)
  }
}

pub spec fn promises(trade: Trade, bull_id: Str, ranch_id: Str) -> Bool {
  trade.status is :agreed
    and ((trade.proposer.bull_id == bull_id and trade.recipient.ranch_id == ranch_id)
      or (trade.recipient.bull_id == bull_id and trade.proposer.ranch_id == ranch_id))
}

// ## What each word means

// Whether the other is the bull's father, his uncle, or whatever the word is.
pub spec fn is_his(db: State, word: Kin, bull_id: Str, other_id: Str) -> Bool {
  match word {
    :himself => other_id == bull_id
    :father => is_father_of(db, other_id, bull_id)
    :son => is_father_of(db, bull_id, other_id)
    :half_brother => are_half_brothers(db, bull_id, other_id)
    :grandfather => is_grandfather_of(db, other_id, bull_id)
    :grandson => is_grandfather_of(db, bull_id, other_id)
    :uncle => is_uncle_of(db, other_id, bull_id)
    :nephew => is_uncle_of(db, bull_id, other_id)
    :cousin =>
      db.bulls.row(bull_id)?.father_id is some(father) and is_uncle_of(db, father, other_id)
  }
}

pub spec fn are_kin(db: State, bull_id: Str, other_id: Str) -> Bool {
  any word: Kin { is_his(db, word, bull_id, other_id) }
}

spec fn are_half_brothers(db: State, first: Str, second: Str) -> Bool {
  first != second
    and db.bulls.row(first)?.father_id is some(father)
    and is_father_of(db, father, second)
}

spec fn is_grandfather_of(db: State, elder_id: Str, younger_id: Str) -> Bool {
  db.bulls.row(younger_id)?.father_id is some(father) and is_father_of(db, elder_id, father)
}

spec fn is_uncle_of(db: State, elder_id: Str, younger_id: Str) -> Bool {
  db.bulls.row(younger_id)?.father_id is some(father) and are_half_brothers(db, father, elder_id)
}
