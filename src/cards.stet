// How the screens name a bull or a ranch. Every member may see all of this.
import calls { Seen }
import ../share/breeds
import ./records { BullNumber, Service, Year }
import ./state { State }

pub data BullLink { key id: Text, name: Text, number: Text, born: Int }
pub data RanchLink { key id: Text, name: Text, place: Text }

// `father` is none if he's unknown.
pub data BullCard {
  key id: Text,
  name: Text,
  number: BullNumber,
  breed: Text,
  born: Year,
  father: BullLink?,
}

// The years that a bull served in a herd. `last_year` is none while he's still in use.
pub data Years { first_year: Year, last_year: Year? }

pub fn bull_link(db: State, id: Str) -> BullLink {
  bull = db.bull(id)
  BullLink { id, name: bull.name, number: bull.number, born: bull.born }
}

pub fn ranch_link(db: State, id: Str) -> RanchLink {
  ranch = db.ranch(id)
  RanchLink { id, name: ranch.name, place: ranch.place }
}

pub fn bull_card(db: State, id: Str) -> BullCard {
  bull = db.bull(id)
  BullCard {
    id,
    name: bull.name,
    number: bull.number,
    breed: bull.breed,
    born: bull.born,
    father: bull.father_id.map(father_id => bull_link(db, father_id)),
  }
}

// Refuses a decision about a bull who has changed since he was seen.
pub fn check_unchanged(db: State, seen: Seen<BullCard>) {
  Seen.of(seen.value.with_breed_key())
    .check_unchanged(bull_card(db, seen.value.id).with_breed_key())
}

pub fn BullCard.with_breed_key(self) -> BullCard { BullCard { ..self, breed: breeds.key(@breed) } }

pub fn years_of(service: Service) -> Years {
  Years { first_year: service.first, last_year: service.last }
}
