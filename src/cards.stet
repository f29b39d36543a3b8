// How the screens name a bull or a ranch. Every member may see all of this.
import ./state { State }

pub data BullLink { key id: Text, name: Text, number: Text, born: Int }
pub data RanchLink { key id: Text, name: Text, place: Text }

pub fn bull_link(db: State, id: Str) -> BullLink {
  bull = db.bull(id)
  BullLink { id, name: bull.name, number: bull.number, born: bull.born }
}

pub fn ranch_link(db: State, id: Str) -> RanchLink {
  ranch = db.ranch(id)
  RanchLink { id, name: ranch.name, place: ranch.place }
}
