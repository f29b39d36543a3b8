// Keeping a bull's record up to date. access.stet says who may do each of these.
import calls { Edit, Seen }
import server/backend { Tx }
import ../share/breeds
import ./access
import ./bulls { Father }
import ./cards { BullCard }
import ./moves
import ./records { Breed, Bull, BullName, Notes, Request }
import ./setbacks
import ./state { State }

pub data Description { name: BullName, breed: Breed, notes: Notes }

export mutation describe(
  edit db: State,
  edit tx: Tx,
  id: Text,
  change: Edit<Description>,
) -> Description {
  bull = access.bull_to_change(db, access.writer(tx), id, :describe)
  new = change.over(description_of(bull))
  db.bulls.put(id, Bull { ..bull, name: new.name, breed: new.breed, notes: new.notes })
  if not breeds.are_same(new.breed, bull.breed) {
    setbacks.end_trades(edit db.trades, tx.now, id, :record_changed(id))
  }

  // People pick a father by his name, so a new one mustn't pass unseen.
  if new.name != bull.name {
    db.add_event(edit tx, id, "Renamed from {bull.name} to {new.name}.")
  }

  new
}

pub fn description_of(bull: Bull) -> Description {
  Description { name: bull.name, breed: bull.breed, notes: bull.notes }
}

export mutation name_father(edit db: State, edit tx: Tx, id: Text, father: Father) {
  bull = access.bull_to_change(db, access.writer(tx), id, :name_father)
  father_id = bulls.find_or_record(edit db, edit tx, father, bull.born) else return
  db.bulls.put(id, Bull { ..bull, father_id })
  setbacks.end_trades(edit db.trades, tx.now, id, :record_changed(id))

  // older_data.stet looks for these first words in older lines. Read it before rewording this.
  db.add_event(edit tx, id, "His father was named as {db.bull(father_id).name}.")
}

// He was sold outside the exchange, or has died. `ranch_id` is where he was seen to be, so that a
// secretary's old screen can't take him off a ranch that he has been traded to since.
export mutation mark_gone(edit db: State, edit tx: Tx, id: Text, ranch_id: Seen<Text>) {
  bull = access.bull_to_change(db, access.writer(tx), id, :mark_gone)
  ranch_id.check_unchanged(bull.keeper_id)
  moves.leave(edit db, tx, id)
  db.add_event(edit tx, id, "Left {db.ranch(bull.keeper_id).name}.")
}

// He's in the herd book already, and has come to this rancher from outside the exchange. Unless
// they're his keeper, this only asks for him, and requests.stet has the answers.
export mutation take_in(edit db: State, edit tx: Tx, id: Text) {
  // A request changes nothing else.
  claim if (old db).bulls.row(id)?.keeper_id != (old tx).user_id {
    identical(db, State { ..old db, requests: db.requests })
  }

  bull = access.bull_to_change(db, access.writer(tx), id, :take_in)
  if bull.keeper_id != tx.user_id {
    request = Request { bull_id: id, bull_name: bull.name, ranch_id: tx.user_id, at: tx.now }
    db.requests.insert(tx.new_id(), request)
    return
  }

  moves.take_in(edit db, tx, id, tx.user_id)
  db.add_event(edit tx, id, "Came to {db.ranch(tx.user_id).name}.")
}

// For a bull who was recorded by mistake.
export mutation delete(edit db: State, edit tx: Tx, seen: Seen<BullCard>) {
  id = seen.value.id
  _ = access.bull_to_change(db, access.writer(tx), id, :delete)
  cards.check_unchanged(db, seen)
  moves.end_requests(edit db.requests, id, :bull_deleted)
  db.services.remove((tx.user_id, id))
  db.bulls.remove(id)

  // So no pedigree is left without its father.
  prove every son_id: Text { db.bulls.row(son_id)?.father_id != id }
}
