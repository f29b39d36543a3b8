// What a rancher writes in the herd book.
import calls
import server/backend { Tx }
import ./access
import ./pedigrees
import ./records { Breed, Bull, BullName, BullNumber, Notes, Year }
import ./state { State }
import ./cards { Years }
import ./sires

// A father who isn't in the herd book yet is recorded along with his son.
pub type Father = unknown | listed(Text) | unlisted(UnlistedFather)
pub data UnlistedFather { name: BullName, number: BullNumber, breed: Breed, born: Year }

pub data NewBull {
  name: BullName,
  number: BullNumber,
  breed: Breed,
  born: Year,
  father: Father,
  is_on_ranch: Bool = false,
  // These are none if he hasn't served the rancher's herd.
  first_year: Year? = none,
  last_year: Year? = none,
  notes: Notes = "",
}

// Returns his id.
export mutation record(edit db: State, edit tx: Tx, new: NewBull) -> Text {
  if new.is_on_ranch { _ = access.required_ranch(db, tx.user_id) }
  pedigrees.check_not_future(new.born, tx.now, "born")
  father_id = find_or_record(edit db, edit tx, new.father, new.born)

  id = tx.new_id()
  pedigrees.check_number(db, id, new.number, "number")
  db.bulls.insert(id, Bull {
    name: new.name,
    breed: new.breed,
    notes: new.notes,
    number: new.number,
    born: new.born,
    father_id,
    keeper_id: tx.user_id,
    standing: if new.is_on_ranch { :on_ranch } else { :away },
  })

  if new.first_year is some(first_year) {
    sires.start_record(edit db, tx, id, Years { first_year, last_year: new.last_year })
  } else if new.last_year is not none {
    fail calls.invalid("Enter the first year that he served, too.", field: "first_year")
  }

  id
}

// Returns the father's id, or none if he's unknown.
pub fn find_or_record(edit db: State, edit tx: Tx, father: Father, son_born: Year) -> Text? {
  match father {
    :unknown => none
    :listed(id) => {
      pedigrees.check_father(db, id, son_born, "father.listed")
      id
    }
    :unlisted(UnlistedFather { name, number, breed, born }) => {
      id = tx.new_id()
      pedigrees.check_number(db, id, number, "father.unlisted.number")
      db.bulls.insert(id, Bull {
        name,
        breed,
        number,
        born,
        father_id: none,
        keeper_id: tx.user_id,
        standing: :away,
      })

      pedigrees.check_father(db, id, son_born, "father.unlisted.born")
      pedigrees.check_not_future(born, tx.now, "father.unlisted.born")
      id
    }
  }
}
