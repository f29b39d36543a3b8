// Looking bulls up in the herd book.
import fields
import text_search
import extra/data_table { Query, ServerPage }
import server/backend { User }
import ../share/breeds
import ./access
import ./cards { BullLink }
import ./records { Bull, Standing }
import ./state { State }

// `father` is none if he's unknown, and `ranch` is none if the bull is away.
pub data Entry {
  id: Text,
  name: Text,
  number: Text,
  breed: Text,
  born: Int,
  father: Text?,
  ranch: Text?,
  standing: Standing,
}

pub Entry is fields.Fields

const most_suggestions = 20

// What's typed is compared with every bull, so only its start is read. This has room for the
// longest name and number, in any script.
fn cut_short(typed: Str) -> Text { typed.first_bytes(400) }

export query list(_: User, db: State, query: Query) -> ServerPage<Entry> {
  asked = Query {
    search: cut_short(query.search),
    filter: cut_short(query.filter),
    sort: cut_short(query.sort),
  }

  (words, standings) = (asked.search_words(), asked.filter_values("standing"))
  var entries = access.all_bulls(db).map(((id, bull)) => entry(db, id, bull))
  entries.retain(it => standings.is_empty() or standings.has(it.standing.name))
  entries.retain(it => words.all(word => it.mentions(word)))

  order = asked.order("name")
  match order.field {
    "born" => entries.sort_by(it => it.born)
    "standing" => entries.sort_by(it => Int(it.standing))
    else => entries.sort_by(it => text_search.fold(it.text_in(order.field)))
  }

  if order.is_descending { entries.reverse() }
  query.page_of(entries)
}

// The bulls to offer in a picker. Those whose name or number is just what was typed come first.
export query suggest(_: User, db: State, typed: Text) -> List<BullLink> {
  asked = cut_short(typed)
  words = text_search.fold(asked).words().list().map(word => Text(word))
  var found = access.all_bulls(db)
  found.retain(((_, bull)) => words.all(word => is_called(bull.name, bull.number, word)))
  found.sort_by(((_, bull)) => (not is_just(bull, asked), text_search.fold(bull.name)))
  found.truncate(most_suggestions)
  found.map(((id, _)) => cards.bull_link(db, id))
}

fn is_just(bull: Bull, typed: Str) -> Bool {
  text_search.equals_no_case(bull.name, typed.trim())
    or records.number_key(bull.number) == records.number_key(typed)
}

fn is_called(name: Str, number: Str, word: Str) -> Bool {
  key = records.number_key(word)
  text_search.contains("{name} · {number}", word)
    or (not key.is_empty() and records.number_key(number).contains(key))
}

fn entry(db: State, id: Str, bull: Bull) -> Entry {
  Entry {
    id,
    name: bull.name,
    number: bull.number,
    breed: bull.breed,
    born: bull.born,
    father: bull.father_id.map(father_id => Text(db.bull(father_id).name)),
    ranch: if bull.standing is :away { none } else { Text(db.ranch(bull.keeper_id).name) },
    standing: bull.standing,
  }
}

fn Entry.mentions(self, word: Str) -> Bool {
  is_called(@name, @number, word)
    or breeds.mentions(@breed, word)
    or text_search.contains("{@father else ""} {@ranch else ""}", word)
}

fn Entry.text_in(self, field: Str) -> Text {
  match field {
    "number" => @number
    "breed" => breeds.key(@breed)
    "father" => @father else ""
    "ranch" => @ranch else ""
    else => @name
  }
}
