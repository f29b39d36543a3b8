import ./records { Bull, Service }

// Builds a herd book from each bull's name and his father's, in which `sires` have served "herd".
fn book(fathers: [(Str, Str?)], sires: [Str]) -> State {
  var db = State {}
  for i, (name, father) in fathers {
    db.bulls.insert(name, Bull {
      name,
      breed: "Angus",
      number: "{i}",
      born: 2000 + i,
      father_id: father.map(it => Text(it)),
      keeper_id: "other",
      standing: :away,
    })
  }

  for name in sires {
    db.services.insert(("herd", name), Service { first: 2020, last: 2021 })
  }

  db
}

const family: [(Str, Str?)] = [
  ("great-grandfather", none),
  ("grandfather", "great-grandfather"),
  ("father", "grandfather"),
  ("uncle", "grandfather"),
  ("himself", "father"),
  ("half_brother", "father"),
  ("cousin", "uncle"),
  ("son", "himself"),
  ("nephew", "half_brother"),
  ("grandson", "son"),
  ("outsider's father", none),
  ("outsider", "outsider's father"),
  ("stray", none),
]

test "he, his father, his son and a half brother each bar him" {
  sire = each("himself", "father", "son", "half_brother")
  fit = assess(book(family, [sire, "outsider"]), "himself", "herd")
  expect fit.verdict() is :ruled_out
  expect fit.close_kin.map(it => "{it.kin.name}: {it.sire.name}") == ["{sire}: {sire}"]
}

test "more distant kin are flagged, and don't bar him" {
  sire = each("grandfather", "grandson", "uncle", "nephew", "cousin")
  fit = assess(book(family, [sire]), "himself", "herd")
  expect fit.verdict() is :flagged
  expect fit.distant_kin.map(it => "{it.kin.name}: {it.sire.name}") == ["{sire}: {sire}"]
}

test "a bull is clear only if every father is known, and the herd has listed its sires" {
  expect assess(book(family, ["outsider"]), "himself", "herd").verdict() is :clear
  expect assess(book(family, ["outsider"]), "stray", "herd").verdict() is :flagged
  expect assess(book(family, ["outsider", "stray"]), "himself", "herd").verdict() is :flagged
  expect assess(book(family, []), "himself", "herd").verdict() is :flagged
}

test "two bulls whose fathers are unknown aren't taken for brothers" {
  fit = assess(book(family, ["outsider's father"]), "stray", "herd")
  expect fit.close_kin.is_empty() and fit.distant_kin.is_empty()
}

test "another herd's sires make no difference, even if its id begins the same way" {
  expect assess(book(family, ["father"]), "himself", each("her", "herd2")).close_kin.is_empty()
}

fn stand(edit db: State, name: Str) {
  _ = db.bulls.update(name, bull => { (bull.keeper_id, bull.standing) = ("herd", :on_ranch) })
}

test "he, his father, his son and a half brother are each one flag if they've only stood there" {
  var db = book(family, ["outsider"])
  (name, place) = (each("himself", "father", "son", "half_brother"), each("here", "gone", "back"))
  if place != "gone" { stand(edit db, name) }
  if place != "here" { db.departures.insert(("herd", name), Clock.now()) }
  fit = assess(db, "himself", "herd")
  expect fit.verdict() is :flagged and fit.flag_count() == 1
  expect fit.unlisted_kin.map(it => "{it.kin.name}: {it.bull.name}") == ["{name}: {name}"]
  expect assess(db, "himself", each("her", "herd2")).unlisted_kin.is_empty()
}

test "distant kin and unknown fathers add no flag for a bull who has only stood there" {
  var db = book(family, ["outsider"])
  for name in ["grandfather", "uncle", "nephew", "cousin", "grandson", "stray"] {
    stand(edit db, name)
  }

  expect assess(db, "himself", "herd").verdict() is :clear

  // His father is one flag, though his own father is unknown.
  var other = book(family, ["himself"])
  stand(edit other, "outsider's father")
  expect assess(other, "outsider", "herd").flag_count() == 1
}
