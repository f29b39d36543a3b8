import ./records { Bull, Service, Side, Trade, TradeStatus }

// Builds a herd book from each bull's name and his father's, in which `sires` have served "herd".
fn book(fathers: [(Str, Str?)], sires: [Str]) -> State {
  var db = State {}
  for i, (name, father) in fathers {
    db.bulls.insert(name, Bull {
      name,
      breed: "Angus",
      number: "{i}",
      born: 2000 + i,
      father_id: father.map(it => Text(it)),
      keeper_id: "other",
      standing: :away,
    })
  }

  for name in sires {
    db.services.insert(("herd", name), Service { first: 2020, last: 2021 })
  }

  db
}

// As that ranch sees it.
fn fit_of(db: State, bull_id: Str, ranch_id: Str) -> Fit {
  assess(db, bull_id, ranch_id, arrivals.known_to(db, ranch_id))
}

fn Fit.kin_by(self, tie: Tie) -> List<NearbyRelative> { @nearby_kin.filter(it => it.tie == tie) }

const family: [(Str, Str?)] = [
  ("great-grandfather", none),
  ("grandfather", "great-grandfather"),
  ("father", "grandfather"),
  ("uncle", "grandfather"),
  ("himself", "father"),
  ("half_brother", "father"),
  ("cousin", "uncle"),
  ("son", "himself"),
  ("nephew", "half_brother"),
  ("grandson", "son"),
  ("outsider's father", none),
  ("outsider", "outsider's father"),
  ("stray", none),
]

test "he, his father, his son and a half brother each bar him" {
  sire = each("himself", "father", "son", "half_brother")
  fit = fit_of(book(family, [sire, "outsider"]), "himself", "herd")
  expect fit.verdict() is :ruled_out
  expect fit.close_kin.map(it => "{it.kin.name}: {it.sire.name}") == ["{sire}: {sire}"]
}

test "more distant kin are flagged, and don't bar him" {
  sire = each("grandfather", "grandson", "uncle", "nephew", "cousin")
  fit = fit_of(book(family, [sire]), "himself", "herd")
  expect fit.verdict() is :flagged
  expect fit.distant_kin.map(it => "{it.kin.name}: {it.sire.name}") == ["{sire}: {sire}"]
}

test "a bull is clear only if every father is known, and the herd has listed its sires" {
  expect fit_of(book(family, ["outsider"]), "himself", "herd").verdict() is :clear
  expect fit_of(book(family, ["outsider"]), "stray", "herd").verdict() is :flagged
  expect fit_of(book(family, ["outsider", "stray"]), "himself", "herd").verdict() is :flagged
  expect fit_of(book(family, []), "himself", "herd").verdict() is :flagged
}

test "two bulls whose fathers are unknown aren't taken for brothers" {
  fit = fit_of(book(family, ["outsider's father"]), "stray", "herd")
  expect fit.close_kin.is_empty() and fit.distant_kin.is_empty()
}

test "another herd's sires make no difference, even if its id begins the same way" {
  expect fit_of(book(family, ["father"]), "himself", each("her", "herd2")).close_kin.is_empty()
}

fn stand(edit db: State, name: Str) {
  _ = db.bulls.update(name, bull => { (bull.keeper_id, bull.standing) = ("herd", :on_ranch) })
}

test "he, his father, his son and a half brother are each one flag if they've only stood there" {
  var db = book(family, ["outsider"])
  (name, place) = (each("himself", "father", "son", "half_brother"), each("here", "gone", "back"))
  if place != "gone" { stand(edit db, name) }
  if place != "here" { db.departures.insert(("herd", name), Clock.now()) }
  fit = fit_of(db, "himself", "herd")
  expect fit.verdict() is :flagged and fit.flag_count() == 1
  expect fit.kin_by(:stood).map(it => "{it.kin.name}: {it.bull.name}") == ["{name}: {name}"]
  expect fit_of(db, "himself", each("her", "herd2")).kin_by(:stood).is_empty()
}

test "distant kin and unknown fathers add no flag for a bull who has only stood there" {
  var db = book(family, ["outsider"])
  for name in ["grandfather", "uncle", "nephew", "cousin", "grandson", "stray"] {
    stand(edit db, name)
  }

  expect fit_of(db, "himself", "herd").verdict() is :clear

  // His father is one flag, though his own father is unknown.
  var other = book(family, ["himself"])
  stand(edit other, "outsider's father")
  expect fit_of(other, "outsider", "herd").flag_count() == 1
}

// Adds a trade of that bull from "other" to "herd".
fn promise(
  edit db: State,
  name: Str,
  status: TradeStatus = :agreed,
  did_herd_propose: Bool = true,
) {
  herd = Side { ranch_id: "herd", bull_id: "outsider" }
  other = Side { ranch_id: "other", bull_id: name }
  (proposer, recipient) = if did_herd_propose { (herd, other) } else { (other, herd) }
  db.trades.insert(name, Trade { proposer, recipient, proposed_at: Clock.now(), status })
}

test "a promised father, son and half brother are each one flag, for just that trade's ranches" {
  var db = book(family, ["outsider"])
  (kin, did_herd_propose) = (["father", "half_brother", "son"], each(true, false))
  for name in kin { promise(edit db, name, did_herd_propose: did_herd_propose) }
  fit = fit_of(db, "himself", "herd")
  expect fit.verdict() is :flagged and fit.flag_count() == 3
  expect fit.kin_by(:promised).map(it => "{it.kin.name}: {it.bull.name}").sorted()
    == kin.map(name => "{name}: {name}")
  expect assess(db, "himself", "herd", arrivals.known_to(db, "other")) == fit
  expect assess(db, "himself", "herd", arrivals.known_to(db, "third")).verdict() is :clear

  // They're leaving that herd, and not joining it.
  expect fit_of(db, "himself", "other").kin_by(:promised).is_empty()
}

test "his own promise, a distant relative's and an unknown father's add no flag" {
  var db = book(family, ["outsider"])
  for name in ["himself", "grandfather", "uncle", "nephew", "cousin", "grandson", "stray"] {
    promise(edit db, name)
  }

  expect fit_of(db, "himself", "herd").verdict() is :clear
  expect fit_of(db, "outsider's father", "herd").kin_by(:promised).is_empty()
}

test "a trade that's only proposed, or has ended, promises nobody" {
  var db = book(family, ["outsider"])
  status = each(TradeStatus.open, :completed, :called_off("herd", "No."), :bull_gone("father"))
  promise(edit db, "father", status: status)
  expect fit_of(db, "himself", "herd").verdict() is :clear
}

test "a promised relative who has stood or served there is flagged besides" {
  var db = book(family, ["outsider"])
  promise(edit db, "father")
  db.departures.insert(("herd", "father"), Clock.now())
  expect fit_of(db, "himself", "herd").flag_count() == 2
  db.services.insert(("herd", "father"), Service { first: 2020, last: 2021 })
  fit = fit_of(db, "himself", "herd")
  expect fit.verdict() is :ruled_out and fit.kin_by(:promised).size == 1
}
