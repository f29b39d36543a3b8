// A ranch's herd as the screens show it: the bulls that it has now, and all its sires.
import server/backend { Now, User }
import ./access
import ./account
import ./cards { BullCard, RanchLink, Years }
import ./kinship
import ./papers { Papers }
import ./records { HeiferAge, Service, Standing }
import ./state { State }
import ./fit { Relative }

pub data Herd {
  ranch: RanchLink,
  rancher: Text,
  this_year: Int,
  bulls: List<KeptBull>,  // Those who are due to go soonest come first.
  sires: List<Sire>,      // These are in the order that they began to serve.
}

// `daughters_join` is none if he hasn't served this herd. `close_kin` are those among its other
// sires, as when he was bought privately, or his pedigree has been corrected since he came.
pub data KeptBull {
  bull: BullCard,
  standing: Standing,
  papers: Papers,
  daughters_join: Int?,
  close_kin: List<Relative>,
  more_close_kin: Int,  // How many that list leaves out.
}

// Otherwise a herd of half brothers would name every one of them under every other.
const most_kin_named = 5

pub data Sire { bull: BullCard, years: Years, daughters_join: Int }

// It's none until they've set up their ranch.
export query mine(user: User, db: State, now: Now) -> Herd? {
  if access.own_ranch(db, user.id) is none { none } else { herd(db, user.id, now) }
}

export query show(_: User, db: State, now: Now, ranch_id: Text) -> Herd { herd(db, ranch_id, now) }

fn herd(db: State, ranch_id: Str, now: Moment) -> Herd {
  heifer_age = access.ranch(db, ranch_id).heifer_age
  sire_ids = kinship.sires_of(db, ranch_id)
  bulls = db.bulls.all_with_key(it => it.ranch, ranch_id).to_list().map(((id, bull)) => {
    kin_ids = sire_ids.filter(sire_id => sire_id != id and kinship.is_close(db, id, sire_id))
    named = min(kin_ids.size, most_kin_named)
    KeptBull {
      bull: cards.bull_card(db, id),
      standing: bull.standing,
      papers: papers.assess(db, id, now),
      daughters_join: db.services.get((ranch_id, id)).map(it => daughters_join(it, heifer_age)),
      close_kin: kin_ids[..named].map(sire_id => fit.relative(db, id, ranch_id, sire_id)),
      more_close_kin: kin_ids.size - named,
    }
  })

  sires = db.services.all().under(ranch_id).map(row => Sire {
    bull: cards.bull_card(db, row.key().1),
    years: cards.years_of(row.value()),
    daughters_join: daughters_join(row.value(), heifer_age),
  })

  Herd {
    ranch: cards.ranch_link(db, ranch_id),
    rancher: account.name_of(db, ranch_id),
    this_year: records.year_of(now),
    bulls: bulls.sorted_by(it => it.daughters_join else Int.max_value()),
    sires: sires.sorted_by(it => it.years.first_year),
  }
}

// A bull's first calves are born the year after his first season.
fn daughters_join(service: Service, heifer_age: HeiferAge) -> Int {
  calves_born = service.first + 1
  match heifer_age {
    :yearling => calves_born + 1
    :two_year_old => calves_born + 2
  }
}
