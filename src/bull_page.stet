// All that the herd book says about one bull.
import time
import server/backend { Now, User }
import ./access
import ./access { BullAction, Member }
import ./account
import ./arrivals { Arrivals }
import ./cards { BullCard, BullLink, RanchLink, Years }
import ./fit { Fit, Verdict }
import ./kinship
import ./papers { Papers }
import ./records { Outcome, Standing, TestKind }
import ./state { State }
import ./keeping { Description }

pub data BullPage {
  bull: BullCard,
  description: Description,
  standing: Standing,
  ranch: RanchLink?,  // It's none if he's away.
  family: Family,
  herds: List<HerdServed>,
  prospect: Prospect?,         // It's none if he's on the reader's ranch, or they have none.
  history: List<HistoryLine>,  // The newest comes first.
  tests: List<ShownTest>,      // The latest date comes first.
  papers: Papers,
  actions: List<BullAction>,
  may_correct: Bool,
  is_keeper: Bool,
  is_asking: Bool,  // Whether the reader has a request waiting for him.
}

pub data HistoryLine { key id: Text, at: Moment, author: Text, summary: Text }

pub data ShownTest {
  key id: Text,
  kind: TestKind,
  date: time.Date,
  outcome: Outcome,
  vet: Text,
  author: Text,
  strike: ShownStrike?,
  may_strike: Bool,
}

pub data ShownStrike { secretary: Text, reason: Text }

// Each list is in order of birth.
pub data Family { grandfather: BullLink?, half_brothers: List<BullLink>, sons: List<BullLink> }
pub data HerdServed { ranch: RanchLink, years: Years }

// How he would suit the reader's own herd.
pub data Prospect { verdict: Verdict, fit: Fit }

export query show(user: User, db: State, now: Now, id: Text) -> BullPage {
  claim if succeeds and result.prospect is some(it) {
    it.fit.explains(db, id, user.id, user.id) and it.verdict == it.fit.verdict()
  }

  // He isn't clear if close kin are on their way to the reader's herd.
  claim if succeeds and result.prospect?.verdict == :clear {
    kinship.has_no_kin_coming(db, id, user.id)
  }

  bull = access.bull(db, id)
  BullPage {
    bull: cards.bull_card(db, id),
    description: keeping.description_of(bull),
    standing: bull.standing,
    ranch: if bull.standing is :away { none } else { cards.ranch_link(db, bull.keeper_id) },
    family: family(db, id),
    herds: herds_served(db, id),
    prospect: prospect(db, id, user.id, arrivals.known_to(db, user.id)),
    history: history(db, id),
    tests: tests(db, id, access.reader(user)),
    papers: papers.assess(db, id, now),
    actions: access.bull_actions(db, access.reader(user), id),
    may_correct: access.reader(user).is_secretary,
    is_keeper: bull.keeper_id == user.id,
    is_asking: db.is_asking_for(user.id, id),
  }
}

fn history(db: State, id: Str) -> List<HistoryLine> {
  db.history.all().under(id).reversed().map(row => HistoryLine {
    id: row.key().1,
    at: row.value().at,
    author: account.name_of(db, row.value().author_id),
    summary: row.value().summary,
  })
}

fn tests(db: State, bull_id: Str, reader: Member) -> List<ShownTest> {
  bull = db.bull(bull_id)
  shown = db.tests.all().under(bull_id).to_list().map(((key, test)) => ShownTest {
    id: key.1,
    kind: test.kind,
    date: test.date,
    outcome: test.outcome,
    vet: test.vet,
    author: account.name_of(db, test.author_id),
    strike: test.strike.map(it => ShownStrike {
      secretary: account.name_of(db, it.secretary_id),
      reason: it.reason,
    }),
    may_strike: access.may_strike(reader, bull, test),
  })

  shown.sorted_by(test => test.date).reversed()
}

fn family(db: State, id: Str) -> Family {
  father_id = db.bull(id).father_id
    else return Family { grandfather: none, half_brothers: [], sons: sons(db, id) }
  Family {
    grandfather: db.bull(father_id).father_id.map(it => cards.bull_link(db, it)),
    half_brothers: sons(db, father_id).filter(son => son.id != id),
    sons: sons(db, id),
  }
}

fn sons(db: State, id: Str) -> List<BullLink> {
  db.sons_of(id).map(((son_id, _)) => cards.bull_link(db, son_id)).sorted_by(son => son.born)
}

fn herds_served(db: State, id: Str) -> List<HerdServed> {
  herds = db.services.all_with_key(it => it.bull, id).map(row => HerdServed {
    ranch: cards.ranch_link(db, row.key().0),
    years: cards.years_of(row.value()),
  })

  herds.sorted_by(herd => herd.years.first_year)
}

fn prospect(db: State, id: Str, user_id: Str, known: Arrivals) -> Prospect? {
  proved require known.reader_id == user_id and known.are_current(db)

  if access.own_ranch(db, user_id) is none or db.bull(id).is_on(user_id) { return none }
  found = fit.assess(db, id, user_id, known)
  Prospect { verdict: found.verdict(), fit: found }
}
