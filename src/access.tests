import calls { Edit, Seen }
import json
import server/access_test { Customer }
import server/scenarios { TestClient, anonymous }
import server/two_worlds
import ./account { joined, signed_in }
import ./association { ThreeRanches, three_ranches }
import ./helpers {
  acceptance_by, ask_for, confirmation_by, dispute, new_bull, outside_bull, page_of, pass_both,
  rancher, record_test, served, working_bull,
}
import ./main { play }
import ./messages
import ./offered_bulls { OfferedBull, offered_bull }
import ./people { invitation_code, invited }
import ./bulls { NewBull, UnlistedFather }
import ./cards { Years }
import ./requests
import ./reset
import ./rulings { Pedigree }
import ./sires
import ./disputes
import ./health
import ./bull_page { BullPage }
import ./keeping { Description }
import ./offers
import ./swaps { Swap }
import ./trading
import ./handover

// This fails if a user can see or change what's another's, or use what's only for staff. It finds
// each export by itself. What the app is meant to share is listed here.
test "each route keeps users apart" with scenarios {
  set_time_limit(20m)
  access_test.run(play, set_up_users, [
    :shared("/_calls/account/join"),
    :shared("/_calls/reset/*"),
    :shared("/_calls/herd_book/*"),
    :shared("/_calls/herds/show"),
    :shared("/_calls/bull_page/show"),
    :shared_reply("/_calls/matches/find"),
    :shared("/_calls/disputes/* except /_calls/disputes/withdraw"),
    :shared("/_calls/keeping/take_in"),  // Any rancher may ask for a bull who is away.
    :shared_input("/_calls/keeping/name_father", "listed"),
    :shared_reply("/_calls/keeping/name_father"),   // It names the bull who has a number already.
    :shared("/_calls/bulls/record"),                // Any bull in the herd book can be the father,
    :shared_input("/_calls/sires/add", "bull_id"),  // and any can have served a herd.
  ])
}

// The test above lets a `:shared` route send anything. This one plays a scene twice, changing only
// a secret, and fails if any route then sends an outsider something different.
test "only staff can tell what a member's email address is" with scenarios {
  set_time_limit(20m)
  two_worlds.run(play, worlds => {
    ThreeRanches { bo, cy, cash, .. } = three_ranches()
    (admin, drifter) = (signed_in("admin"), offered_bull(cy, "Drifter"))
    _ = worlds.secretly_either(
      owner: admin,
      outsiders: [bo, anonymous()],
      () => admin.post_call(Server.people.invite("Di", "di@example.com", :rancher)),
      () => admin.post_call(Server.people.invite("Di", "do@example.com", :rancher)),
    )

    try_hard_writes([bo, anonymous()], cash, drifter)
  })
}

test "only a trade's two ranches can tell what's said about it" with scenarios {
  set_time_limit(20m)
  two_worlds.run(play, worlds => {
    ThreeRanches { ann, cy, boone, cash, .. } = three_ranches()
    drifter = offered_bull(cy, "Drifter")
    (id, admin) = (boone.propose_for(cash), signed_in("admin"))
    _ = worlds.secretly_either(
      owner: ann,
      outsiders: [cy, admin],
      () => ann.post_call(Server.messages.send(id, "The gate code is 1111")),
      () => ann.post_call(Server.messages.send(id, "The gate code is 2222")),
    )

    try_hard_writes([admin, cy], drifter, boone, id)
  })
}

test "only its two ranches can tell that a trade has been proposed" with scenarios {
  set_time_limit(20m)
  two_worlds.run(play, worlds => {
    ThreeRanches { ann, cy, boone, cash, .. } = three_ranches()
    drifter = offered_bull(cy, "Drifter")
    (proposal, admin) = (Server.trading.propose(Seen.of(boone.swap_with(cash))), signed_in("admin"))
    reply = worlds.secretly(owner: ann, outsiders: [cy, admin], () => ann.post_call(proposal))
    try_hard_writes([admin, cy], drifter, boone, json.decode<Text>(reply.body))
  })
}

test "others can't tell an agreed trade from two offers that have ended" with scenarios {
  set_time_limit(20m)
  two_worlds.run(play, worlds => {
    ThreeRanches { ann, bo, cy, boone, cash, .. } = three_ranches()
    drifter = offered_bull(cy, "Drifter")
    (id, admin, old_screen) =
      (boone.propose_for(cash), signed_in("admin"), drifter.swap_with(boone))
    acceptance = acceptance_by(bo, id)
    _ = worlds.secretly_either(
      owner: bo,
      outsiders: [cy, admin],
      () => bo.post_call(acceptance),
      () => {
        ann.send(Server.offers.set_offered(boone.id, false))
        bo.post_call(Server.offers.set_offered(cash.id, false))
      },
    )

    for outsider in [admin, cy] {
      _ = outsider.post_call(Server.trading.decline(id))
      _ = outsider.post_call(Server.messages.send(id, "Hello"))
    }

    try_hard_writes([admin, cy], drifter, boone, id, old_screen)
  })
}

test "whoever raises a dispute can't tell that it has canceled a confirmation" with scenarios {
  set_time_limit(20m)
  two_worlds.run(play, worlds => {
    ThreeRanches { ann, cy, boone, cash, .. } = three_ranches()
    drifter = offered_bull(cy, "Drifter")
    old_screen = drifter.swap_with(cash)
    id = boone.agree_for(cash)
    for bull in [boone, cash] { pass_both(bull.rancher, bull.id) }
    confirmation = confirmation_by(ann, id)
    _ = worlds.secretly(owner: ann, outsiders: [cy], () => ann.post_call(confirmation))

    _ = cy.post_call(Server.disputes.raise(boone.id, "He's by Zeus."))
    _ = cy.post_call(Server.trading.decline(id))
    _ = cy.post_call(Server.trading.withdraw(id))
    try_hard_writes([cy], drifter, cash, id, old_screen)
  })
}

// Clay is Cash's half brother, and Cy could swap him for Ann's other bull.
test "a flag for promised kin doesn't give an agreed trade away to a third ranch" with scenarios {
  set_time_limit(20m)
  two_worlds.run(play, worlds => {
    ThreeRanches { ann, bo, cy, boone, cash, atlas, zeus } = three_ranches()
    clay = offered_bull(cy, "Clay", zeus)
    dan = offered_bull(ann, "Dan", atlas)
    (id, old_screen) = (boone.propose_for(cash), clay.swap_with(dan))
    acceptance = acceptance_by(bo, id)
    _ = worlds.secretly_either(
      owner: bo,
      outsiders: [cy],
      () => bo.post_call(acceptance),
      () => {
        ann.send(Server.offers.set_offered(boone.id, false))
        bo.post_call(Server.offers.set_offered(cash.id, false))
      },
    )

    _ = cy.post_call(Server.trading.decline(id))
    try_hard_writes([cy], clay, dan, id, old_screen)
  })
}

// two_worlds can't make up these writes, whose arguments have to agree with one another. So each
// outsider sends them here, aimed at `target`, and at the trade that has the secret.
// `own` is an outsider's bull, who can be proposed for `target`. If `target` isn't on
// offer, that takes an old screen.
fn try_hard_writes(
  outsiders: [TestClient],
  own: OfferedBull,
  target: OfferedBull,
  trade_id: Str = "none",
  old_screen: Swap? = none,
) {
  id = target.id
  BullPage { bull: card, description, .. } = page_of(own.rancher, id)
  (years, longer) =
    (Years { first_year: 2025, last_year: 2025 }, Years { first_year: 2025, last_year: 2026 })
  pedigree = Pedigree {
    number: card.number,
    born: card.born,
    father_id: card.father.map(it => it.id),
  }

  (admin, dispute_id) = (signed_in("admin"), dispute(own.rancher, id))
  test_id = record_test(target.rancher, id, :soundness, :failed)
  for i, outsider in outsiders {
    _ = outsider.post_call(Server.bulls.record(NewBull {
      ..new_bull("Calf{i}", 2026, id),
      is_on_ranch: false,
    }))

    _ = outsider.post_call(Server.sires.add(id, years))
    _ = outsider.post_call(Server.sires.change_years(id, Edit.of(years, longer)))
    _ = outsider.post_call(Server.sires.remove(id, Seen.of(longer)))

    stray = outside_bull(own.rancher, "Stray{i}", 2026)
    _ = outsider.post_call(Server.keeping.name_father(stray, :listed(id)))
    _ = outsider.post_call(Server.keeping.delete(Seen.of(card)))
    _ = outsider.post_call(Server.keeping.describe(id, Edit.of(description, Description {
      ..description,
      notes: "Calm",
    })))

    _ = outsider.post_call(
      Server.reset.set_password(invitation_code(admin, "guest{i}"), "a-password")
    )

    seen = Seen.of(old_screen else own.swap_with(target))
    _ = outsider.post_call(Server.trading.accept(trade_id, seen))
    _ = outsider.post_call(Server.handover.confirm(trade_id, seen))
    _ = outsider.post_call(Server.trading.propose(seen))

    _ = outsider.post_call(Server.health.strike_out(id, test_id, "It was another bull's."))
    _ = outsider.post_call(Server.rulings.uphold(dispute_id, Seen.of(card), "It stands."))
    _ = outsider.post_call(
      Server.rulings.correct(
        id,
        none,
        Edit.of(pedigree, Pedigree { ..pedigree, number: "New-{i}" }),
        "DNA.",
      )
    )
  }
}

// List what a lower role may use after `except`, so that a route that's added later is refused too.
const only_for_admins = """
  /_calls/people/* except /_calls/people/list /_calls/people/invite /_calls/people/withdraw
  /_calls/people/set_disabled
  """

// This is called for each of two users, on one server. If the test can't make an export work, it
// prints a line to add here, and a release waits for that.
fn set_up_users(name: Str) -> Customer {
  (user, signed_out, admin) = (rancher(name), joined("old-{name}"), signed_in("admin"))
  expect signed_out.post("/_calls/sign_out", "").status() == 204
  ((clerk, _), (leaver, leaver_id)) =
    (invited("clerk-{name}", :secretary), invited("left-{name}", :secretary))
  keep_records(user, name)
  partner = rancher("partner-{name}")
  make_trades(user, partner, name)
  make_requests(user, partner, name)
  Customer {
    people: [user, partner],
    staff: [copy admin, copy clerk],  // They may see every user's data.
    staff_only: ["/_calls/people/*", "/_calls/rulings/*", "/_calls/health/strike_out"],
    refused: [(signed_out, "/_calls/account/my_name"), (clerk, only_for_admins)],
    leavers: [(leaver, admin.new_call(Server.people.set_disabled(leaver_id, true)))],
  }
}

fn keep_records(user: TestClient, name: Str) {
  (bull, old_bull) =
    (working_bull(user, "{name}'s bull", 2023), outside_bull(user, "{name}'s old bull", 2015))
  served(user, old_bull, 2018)
  user.send(Server.keeping.name_father(bull, :listed(old_bull)))
  father = UnlistedFather {
    name: "{name}'s oldest bull",
    number: "{name}-0",
    breed: "Angus",
    born: 2010,
  }

  user.send(Server.keeping.name_father(old_bull, :unlisted(father)))
  user.send(Server.disputes.withdraw(dispute(user, bull)))
  _ = dispute(user, bull)
  _ = record_test(user, bull, :soundness, :failed)
  mistake = outside_bull(user, "{name}'s mistake", 2015)
  user.send(Server.keeping.delete(Seen.of(page_of(user, mistake).bull)))
}

// Takes proposals to each of their endings, and leaves one agreed and one open.
fn make_trades(user: TestClient, partner: TestClient, name: Str) {
  first = offered_bull(user, "{name}'s first")
  second = offered_bull(partner, "{name}'s second")
  user.send(Server.trading.withdraw(first.propose_for(second)))
  user.send(Server.trading.decline(second.propose_for(first)))
  _ = second.trade_for(first)

  fifth = offered_bull(user, "{name}'s fifth")
  sixth = offered_bull(partner, "{name}'s sixth")
  user.send(Server.handover.call_off(sixth.agree_for(fifth), "{name}'s trailer broke."))
  for bull in [fifth, sixth] { bull.offer_again() }
  _ = sixth.agree_for(fifth)

  third = offered_bull(user, "{name}'s third")
  fourth = offered_bull(partner, "{name}'s fourth")
  user.send(Server.messages.send(fourth.propose_for(third), "Call {name} after dark."))
}

// Takes requests to each of their answers, and leaves one waiting each way.
fn make_requests(user: TestClient, partner: TestClient, name: Str) {
  (users, partners) =
    (outside_bull(user, "{name}'s stray", 2015), outside_bull(partner, "{name}'s loan", 2015))
  user.send(Server.requests.withdraw(ask_for(user, partners)))
  user.send(Server.requests.refuse(ask_for(partner, users)))
  user.send(Server.requests.approve(ask_for(partner, outside_bull(user, "{name}'s sale", 2015))))
  _ = (ask_for(user, partners), ask_for(partner, users))
}
