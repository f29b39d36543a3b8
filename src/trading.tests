import calls { Edit }
import tasks
import server/scenarios { TestClient, kill, move_clock, start, wait }
import ./account { signed_in }
import ./association { Association, ThreeRanches, association, three_ranches }
import ./bulls
import ./helpers {
  accept_trade, acceptance_by, amend, bulls_of, confirm_trade, confirmation_by, dispute, ending_of,
  herd_of, new_bull, outside_bull, page_of, phase_of, rancher, redescribe, sell, served,
  suggested_to,
}
import ./keeping { Description }
import ./main { play }
import ./offered_bulls { OfferedBull, offer, offered_bull }
import ./races { each_gap, each_order, race }
import ./trades { Phase }

with scenarios

test "a trade moves both bulls, and each old herd remembers its sire" {
  play(() => {
    Association { ann, bo, boone, cash, .. } = association()
    id = boone.propose_for(cash)
    expect bulls_of(ann) == ["Boone"]
      and phase_of(ann, id) is :their_turn
      and phase_of(bo, id) is :your_turn
    accept_trade(bo, id)
    boone.confirm_first(cash, id)
    confirm_trade(bo, id)
    expect bulls_of(ann) == ["Cash"] and bulls_of(bo) == ["Boone"]
    expect herd_of(ann).sires.map(it => (it.bull.name, it.years.first_year, it.years.last_year))
      == [("Boone", 2024, some(2027)), ("Cash", 2027, none)]

    // Neither can ever be traded back.
    _ = (offer(ann, cash.id), offer(bo, boone.id))
    expect suggested_to(ann).is_empty()
  })
}

test "a trade fails, and moves nothing, if either bull has been traded elsewhere" {
  play(() => {
    Association { ann, bo, cy, boone, cash, .. } = association()
    drifter = offered_bull(cy, "Drifter")
    id = boone.propose_for(cash)
    too_late = acceptance_by(bo, id)
    (faster, gone, left_waiting, kept) =
      each((boone, "Boone", bo, "Cash"), (cash, "Cash", ann, "Boone"))
    _ = faster.trade_for(drifter)

    expect bo.send(too_late) fails e
      and e.message == "This trade fell through, because {gone} was taken off the exchange."
    expect bulls_of(faster.rancher) == ["Drifter"]
      and bulls_of(left_waiting) == [kept]
      and bulls_of(cy) == [gone]
  })
}

test "a proposal doesn't revive when a bull who was sold or withdrawn is offered again" {
  play(() => {
    Association { ann, bo, boone, cash, .. } = association()
    id = boone.propose_for(cash)
    too_late = acceptance_by(bo, id)
    if each(true, false) {
      sell(ann, boone.id)
      ann.send(Server.keeping.take_in(boone.id))
    } else {
      boone.stop_offering()
    }

    boone.offer_again()
    expect bo.send(too_late) fails e and e.message.contains("fell through, because Boone")
  })
}

test "a proposal falls through when a bull's record changes, even if it's changed back" {
  is_correction = each(false, true)
  play(() => {
    Association { ann, bo, sue, boone, cash, .. } = association()
    id = boone.propose_for(cash)
    too_late = acceptance_by(bo, id)
    ending = "This trade fell through, because Cash's record has changed."
    for is_back in [false, true] {
      if is_correction {
        amend(sue, cash.id, it => {
          it.born = if is_back { 2022 } else { 2018 }
        })
      } else {
        redescribe(bo, cash.id, it => {
          it.breed = if is_back { "Angus" } else { "Hereford" }
        })
      }

      for party in [ann, bo] {
        shown = party.send(Server.trades.show(id))
        expect shown.phase is :fell_through and shown.ending == ending
      }
    }

    expect bo.send(too_late) fails e and e.message == ending
    _ = boone.trade_for(cash)
    expect bulls_of(ann) == ["Cash"] and bulls_of(bo) == ["Boone"]
  })
}

test "a new number, a new father, or naming one who was unknown ends a proposal for either bull" {
  (change, is_proposers) = (each("number", "father", "named"), each(false, true))
  play(() => {
    Association { ann, cy, sue, boone, zeus, .. } = association()
    stray = offer(cy, cy.send(Server.bulls.record(new_bull("Stray", 2022))))
    id = if is_proposers { stray.propose_for(boone) } else { boone.propose_for(stray) }
    match change {
      "number" => amend(sue, stray.id, it => { it.number = "Stray-2" })
      "father" => amend(sue, stray.id, it => { it.father_id = zeus })
      else => cy.send(Server.keeping.name_father(stray.id, :listed(zeus)))
    }

    expect ending_of(ann, id) == "This trade fell through, because Stray's record has changed."
    expect suggested_to(ann).sorted() == ["Cash", "Stray"]
  })
}

test "a clock that's set back doesn't revive an expired proposal for a bull who has changed" {
  play(() => {
    Association { bo, boone, cash, .. } = association()
    id = boone.propose_for(cash)
    acceptance = acceptance_by(bo, id)
    wait(720h)
    bo_again = signed_in("bo")
    redescribe(bo_again, cash.id, it => { it.breed = "Hereford" })
    redescribe(bo_again, cash.id, it => { it.breed = "Angus" })
    expect phase_of(bo_again, id) is :expired
    move_clock(-48h)
    expect bo_again.send(acceptance) fails e and e.message.contains("expired")
    expect phase_of(bo_again, id) is :expired
  })
}

test "a new name, new notes, a dispute and another bull's correction end no proposal" {
  play(() => {
    Association { ann, bo, cy, sue, boone, cash, zeus, .. } = association()
    id = boone.propose_for(cash)
    redescribe(bo, cash.id, it => { (it.name, it.notes) = ("Big Cash", "Calm") })
    _ = dispute(cy, cash.id)
    amend(sue, zeus, it => { it.number = "Zeus-2" })
    expect phase_of(ann, id) is :their_turn
    accept_trade(bo, id)
    boone.confirm_first(cash, id)
    confirm_trade(bo, id)
    expect bulls_of(ann) == ["Big Cash"] and bulls_of(bo) == ["Boone"]
  })
}

test "a bull who has gone can't be proposed from an old screen" {
  play(() => {
    Association { ann, bo, boone, cash, .. } = association()
    swap = boone.swap_with(cash)
    sell(bo, cash.id)
    expect ann.send(Server.trading.propose(Seen.of(swap))) fails e
      and e.message == "Cash has already gone elsewhere."
  })
}

test "three ranches accept one bull at once, and exactly one is promised him" {
  play(() => {
    Association { ann, cy, boone, cash, .. } = association()
    rivals = [cash, offered_bull(cy, "Drifter"), offered_bull(rancher("di"), "Ember")]
    acceptances =
      rivals.map(it => it.rancher.new_call(acceptance_by(it.rancher, boone.propose_for(it))))
    simulate(only: [], () => {
      statuses = race(acceptances)
      expect statuses.count(it => it == 200) == 1
      for i, name in ["Cash", "Drifter", "Ember"] {
        has_won = statuses[i] == 200
        expect rivals[i].rancher.send(Server.trades.list()).map(it => it.phase)
          == [if has_won { :agreed } else { :fell_through }]
        expect bulls_of(rivals[i].rancher) == [name] and bulls_of(ann) == ["Boone"]
      }
    })
  })
}

test "in whatever order four calls for one bull arrive, he's promised once at most" {
  set_time_limit(2m)
  (order, gap) = (each_order(4), each_gap())
  play(() => {
    Association { ann, bo, cy, boone, cash, .. } = association()
    drifter = offered_bull(cy, "Drifter")
    di = rancher("di")
    ember = offered_bull(di, "Ember")
    sale = Server.keeping.mark_gone(boone.id, Seen.of(Text(herd_of(ann).ranch.id)))
    racing = [
      bo.new_call(acceptance_by(bo, boone.propose_for(cash))),
      cy.new_call(acceptance_by(cy, boone.propose_for(drifter))),
      ann.new_call(acceptance_by(ann, ember.propose_for(boone))),
      ann.new_call(sale),
    ]

    statuses = race(racing, order.map(place => gap * place))

    // An acceptance leaves him on Ann's ranch, so she can still sell him after it.
    expect statuses[3] == 200 and statuses.all(it => it is 200 | 400)
    accepted = statuses[..3].count(it => it == 200)
    expect accepted <= 1
    if gap == 50ms {
      expect statuses[..3].map(it => it == 200) == order[..3].map(it => it == 0)
    }

    herds = [ann, bo, cy, di].map(it => "[{bulls_of(it).join(" ")}]").join(" ")
    expect herds == "[] [Cash] [Drifter] [Ember]"
    for i, rival in [bo, cy, di] {
      id = rival.send(Server.trades.list())[0].id
      cause = if accepted == 1 and statuses[i] == 400 {
        "was taken off the exchange"
      } else {
        "has gone elsewhere"
      }

      expect ending_of(rival, id) == "This trade fell through, because Boone {cause}."
    }
  })
}

test "a proposer who changes their bull's breed as the other confirms trades no changed bull" {
  (change_delay, gap) = (each(0, 2), each_gap())
  play(() => {
    Association { ann, bo, boone, cash, .. } = association()
    id = boone.ready_for(cash)
    confirmation = confirmation_by(bo, id)
    was = page_of(ann, boone.id).description
    change = Server.keeping.describe(boone.id, Edit.of(was, Description { ..was, breed: "Jersey" }))
    statuses = race([bo.new_call(confirmation), ann.new_call(change)], [gap, gap * change_delay])

    (breed, bos_bulls) = (page_of(bo, boone.id).bull.breed, bulls_of(bo))
    if statuses[0] == 200 {
      expect statuses[1] == 403 and breed == "Angus" and bos_bulls == ["Boone"]
    } else {
      expect statuses == [400, 200] and breed == "Jersey" and bos_bulls == ["Cash"]
    }
  })
}

test "a crash or a failing disk never moves just one bull, and a retry trades them once" {
  play(() => {
    ThreeRanches { ann, bo, boone, cash, .. } = three_ranches()
    id = boone.ready_for(cash)  // Its mail has gone, so every fault is aimed at the last step.
    confirmation = confirmation_by(bo, id)
    same_call = bo.with_header("idempotency-key", "handshake")
    _ = simulate(() => same_call.post_call(confirmation))
    expect (bulls_of(ann) + bulls_of(bo)).sorted() == ["Boone", "Cash"] and bulls_of(ann).size == 1

    same_call.send(confirmation)
    kill()
    start([])
    expect bulls_of(ann) == ["Cash"] and bulls_of(bo) == ["Boone"]
    expect page_of(ann, boone.id).history.map(it => it.summary)
      == ["Traded from ann's ranch to bo's ranch."]
  })
}

test "close kin stop a proposal, and an acceptance if they come to light after it" {
  play(() => {
    Association { ann, bo, boone, cash, zeus, .. } = association()
    id = boone.propose_for(cash)
    acceptance = acceptance_by(bo, id)
    served(ann, outside_bull(ann, "Rex", 2018, zeus), 2020)

    expect bo.send(acceptance) fails e
      and e.message
        == "Cash can't join the herd at ann's ranch, because his half brother Rex has served it."
    ann.send(Server.trading.withdraw(id))
    forged = Swap { ..boone.swap_with(cash), verdict: :clear }
    expect ann.send(Server.trading.propose(Seen.of(forged))) fails e
      and e.message == "Cash can't join your herd, because his half brother Rex has served it."
  })
}

test "a flag that appears after the rancher looked makes them look again" {
  play(() => {
    Association { ann, bo, boone, cash, .. } = association()
    id = boone.propose_for(cash)
    acceptance = acceptance_by(bo, id)
    served(ann, outside_bull(ann, "Stray", 2018), 2020)
    expect bo.send(acceptance) fails e and e.message.contains("Look again")
    accept_trade(bo, id)
  })
}

test "a proposal expires after 30 days, and can then be made afresh" {
  play(() => {
    Association { bo, boone, cash, .. } = association()
    id = boone.propose_for(cash)
    acceptance = acceptance_by(bo, id)
    wait(719h)
    expect signed_in("bo").send(Server.trades.show(id)).phase is :your_turn
    wait(1h)
    expect signed_in("bo").send(acceptance) fails e and e.message.contains("expired")
    _ = OfferedBull { ..boone, rancher: signed_in("ann") }.propose_for(cash)
  })
}

test "each ranch only speaks for itself, and nobody else can see the trade" {
  play(() => {
    Association { ann, bo, cy, boone, cash, .. } = association()
    drifter = offered_bull(cy, "Drifter")
    id = boone.propose_for(cash)
    expect cash.propose_for(boone) fails e and e.message.contains("already been proposed")
    expect cy.send(Server.trading.propose(Seen.of(boone.swap_with(cash)))) fails e
      and e.kind is :invalid
    expect accept_trade(ann, id) fails e and e.kind is :forbidden
    expect ann.send(Server.trading.decline(id)) fails e and e.kind is :forbidden
    expect bo.send(Server.trading.withdraw(id)) fails e and e.kind is :forbidden
    for outsider in [cy, signed_in("admin")] {
      expect outsider.send(Server.trades.list()).is_empty()
      expect outsider.send(Server.trades.show(id)) fails e and e.kind is :not_found
      expect outsider.send(acceptance_by(bo, id)) fails e and e.kind is :not_found
    }

    acceptance = acceptance_by(bo, id)
    bo.send(Server.trading.decline(id))
    expect bo.send(acceptance) fails e and e.message == "bo's ranch declined this proposal."
  })
}
