import calls { Seen }
import tasks
import test_tabs { css }
import server/scenarios { TestClient, becomes_true, checkpoint, kill, start, wait }
import ./account { joined, signed_in }
import ./association { Association, association, old_tom }
import ./cards { Years }
import ./helpers { ask_for, bulls_of, give_role, herd_of, outside_bull, page_of, redescribe, sell }
import ./keeping
import ./main { play }
import ./races { each_gap, each_order, race }
import ./roles { Role }
import ./sires
import ./people

with scenarios

fn endings(member: TestClient) -> List<Text> {
  member.send(Server.requests.list()).own.map(it => "{it.bull_name}: {it.ending else "Waiting."}")
}

fn to_answer(member: TestClient) -> List<Text> {
  listed = member.send(Server.requests.list()).to_answer
  expect member.send(Server.requests.waiting()) == listed.size
  listed.map(it => "{it.asker} for {it.bull.name}")
}

test "a ranch asks once, only the keeper or a secretary answers, and the asker sees how" {
  play(() => {
    Association { ann, bo, cy, sue, .. } = association()
    (tom, since) = (old_tom(ann), checkpoint())
    id = ask_for(cy, tom)
    expect ask_for(cy, tom) fails e and e.message == "You've already asked to take in Old Tom."
    expect to_answer(ann) == ["cy for Old Tom"] and to_answer(sue) == ["cy for Old Tom"]
    expect to_answer(cy).is_empty() and to_answer(bo).is_empty()
    for answer in [Server.requests.approve(id), Server.requests.refuse(id)] {
      expect cy.send(answer) fails e and e.kind is :forbidden
      expect bo.send(answer) fails e and e.kind is :not_found
    }

    for other in [ann, bo, sue] {
      expect other.send(Server.requests.withdraw(id)) fails e and e.kind is :not_found
    }

    ann.send(Server.requests.refuse(id))
    expect sue.send(Server.requests.approve(id)) fails e and e.kind is :invalid
    cy.send(Server.requests.withdraw(ask_for(cy, tom)))
    expect endings(cy)
      == ["Old Tom: This request was withdrawn.", "Old Tom: This request was refused by ann."]
    expect to_answer(ann).is_empty() and page_of(cy, tom).history.is_empty()
    wait(1m)
    expect ["ann", "cy", "sue"].all(
      name => since.outgoing_calls("MAIL {name}@example.com").is_empty()
    )
  })
}

test "the secretary approves one of two requests, which ends the other" {
  play(() => {
    Association { ann, bo, cy, sue, .. } = association()
    tom = old_tom(ann)
    (bos, cys) = (ask_for(bo, tom), ask_for(cy, tom))
    kill()
    start([])
    expect to_answer(sue) == ["bo for Old Tom", "cy for Old Tom"]
    sue.send(Server.requests.approve(bos))

    page = page_of(cy, tom)
    expect page.ranch?.name == "bo's ranch"
    expect page.herds.map(it => (it.ranch.name, it.years.first_year, it.years.last_year))
      == [("ann's ranch", 2014, some(2017)), ("bo's ranch", 2027, none)]
    expect page.history.map(it => it.summary) == ["Came to bo's ranch, with the approval of sue."]
    expect endings(bo) == ["Old Tom: This request was approved by sue."]
    expect endings(cy) == ["Old Tom: This request ended, because he came to another ranch."]

    // It stays ended once he's on no ranch again.
    sell(bo, tom)
    for member in [sue, bo] {
      expect member.send(Server.requests.approve(cys)) fails e and e.message.contains("ended")
    }
  })
}

test "not even a secretary or an admin approves their own, and a keeper needs no request" {
  role = each(Role.secretary, :admin)
  play(() => {
    Association { ann, cy, boone, .. } = association()
    give_role(cy, role)
    sell(cy, boone.id)
    id = ask_for(cy, boone.id)
    expect to_answer(cy).is_empty()
    expect cy.send(Server.requests.approve(id)) fails e
      and e.message == "Nobody can answer their own request."

    ann.send(Server.keeping.take_in(boone.id))
    expect bulls_of(ann) == ["Boone"] and endings(ann).is_empty()
    expect endings(cy) == ["Boone: This request ended, because he came to another ranch."]
  })
}

test "a request doesn't stop a bull from being deleted, and says that he was" {
  play(() => {
    Association { ann, bo, cy, sue, .. } = association()
    tom = old_tom(ann)
    ann.send(Server.requests.refuse(ask_for(bo, tom)))
    id = ask_for(cy, tom)
    ann.send(Server.keeping.delete(Seen.of(page_of(cy, tom).bull)))
    expect endings(bo) == ["Old Tom: This request was refused by ann."]
    expect endings(cy) == ["Old Tom: This request ended, because his record was deleted."]
    expect to_answer(sue).is_empty()
    expect sue.send(Server.requests.approve(id)) fails e and e.kind is :invalid
  })
}

test "a request follows its bull's name, and can be approved once its asker is disabled" {
  play(() => {
    Association { ann, cy, sue, .. } = association()
    tom = outside_bull(ann, "Tom", 2012)
    id = ask_for(cy, tom)
    redescribe(ann, tom, it => { it.name = "Old Tom" })
    expect endings(cy) == ["Old Tom: Waiting."]

    sue.send(Server.people.set_disabled(herd_of(cy).ranch.id, true))
    expect to_answer(ann) == ["cy for Old Tom"]
    ann.send(Server.requests.approve(id))
    expect page_of(ann, tom).ranch?.name == "cy's ranch"
  })
}

test "a keeper who has no ranch answers for just their own bulls, and any ranch lists one unasked" {
  play(() => {
    Association { cy, atlas, .. } = association()
    di = joined("di")
    stray = outside_bull(di, "Stray", 2015)
    cy.send(Server.sires.add(stray, Years { first_year: 2018, last_year: 2019 }))
    (_, id) = (ask_for(cy, atlas), ask_for(cy, stray))
    expect to_answer(di) == ["cy for Stray"]
    di.send(Server.requests.approve(id))
    expect herd_of(cy).sires.map(it => (it.years.first_year, it.years.last_year)) == [(2018, none)]
    expect endings(cy) == ["Stray: This request was approved by di.", "Atlas: Waiting."]
  })
}

test "the page lists and counts the waiting requests, and tells the asker how each ended"
    with test_tabs {
  play(() => {
    Association { ann, bo, cy, sue, zeus, .. } = association()
    (tom, anns) = (old_tom(ann), ann.open_tab("/requests"))
    expect anns.is_visible("No request is waiting for your answer.")
    _ = (ask_for(bo, tom), ask_for(cy, zeus), ask_for(cy, tom))
    expect becomes_true(15s, () => anns.texts(css(".count")) == ["2"])
    expect anns.texts(css(".request h3, .asking")) == [
      "Old Tom",
      "bo's ranch in Ely, Nevada asks to take him in.",
      "Old Tom",
      "cy's ranch in Ely, Nevada asks to take him in.",
    ]
    expect sue.open_tab("/requests").texts(css(".count, .request h3"))
      == ["3", "Old Tom", "Zeus", "Old Tom"]

    anns.click("Refuse cy's ranch's request for Old Tom")
    cys = cy.open_tab("/requests")
    expect cys.texts(css(".count, .own-requests :is(a, p)")) == [
      "Old Tom",
      "This request was refused by ann.",
      "Zeus",
      "Waiting for his keeper or a secretary.",
    ]
    cys.click("Withdraw your request for Zeus")
    expect cys.texts(css(".own-requests p"))[1] == "This request was withdrawn."

    anns.visit("/bulls/{tom}")
    anns.click("More")
    anns.click("He's on my ranch now")
    anns.click("He is")
    expect anns.texts(css(".count, .history p")) == ["Came to ann's ranch."]
  })
}

test "in whatever order two approvals and his keeper's own call arrive, he goes just one way" {
  (order, gap) = (each_order(3), each_gap())
  play(() => {
    Association { ann, bo, cy, sue, .. } = association()
    tom = old_tom(ann)
    racing = [
      ann.new_call(Server.requests.approve(ask_for(bo, tom))),
      sue.new_call(Server.requests.approve(ask_for(cy, tom))),
      ann.new_call(Server.keeping.take_in(tom)),
    ]

    statuses = race(racing, order.map(place => gap * place))

    expect statuses.count(it => it == 200) == 1 and statuses.all(it => it is 200 | 400 | 403 | 404)
    winner = statuses.find(200) else panic("one has won")
    page = page_of(sue, tom)
    expect page.ranch?.name == ["bo's ranch", "cy's ranch", "ann's ranch"][winner]
    expect page.history.size == 1 and to_answer(sue).is_empty()
  })
}
