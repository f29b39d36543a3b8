import test_tabs { css }
import server/scenarios { TestClient, move_clock, wait }
import ./access { BullAction }
import ./account { joined, signed_in }
import ./association { Association, association, old_tom }
import ./bulls
import ./helpers {
  bulls_of, give_role, herd_of, new_bull, outside_bull, page_of, pick, rancher, record_test,
  redescribe, sell, served, working_bull,
}
import ./main { play }
import ./offers

with scenarios

test "a bull is renamed, given a father, sold, and taken in by his buyer" with test_tabs {
  play(() => {
    (ann, bo) = (rancher("ann"), rancher("bo"))
    _ = outside_bull(bo, "Atlas", 2015)
    boone = working_bull(ann, "Boon", 2024)
    tab = ann.open_tab("/bulls/{boone}")
    tab.click("More")
    tab.click("Edit his details")
    tab.type("Name", "Boone")
    tab.click("Save")
    tab.click("Name his father")
    pick(tab, "Father", "Atlas")
    tab.click("Save")
    tab.click("More")
    tab.click("He was sold or has died")
    tab.click("He has left")
    expect herd_of(ann).bulls.is_empty()

    buyer = bo.open_tab("/bulls/{boone}")
    buyer.click("More")
    buyer.click("He's on my ranch now")
    buyer.click("Ask for approval")
    expect buyer.is_visible("You've asked to take him in.")
    tab.visit("/requests")
    tab.click("Approve bo's ranch's request for Boone")
    tab.click(css("dialog button", text: "Approve"))
    buyer.reload()
    expect buyer.texts(css(".herds-served li"))
      == ["ann's ranch 2024–2027", "bo's ranch since 2027"]
    expect buyer.texts(css(".history p")) == [
      "Came to bo's ranch, with the approval of ann.",
      "Left ann's ranch.",
      "His father was named as Atlas.",
      "Renamed from Boon to Boone.",
    ]
  })
}

test "asking to take in another's bull gives a stranger no hold on him" {
  play(() => {
    Association { ann, cy, boone, cash, .. } = association()
    (tom, false_father) = (old_tom(ann), outside_bull(cy, "Nobody", 2005))
    cy.send(Server.keeping.take_in(tom))
    expect cy.send(Server.keeping.name_father(tom, :listed(false_father))) fails e
      and e.kind is :forbidden
    expect redescribe(cy, tom, it => { it.name = "Mine" }) fails e and e.kind is :forbidden
    expect herd_of(cy).sires.is_empty() and herd_of(cy).bulls.is_empty()
    expect page_of(ann, tom).actions.has(:name_father)
    expect boone.swap_with(cash).verdict is :flagged
  })
}

test "a secretary with a ranch can't take a bull by recording that he has left" {
  play(() => {
    Association { cy, boone, .. } = association()
    give_role(cy, :secretary)
    sell(cy, boone.id)
    cy.send(Server.keeping.take_in(boone.id))
    expect herd_of(cy).bulls.is_empty()
  })
}

test "a secretary can't record that a bull has left, if he's traded while they're asked"
    with test_tabs {
  delay = each(0s, 15s)  // After the longer, the page has had the change.
  play(() => {
    Association { bo, sue, boone, cash, .. } = association()
    tab = sue.open_tab("/bulls/{boone.id}")
    tab.click("More")
    tab.click("He was sold or has died")
    _ = boone.trade_for(cash)
    wait(delay)
    tab.click("He has left")
    expect tab.screen().contains("this has changed") and bulls_of(bo) == ["Boone"]
  })
}

test "a bull who comes back to a herd is in use again, and keeps his first year" {
  play(() => {
    ann = rancher("ann")
    atlas = outside_bull(ann, "Atlas", 2018)
    served(ann, atlas, 2020)
    ann.send(Server.keeping.take_in(atlas))
    expect herd_of(ann).sires.map(it => (it.years.first_year, it.years.last_year)) == [(2020, none)]
    sell(ann, atlas)
    expect herd_of(ann).sires[0].years.last_year == 2027
  })
}

test "a bull who was retired before he left keeps his last year" {
  play(() => {
    ann = rancher("ann")
    boone = ann.send(Server.bulls.record(new_bull("Boone", 2020)))
    served(ann, boone, 2023)
    sell(ann, boone)
    expect herd_of(ann).sires[0].years.last_year == 2023
  })
}

test "if the clock is set back a year, no bull serves before his birth, and one can still leave" {
  play(() => {
    ann = rancher("ann")
    (calf, boone) = (outside_bull(ann, "Calf", 2027), working_bull(ann, "Boone", 2027))
    move_clock(-24h * 90)
    ann_again = signed_in("ann")
    expect ann_again.send(Server.keeping.take_in(calf)) fails e
      and e.message == "Calf wasn't born until 2027."
    sell(ann_again, boone)
    expect herd_of(ann_again).sires.map(it => (it.years.first_year, it.years.last_year))
      == [(2027, some(2027))]
  })
}

test "a bull who was recorded by mistake is deleted" with test_tabs {
  play(() => {
    ann = rancher("ann")
    tab = ann.open_tab("/bulls/{working_bull(ann, "Typo", 2024)}")
    tab.click("More")
    tab.click("Delete his record")
    tab.click("Delete")
    expect tab.is_visible("No bulls have been recorded yet.")
    expect herd_of(ann).sires.is_empty()
  })
}

test "a bull can't be deleted once a son or another herd relies on him" {
  play(() => {
    (ann, bo) = (rancher("ann"), rancher("bo"))
    atlas = working_bull(ann, "Atlas", 2020)
    if each(true, false) {
      _ = outside_bull(bo, "Boone", 2023, atlas)
    } else {
      served(bo, atlas, 2022)
    }

    expect ann.send(Server.keeping.delete(Seen.of(page_of(ann, atlas).bull))) fails e
      and e.message == "Other records rely on Atlas, so he has to stay in the herd book."
  })
}

fn attempt(member: TestClient, action: BullAction, id: Str, father_id: Str) {
  page = page_of(member, id)
  match action {
    :describe => _ = member.send(Server.keeping.describe(id, Edit.of(page.description, Description {
      ..page.description,
      notes: "Calm",
    })))
    :offer => member.send(Server.offers.set_offered(id, true))
    :record_test => _ = record_test(member, id, :trich, :passed)
    :name_father => member.send(Server.keeping.name_father(id, :listed(father_id)))
    :mark_gone => sell(member, id)
    :take_in => member.send(Server.keeping.take_in(id))
    :delete => member.send(Server.keeping.delete(Seen.of(page.bull)))
  }
}

test "each person is offered just what they may do to a bull, and the server refuses the rest" {
  play(() => {
    (ann, bo, secretary) = (rancher("ann"), rancher("bo"), signed_in("admin"))
    atlas = outside_bull(ann, "Atlas", 2015)
    (boone, cash) = (working_bull(ann, "Boone", 2024), working_bull(ann, "Cash", 2024, atlas))
    cases: List<(TestClient, Text, List<BullAction>)> = [
      (bo, boone, []),
      (bo, atlas, [:take_in]),
      (joined("cy"), atlas, []),
      (secretary, boone, [:describe, :mark_gone]),
      (ann, cash, [:describe, :offer, :record_test, :mark_gone, :delete]),
      (ann, atlas, [:describe, :name_father, :take_in]),
    ]

    zeus = outside_bull(bo, "Zeus", 2010)
    for (member, id, allowed) in cases {
      expect page_of(member, id).actions == allowed
      for action in BullAction.all.filter(it => not allowed.has(it)) {
        expect attempt(member, action, id, zeus) fails e and e.kind is :forbidden
      }
    }
  })
}

test "a bull can't be made the son of himself or of his own son" {
  play(() => {
    ann = rancher("ann")
    atlas = outside_bull(ann, "Atlas", 2015)
    father_id = each(atlas, outside_bull(ann, "Boone", 2020, atlas))
    expect ann.send(Server.keeping.name_father(atlas, :listed(father_id))) fails e
      and e.message.contains("can't be the father")
  })
}
