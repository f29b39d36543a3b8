import calls { Seen }
import test_tabs { css }
import server/scenarios { TestClient }
import ./account { signed_in }
import ./association { Association, association }
import ./helpers { dispute, give_role, page_of }
import ./main { play }
import ./roles { Role }
import ./trades
import ./rulings

with scenarios

test "a dispute flags a bull's matches both ways, until it's withdrawn" with test_tabs {
  play(() => {
    Association { ann, cash, .. } = association()
    tab = ann.open_tab("/bulls/{cash.id}")
    tab.click("Dispute pedigree")
    tab.type("What's wrong, and how do you know?", "He looks like a son of Atlas.")
    tab.click("Send to the secretary")
    expect tab.is_visible("Pedigree in dispute") and tab.count(css(".count")) == 0
    expect signed_in("admin").open_tab("/disputes").texts(css(".count, .complaint"))
      == ["1", "He looks like a son of Atlas."]

    tab.visit("/matches")
    expect tab.texts(css(".match .badge")) == ["Flagged"]
    expect tab.texts(css(".findings li", showing: "dispute"))
      == ["The pedigree of Cash is in dispute.", "The pedigree of Cash is in dispute."]

    tab.visit("/disputes")
    tab.click("Withdraw")
    expect tab.is_visible("No pedigree is in dispute.")
    tab.visit("/matches")
    expect tab.texts(css(".match .badge")) == ["No kin on record"]
  })
}

test "a member has one open dispute about a bull, and nobody else can withdraw it" {
  play(() => {
    Association { ann, bo, cash, .. } = association()
    id = dispute(ann, cash.id)
    expect dispute(ann, cash.id) fails e and e.message.contains("already with the secretary")
    expect bo.send(Server.disputes.withdraw(id)) fails e and e.kind is :forbidden
    expect not bo.send(Server.disputes.docket()).open[0].may_withdraw
  })
}

test "the oldest dispute is listed first, and a rancher isn't offered a ruling" with test_tabs {
  play(() => {
    Association { ann, bo, boone, cash, .. } = association()
    for bull_id in [cash.id, boone.id] { _ = dispute(ann, bull_id) }
    tab = bo.open_tab("/disputes")
    expect tab.texts(css(".dispute h3")) == ["Cash", "Boone"]
    expect tab.count(css(".dispute button")) == 0
  })
}

test "Disputes shows the latest 20 rulings, newest first, and a bull's page shows all of his"
    with test_tabs {
  play(() => {
    Association { cy, sue, cash, .. } = association()
    card = page_of(sue, cash.id).bull
    for number in 1..=21 {
      sue.send(Server.rulings.uphold(dispute(cy, cash.id), Seen.of(card), "Ruling {number}."))
    }

    newest_first = List.filled_by(21, i => Text("Left as it was. Ruling {21 - i}."))
    expect cy.open_tab("/disputes").texts(css(".ruling")) == newest_first[..20]
    expect cy.open_tab("/bulls/{cash.id}").texts(css(".ruling")) == newest_first
  })
}

test "a secretary disputes a pedigree from the bull's page, and rules on that dispute"
    with test_tabs {
  play(() => {
    Association { ann, bo, sue, cash, .. } = association()
    anns = ann.open_tab("/matches")
    anns.click("Propose Boone for Cash")
    tab = sue.open_tab("/bulls/{cash.id}")
    expect tab.is_visible("Dispute pedigree") and tab.is_visible("Correct pedigree")
    tab.click("Dispute pedigree")
    tab.type("What's wrong, and how do you know?", "I'm checking his papers.")
    tab.click("Send to the secretary")
    expect ann.open_tab("/matches").texts(css(".match .badge")) == ["Flagged"]

    anns.click("Send the proposal")
    expect anns.has_text(css("dialog"), "These bulls' records or flags have changed")
    expect bo.send(Server.trades.list()).is_empty()

    tab.click("Leave it as it is")
    tab.type("Your reason", "They're in order.")
    tab.click("Close the dispute")
    expect ann.open_tab("/matches").texts(css(".match .badge")) == ["No kin on record"]
  })
}

test "on a bull's page, a higher role is offered all that a rancher is, and that includes a dispute"
    with test_tabs {
  (role, is_keeper, is_away) =
    (Role.all[each(0..Role.all.size)], each(true, false), each(true, false))
  play(() => {
    Association { ann, cy, boone, atlas, .. } = association()
    (member, path) =
      (if is_keeper { ann } else { cy }, "/bulls/{if is_away { atlas } else { boone.id }}")
    as_rancher = offered_at(member, path)
    give_role(member, role)
    in_role = offered_at(member, path)
    expect as_rancher.has("Dispute pedigree") and as_rancher.filter(it => not in_role.has(it)) == []
  })
}

fn offered_at(member: TestClient, path: Str) -> List<Text> {
  tab = member.open_tab(path)
  if tab.is_visible("More") { tab.click("More") }
  tab.texts(css("main button, [role=menuitem]"))
}
