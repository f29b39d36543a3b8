import test_tabs { css }
import server/scenarios { TestClient, move_clock }
import ./account { signed_in }
import ./association { old_tom }
import ./cards { Years }
import ./disputes
import ./helpers {
  amend, dispute, herd_of, outside_bull, page_of, pedigree_of, pick, rancher, served, set_years,
  suggested_to, years_of,
}
import ./keeping
import ./main { play }
import ./people { invited }
import ./trading { trader }

with scenarios

fn secretary() -> TestClient { invited("sue", :secretary).0 }

test "the secretary corrects a father, which rules out a trade that was proposed" with test_tabs {
  play(() => {
    (ann, bo) = (trader("ann", "Boone"), trader("bo", "Cash"))
    acceptance = bo.acceptance(ann.propose_to(bo))
    _ = dispute(ann.client, bo.bull_id)

    tab = secretary().open_tab("/disputes")
    tab.click("Correct it")
    pick(tab, "Father", "Old Boone")
    tab.type("Your reason", "The DNA test says so.")
    tab.click("Save the correction")
    expect tab.is_visible("No pedigree is in dispute.")
    expect tab.texts(css(".ruling")) == ["Corrected. The DNA test says so."]
    tab.click("Cash")
    expect tab.texts(css(".history p")) == [
      "The secretary changed his father from Old Cash (Old Cash-1) to Old Boone (Old Boone-1). The DNA test says so.",
    ]

    expect suggested_to(ann.client).is_empty()
    expect bo.client.send(acceptance) fails e and e.message.contains("Cash's record has changed")
    expect ann.propose_to(bo) fails e and e.message.contains("his half brother Boone")
  })
}

test "the secretary leaves a pedigree as it is, which settles just that dispute" with test_tabs {
  play(() => {
    (ann, bo) = (trader("ann", "Boone"), trader("bo", "Cash"))
    (first, sue) = (dispute(ann.client, bo.bull_id), secretary())
    tab = sue.open_tab("/bulls/{bo.bull_id}")
    tab.click("Leave it as it is")
    _ = dispute(bo.client, bo.bull_id)
    tab.type("Your reason", "His papers are in order.")
    tab.click("Close the dispute")
    expect tab.texts(css(".ruling")) == ["Left as it was. His papers are in order."]
    expect tab.texts(css(".count")) == ["1"]

    again = Server.rulings.uphold(first, Seen.of(page_of(sue, bo.bull_id).bull), "No.")
    expect sue.send(again) fails e and e.message == "That dispute has already been ruled on."
    expect ann.client.send(Server.disputes.withdraw(first)) fails e and e.kind is :invalid
  })
}

test "a father whom the secretary strikes out can't be named again by the keeper" with test_tabs {
  play(() => {
    ann = trader("ann", "Boone")
    father_id = pedigree_of(ann.client, ann.bull_id).father_id else panic("he has one")
    tab = secretary().open_tab("/bulls/{ann.bull_id}")
    tab.click("Correct pedigree")
    tab.type("Father", "")
    tab.type("Your reason", "The DNA excludes him.")
    tab.click("Save the correction")
    expect tab.texts(css(".family dd")) == ["Unknown", "Boone 2023"]
    expect ann.client.send(Server.keeping.name_father(ann.bull_id, :listed(father_id))) fails e
      and e.kind is :forbidden
  })
}

test "a rancher is warned if a correction shows that a bull they've traded for is kin" {
  play(() => {
    (ann, bo) = (trader("ann", "Boone"), trader("bo", "Cash"))
    ann.trade_with(bo)
    amend(secretary(), bo.bull_id, it => {
      it.father_id = pedigree_of(ann.client, ann.bull_id).father_id
    })

    expect herd_of(ann.client).bulls[0].close_kin.map(it => it.kin) == [:half_brother]
  })
}

test "a correction has to fit the rest of the herd book" {
  play(() => {
    (ann, sue) = (trader("ann", "Boone"), secretary())
    atlas = outside_bull(ann.client, "Atlas", 2010)
    son = outside_bull(ann.client, "Rex", 2020, atlas)
    served(ann.client, atlas, 2014)
    expect amend(sue, atlas, _ => {}) fails e and e.message.contains("haven't changed")
    expect amend(sue, atlas, it => { it.father_id = son }) fails e and e.field == "father_id"
    expect amend(sue, atlas, it => { it.number = "boone 1" }) fails e and e.field == "number"
    expect amend(sue, atlas, it => { it.born = 2020 }) fails e and e.message.contains("His son Rex")
    expect amend(sue, atlas, it => { (it.born, it.father_id) = (2012, atlas) }) fails e
      and e.message == "A bull can't be his own father."
    amend(sue, atlas, it => { it.born = 2014 })
    expect page_of(sue, atlas).history[0].summary
      == "The secretary changed his year of birth from 2010 to 2014. DNA."
  })
}

test "no ranch's list of sires stops the secretary from recording a bull's true father" {
  play(() => {
    (ann, bo, cy) = (trader("ann", "Boone"), trader("bo", "Cash"), trader("cy", "Drifter"))
    served(cy.client, bo.bull_id, 2023)

    // Cash is younger than his record says, and than two herds' years for him allow.
    amend(secretary(), bo.bull_id, it => { (it.born, it.father_id) = (2025, ann.bull_id) })
    expect ann.swap_with(bo).incoming.close_kin.map(it => it.kin) == [:father]
    page = page_of(ann.client, bo.bull_id)
    expect page.herds.map(it => (it.ranch.name, it.years.first_year, it.years.last_year))
      == [("bo's ranch", 2025, none), ("cy's ranch", 2025, some(2025))]
    expect page.history[0].summary.ends_with(
      "from 2023 to 2025. Earlier years of service were moved to 2025. DNA."
    )
  })
}

test "a correction that makes a bull older again puts back the years that were moved" {
  play(() => {
    (ann, sue) = (trader("ann", "Boone"), secretary())
    tom = old_tom(ann)
    for (born, first, last) in [(2021, 2021, 2021), (2016, 2016, 2017), (2012, 2014, 2017)] {
      amend(sue, tom, it => { it.born = Year(born) })
      expect years_of(ann.client, tom) == Years { first_year: Year(first), last_year: Year(last) }
    }

    expect page_of(sue, tom).history[0].summary
      == "The secretary changed his year of birth from 2016 to 2012. Years of service that had been moved up were moved back. DNA."
  })
}

test "a clock that's set back blocks no correction, and no year goes back to one that hasn't come" {
  play(() => {
    ann = rancher("ann")
    tom = outside_bull(ann, "Tom", 2012)
    served(ann, tom, 2026)
    amend(signed_in("admin"), tom, it => { it.born = 2027 })
    move_clock(-24h * 500)
    amend(signed_in("admin"), tom, it => { it.born = 2013 })
    expect years_of(signed_in("ann"), tom) == Years { first_year: 2027, last_year: 2027 }
    move_clock(24h * 500)
    amend(signed_in("admin"), tom, it => { it.born = 2012 })
    expect years_of(signed_in("ann"), tom) == Years { first_year: 2026, last_year: 2026 }
  })
}

test "a year that the ranch has changed since it was moved stays" {
  (first, expected_first) = each((Year(2022), Year(2022)), (Year(2021), Year(2014)))
  play(() => {
    (ann, sue) = (trader("ann", "Boone"), secretary())
    tom = old_tom(ann)
    amend(sue, tom, it => { it.born = 2021 })
    set_years(ann.client, tom, Years { first_year: first, last_year: 2023 })
    for born in [2016, 2012] {
      amend(sue, tom, it => { it.born = Year(born) })
    }

    expect years_of(ann.client, tom) == Years { first_year: expected_first, last_year: 2023 }
  })
}

test "a rancher can't rule, and one correction doesn't overwrite another unseen" {
  play(() => {
    (ann, sue) = (trader("ann", "Boone"), secretary())
    (id, bull) = (dispute(ann.client, ann.bull_id), page_of(sue, ann.bull_id).bull)
    expect amend(ann.client, bull.id, it => { it.born = 2022 }) fails e and e.kind is :forbidden
    expect ann.client.send(Server.rulings.uphold(id, Seen.of(bull), "Fine.")) fails e
      and e.kind is :forbidden

    was = pedigree_of(sue, bull.id)
    amend(sue, bull.id, it => { it.born = 2022 })
    late =
      Server.rulings.correct(bull.id, id, Edit.of(was, Pedigree { ..was, born: 2021 }), "Papers.")
    expect sue.send(late) fails e and e.code == "changed_elsewhere"
    expect sue.send(Server.rulings.uphold(id, Seen.of(bull), "Fine.")) fails e
      and e.code == "changed_elsewhere"
    expect sue.send(Server.disputes.waiting()) == 1
  })
}

test "a secretary with no ranch records a father who wasn't in the herd book" with test_tabs {
  play(() => {
    tab = secretary().open_tab("/new-bull")
    for (field, text) in [
      ("Name", "Atlas"), ("Number", "A-1"), ("Breed", "Angus"), ("Year of birth", "2015"),
    ] {
      tab.type(field, text)
    }

    tab.click("Unknown")
    tab.click("Record him")
    expect tab.texts(css("tbody tr")) == ["Atlas A-1 Angus 2015 Unknown On no member's ranch"]
  })
}
