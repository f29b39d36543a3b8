import test_tabs { css }
import server/scenarios { TestClient, move_clock }
import ./account { signed_in }
import ./association { Association, association, old_tom }
import ./cards { Years }
import ./disputes
import ./helpers {
  acceptance_by, amend, dispute, herd_of, outside_bull, page_of, pedigree_of, pick, rancher, served,
  set_years, suggested_to, years_of,
}
import ./keeping
import ./main { play }
import ./people { invited }

with scenarios

test "the secretary corrects a father, which rules out a trade that was proposed" with test_tabs {
  play(() => {
    Association { ann, bo, sue, boone, cash, .. } = association()
    acceptance = acceptance_by(bo, boone.propose_for(cash))
    _ = dispute(ann, cash.id)

    tab = sue.open_tab("/disputes")
    tab.click("Correct it")
    pick(tab, "Father", "Atlas")
    tab.type("Your reason", "The DNA test says so.")
    tab.click("Save the correction")
    expect tab.is_visible("No pedigree is in dispute.")
    expect tab.texts(css(".ruling")) == ["Corrected. The DNA test says so."]
    tab.click("Cash")
    expect tab.texts(css(".history p")) == [
      "The secretary changed his father from Zeus (Zeus-1) to Atlas (Atlas-1). The DNA test says so.",
    ]

    expect suggested_to(ann).is_empty()
    expect bo.send(acceptance) fails e and e.message.contains("Cash's record has changed")
    expect boone.propose_for(cash) fails e and e.message.contains("his half brother Boone")
  })
}

test "the secretary leaves a pedigree as it is, which settles just that dispute" with test_tabs {
  play(() => {
    Association { ann, bo, sue, cash, .. } = association()
    first = dispute(ann, cash.id)
    tab = sue.open_tab("/bulls/{cash.id}")
    tab.click("Leave it as it is")
    _ = dispute(bo, cash.id)
    tab.type("Your reason", "His papers are in order.")
    tab.click("Close the dispute")
    expect tab.texts(css(".ruling")) == ["Left as it was. His papers are in order."]
    expect tab.texts(css(".count")) == ["1"]

    again = Server.rulings.uphold(first, Seen.of(page_of(sue, cash.id).bull), "No.")
    expect sue.send(again) fails e and e.message == "That dispute has already been ruled on."
    expect ann.send(Server.disputes.withdraw(first)) fails e and e.kind is :invalid
  })
}

test "a father whom the secretary strikes out can't be named again by the keeper" with test_tabs {
  play(() => {
    Association { ann, sue, boone, .. } = association()
    father_id = pedigree_of(ann, boone.id).father_id else panic("he has one")
    tab = sue.open_tab("/bulls/{boone.id}")
    tab.click("Correct pedigree")
    tab.type("Father", "")
    tab.type("Your reason", "The DNA excludes him.")
    tab.click("Save the correction")
    expect tab.texts(css(".family dd")) == ["Unknown", "Boone 2022"]
    expect ann.send(Server.keeping.name_father(boone.id, :listed(father_id))) fails e
      and e.kind is :forbidden
  })
}

test "a rancher is warned if a correction shows that a bull they've traded for is kin" {
  play(() => {
    Association { ann, sue, boone, cash, .. } = association()
    _ = boone.trade_for(cash)
    amend(sue, cash.id, it => { it.father_id = pedigree_of(ann, boone.id).father_id })

    expect herd_of(ann).bulls[0].close_kin.map(it => it.kin) == [:half_brother]
  })
}

test "a correction has to fit the rest of the herd book" {
  play(() => {
    Association { ann, sue, .. } = association()
    titan = outside_bull(ann, "Titan", 2010)
    son = outside_bull(ann, "Rex", 2020, titan)
    served(ann, titan, 2014)
    expect amend(sue, titan, _ => {}) fails e and e.message.contains("haven't changed")
    expect amend(sue, titan, it => { it.father_id = son }) fails e and e.field == "father_id"
    expect amend(sue, titan, it => { it.number = "boone 1" }) fails e and e.field == "number"
    expect amend(sue, titan, it => { it.born = 2020 }) fails e and e.message.contains("His son Rex")
    expect amend(sue, titan, it => { (it.born, it.father_id) = (2012, titan) }) fails e
      and e.message == "A bull can't be his own father."
    amend(sue, titan, it => { it.born = 2014 })
    expect page_of(sue, titan).history[0].summary
      == "The secretary changed his year of birth from 2010 to 2014. DNA."
  })
}

test "no ranch's list of sires stops the secretary from recording a bull's true father" {
  play(() => {
    Association { ann, cy, sue, boone, cash, .. } = association()
    served(cy, cash.id, 2023)

    // Cash is younger than his record says, and than two herds' years for him allow.
    amend(sue, cash.id, it => { (it.born, it.father_id) = (2025, boone.id) })
    expect boone.swap_with(cash).incoming.close_kin.map(it => it.kin) == [:father]
    page = page_of(ann, cash.id)
    expect page.herds.map(it => (it.ranch.name, it.years.first_year, it.years.last_year))
      == [("bo's ranch", 2025, none), ("cy's ranch", 2025, some(2025))]
    expect page.history[0].summary.ends_with(
      "from 2022 to 2025. Earlier years of service were moved to 2025. DNA."
    )
  })
}

test "a correction that makes a bull older again puts back the years that were moved" {
  play(() => {
    Association { ann, sue, .. } = association()
    tom = old_tom(ann)
    for (born, first, last) in [(2021, 2021, 2021), (2016, 2016, 2017), (2012, 2014, 2017)] {
      amend(sue, tom, it => { it.born = Year(born) })
      expect years_of(ann, tom) == Years { first_year: Year(first), last_year: Year(last) }
    }

    expect page_of(sue, tom).history[0].summary
      == "The secretary changed his year of birth from 2016 to 2012. Years of service that had been moved up were moved back. DNA."
  })
}

test "a clock that's set back blocks no correction, and no year goes back to one that hasn't come" {
  play(() => {
    ann = rancher("ann")
    tom = outside_bull(ann, "Tom", 2012)
    served(ann, tom, 2026)
    amend(signed_in("admin"), tom, it => { it.born = 2027 })
    move_clock(-24h * 500)
    amend(signed_in("admin"), tom, it => { it.born = 2013 })
    expect years_of(signed_in("ann"), tom) == Years { first_year: 2027, last_year: 2027 }
    move_clock(24h * 500)
    amend(signed_in("admin"), tom, it => { it.born = 2012 })
    expect years_of(signed_in("ann"), tom) == Years { first_year: 2026, last_year: 2026 }
  })
}

test "a year that the ranch has changed since it was moved stays" {
  (first, expected_first) = each((Year(2022), Year(2022)), (Year(2021), Year(2014)))
  play(() => {
    Association { ann, sue, .. } = association()
    tom = old_tom(ann)
    amend(sue, tom, it => { it.born = 2021 })
    set_years(ann, tom, Years { first_year: first, last_year: 2023 })
    for born in [2016, 2012] {
      amend(sue, tom, it => { it.born = Year(born) })
    }

    expect years_of(ann, tom) == Years { first_year: expected_first, last_year: 2023 }
  })
}

test "a rancher can't rule, and one correction doesn't overwrite another unseen" {
  play(() => {
    Association { ann, sue, boone, .. } = association()
    (id, bull) = (dispute(ann, boone.id), page_of(sue, boone.id).bull)
    expect amend(ann, bull.id, it => { it.born = 2023 }) fails e and e.kind is :forbidden
    expect ann.send(Server.rulings.uphold(id, Seen.of(bull), "Fine.")) fails e
      and e.kind is :forbidden

    was = pedigree_of(sue, bull.id)
    amend(sue, bull.id, it => { it.born = 2023 })
    late =
      Server.rulings.correct(bull.id, id, Edit.of(was, Pedigree { ..was, born: 2021 }), "Papers.")
    expect sue.send(late) fails e and e.code == "changed_elsewhere"
    expect sue.send(Server.rulings.uphold(id, Seen.of(bull), "Fine.")) fails e
      and e.code == "changed_elsewhere"
    expect sue.send(Server.disputes.waiting()) == 1
  })
}

test "a secretary with no ranch records a father who wasn't in the herd book" with test_tabs {
  play(() => {
    tab = invited("sue", :secretary).0.open_tab("/new-bull")
    for (field, text) in [
      ("Name", "Atlas"), ("Number", "A-1"), ("Breed", "Angus"), ("Year of birth", "2015"),
    ] {
      tab.type(field, text)
    }

    tab.click("Unknown")
    tab.click("Record him")
    expect tab.texts(css("tbody tr")) == ["Atlas A-1 Angus 2015 Unknown On no member's ranch"]
  })
}
