import test_tabs { css }
import server/scenarios { TestClient }
import ./account { signed_in }
import ./bulls { NewBull, new_bull, outside_bull }
import ./herds { herd_of, served, working_bull }
import ./main { play }
import ./ranches { rancher }
import ./records { BullName }
import ./offers
import ./people

with scenarios

// Records and offers a bull who has served since 2024, and returns his id. Unless his father is
// given, he has one who is nobody else's.
pub fn offered_bull(member: TestClient, name: BullName, father_id: Text? = none) -> Text {
  father = father_id else outside_bull(member, "Old {name}", 2015)
  id = working_bull(member, name, 2024, father)
  member.send(Server.offers.set_offered(id, true))
  id
}

pub fn suggested_to(member: TestClient) -> List<Text> {
  member.send(Server.matches.find(none)).suggested.map(swap => swap.theirs.name)
}

// Those that are ruled out come last.
pub fn swaps_in(found: Matches) -> List<Swap> {
  (found.suggested + found.ruled_out).map(it => found.swap(it) else panic("it's incomplete"))
}

test "a rancher offers a bull, and sees each match and each refusal explained" with test_tabs {
  play(() => {
    (ann, bo, cy, di) = (rancher("ann"), rancher("bo"), rancher("cy"), rancher("di"))
    atlas = outside_bull(ann, "Atlas", 2015)
    _ = working_bull(ann, "Boone", 2024, atlas)
    di.send(Server.offers.set_offered(working_bull(di, "Stray", 2026), true))
    _ = (
      offered_bull(bo, "Cash"),
      working_bull(bo, "Not Offered", 2024, outside_bull(bo, "Zeus", 2015)),
    )
    _ = offered_bull(cy, "Drifter")
    served(cy, atlas, 2019)

    tab = ann.open_tab("/matches")
    tab.click("Go to your herd")
    tab.click("Offer Boone for trade")
    tab.click("See matches for Boone")
    expect tab.texts(css("[role=tab]")) == ["Could swap (2)", "Ruled out (1)"]
    expect tab.texts(css(".match h3")) == ["Cash", "Stray"]
    expect tab.texts(css(".match .badge")) == ["No kin on record", "Flagged"]
    expect tab.texts(css(".flagged .incoming li")) == [
      "No close kin is on record in this herd.",
      "His father is unknown, so a father or a half brother can't be ruled out.",
    ]
    expect tab.texts(css(".flagged .outgoing li"))[1]
      == "The father of this herd's sire Stray is unknown."

    // Drifter would suit Ann's herd, but Boone wouldn't suit Cy's.
    tab.click("Ruled out (1)")
    expect tab.texts(css(".match h3")) == ["Drifter"]
    expect tab.texts(css(".incoming .bar")).is_empty()
    expect tab.texts(css(".outgoing .bar"))
      == ["His father Atlas served this herd (2019). He could meet his half sisters."]

    // Atlas's unknown father flags both of Cy's matches, but Stray has more flags.
    expect suggested_to(cy) == ["Cash", "Stray"]

    tab.type("Search", "bo's")
    expect tab.texts(css("[role=tab]")) == ["Could swap (1)", "Ruled out (0)"]
  })
}

test "each of a rancher's bulls has his own matches, which never include their own" with test_tabs {
  play(() => {
    (ann, bo) = (rancher("ann"), rancher("bo"))
    (boone, _) = (offered_bull(ann, "Boone"), offered_bull(ann, "Ember"))
    tab = ann.open_tab("/matches")
    expect tab.is_visible("No other ranch is offering a bull yet.")

    _ = offered_bull(bo, "Cash")
    served(bo, boone, 2023)
    tab.reload()
    expect tab.is_visible("Every bull on offer is ruled out. The other tab says why.")
    tab.click(css(".chooser a", text: "Ember"))
    expect tab.is_visible("Matches for Ember") and tab.texts(css(".match h3")) == ["Cash"]
  })
}

test "a bull is no longer suggested once he's withdrawn, or his rancher is disabled" {
  play(() => {
    (ann, bo) = (rancher("ann"), rancher("bo"))
    (_, cash) = (offered_bull(ann, "Boone"), offered_bull(bo, "Cash"))
    expect suggested_to(ann) == ["Cash"]
    if each(true, false) {
      bo.send(Server.offers.set_offered(cash, false))
    } else {
      signed_in("admin").send(Server.people.set_disabled(herd_of(bo).ranch.id, true))
    }

    expect suggested_to(ann).is_empty()
  })
}

test "a long list has the same breed and the youngest first, 20 at a time" with test_tabs {
  play(() => {
    (ann, bo) = (rancher("ann"), rancher("bo"))
    _ = offered_bull(ann, "Boone")
    for year in 2005..=2026 {
      bull = NewBull {
        ..new_bull("B{year}", year),
        breed: if year == 2026 { "Hereford" } else { "Angus" },
      }

      bo.send(Server.offers.set_offered(bo.send(Server.bulls.record(bull)), true))
    }

    tab = ann.open_tab("/matches")
    expect tab.count(css(".match")) == 20 and tab.texts(css(".match h3"))[0] == "B2025"
    tab.click("Show more")
    expect tab.texts(css(".match h3"))[20..] == ["B2005", "B2026"]
  })
}

test "asking for a bull whom the rancher doesn't offer gives the matches of one they do" {
  play(() => {
    (ann, bo) = (rancher("ann"), rancher("bo"))
    (_, cash) = (offered_bull(ann, "Boone"), offered_bull(bo, "Cash"))
    for asked in [cash, working_bull(ann, "Not Offered", 2024), "nobody"] {
      found = ann.send(Server.matches.find(asked))
      expect found.chosen?.name == "Boone"
      expect found.ruled_out.is_empty()
      expect swaps_in(found).map(it => "{it.mine.name} for {it.theirs.name}") == ["Boone for Cash"]
    }
  })
}
