import calls { Seen }
import test_tabs { css }
import server/scenarios { TestClient, kill, start }
import ./account { signed_in }
import ./association { Association, association }
import ./bulls { NewBull }
import ./helpers {
  herd_of, new_bull, outside_bull, page_of, rancher, sell, served, suggested_to, swaps_in,
  working_bull,
}
import ./keeping
import ./main { play }
import ./offered_bulls { offer, offered_bull }
import ./people
import ./sires

with scenarios

test "a rancher offers a bull, and sees each match and each refusal explained" with test_tabs {
  play(() => {
    (ann, bo, cy, di) = (rancher("ann"), rancher("bo"), rancher("cy"), rancher("di"))
    atlas = outside_bull(ann, "Atlas", 2015)
    _ = working_bull(ann, "Boone", 2024, atlas)
    _ = offer(di, working_bull(di, "Stray", 2026))
    _ = (
      offered_bull(bo, "Cash"),
      working_bull(bo, "Not Offered", 2024, outside_bull(bo, "Zeus", 2015)),
    )
    _ = offered_bull(cy, "Drifter")
    served(cy, atlas, 2019)

    tab = ann.open_tab("/matches")
    tab.click("Go to your herd")
    tab.click("Offer Boone for trade")
    tab.click("See matches for Boone")
    expect tab.texts(css("[role=tab]")) == ["Could swap (2)", "Ruled out (1)"]
    expect tab.texts(css(".match h3")) == ["Cash", "Stray"]
    expect tab.texts(css(".match .badge")) == ["No kin on record", "Flagged"]
    expect tab.texts(css(".flagged .incoming li")) == [
      "No close kin is on record in this herd.",
      "His father is unknown, so a father or a half brother can't be ruled out.",
    ]
    expect tab.texts(css(".flagged .outgoing li"))[1]
      == "The father of this herd's sire Stray is unknown."

    // Drifter would suit Ann's herd, but Boone wouldn't suit Cy's.
    tab.click("Ruled out (1)")
    expect tab.texts(css(".match h3")) == ["Drifter"]
    expect tab.texts(css(".incoming .bar")).is_empty()
    expect tab.texts(css(".outgoing .bar"))
      == ["His father Atlas served this herd (2019). He could meet his half sisters."]

    // Atlas's unknown father flags both of Cy's matches, but Stray has more flags.
    expect suggested_to(cy) == ["Cash", "Stray"]

    tab.type("Search", "bo's")
    expect tab.texts(css("[role=tab]")) == ["Could swap (1)", "Ruled out (0)"]
  })
}

test "each of a rancher's bulls has his own matches, which never include their own" with test_tabs {
  play(() => {
    (ann, bo) = (rancher("ann"), rancher("bo"))
    (boone, _) = (offered_bull(ann, "Boone"), offered_bull(ann, "Ember"))
    tab = ann.open_tab("/matches")
    expect tab.is_visible("No other ranch is offering a bull yet.")

    _ = offered_bull(bo, "Cash")
    served(bo, boone.id, 2023)
    tab.reload()
    expect tab.is_visible("Every bull on offer is ruled out. The other tab says why.")
    tab.click(css(".chooser a", text: "Ember"))
    expect tab.is_visible("Matches for Ember") and tab.texts(css(".match h3")) == ["Cash"]
  })
}

test "a bull is no longer suggested once he's withdrawn, or his rancher is disabled" {
  play(() => {
    Association { ann, bo, cash, .. } = association()
    expect suggested_to(ann) == ["Cash"]
    if each(true, false) {
      cash.stop_offering()
    } else {
      signed_in("admin").send(Server.people.set_disabled(herd_of(bo).ranch.id, true))
    }

    expect suggested_to(ann).is_empty()
  })
}

test "a long list has the same breed and the youngest first, 20 at a time" with test_tabs {
  play(() => {
    (ann, bo) = (rancher("ann"), rancher("bo"))
    _ = offered_bull(ann, "Boone")
    for year in 2005..=2026 {
      bull = NewBull {
        ..new_bull("B{year}", year),
        breed: if year == 2026 { "Hereford" } else { "Angus" },
      }

      _ = offer(bo, bo.send(Server.bulls.record(bull)))
    }

    tab = ann.open_tab("/matches")
    expect tab.count(css(".match")) == 20 and tab.texts(css(".match h3"))[0] == "B2025"
    tab.click("Show more")
    expect tab.texts(css(".match h3"))[20..] == ["B2005", "B2026"]
  })
}

test "asking for a bull whom the rancher doesn't offer gives no matches, and lists those they do" {
  play(() => {
    Association { ann, cash, .. } = association()
    for asked in [some(cash.id), working_bull(ann, "Not Offered", 2024), "nobody", none] {
      found = ann.send(Server.matches.find(asked))
      expect found.chosen is none and swaps_in(found).is_empty()
      expect found.my_bulls.map(it => it.name) == ["Boone"]
    }
  })
}

// The verdict, and how many flags there are in both herds.
fn summary(swap: Swap) -> Text {
  "{swap.verdict.name}, {swap.incoming.flag_count() + swap.outgoing.flag_count()}"
}

test "a half brother with no years on the other ranch is a flag, even once he has left"
    with test_tabs {
  play(() => {
    Association { ann, bo, boone, cash, atlas, .. } = association()
    junior = bo.send(Server.bulls.record(new_bull("Junior", 2025, atlas)))
    expect summary(boone.swap_with(cash)) == "flagged, 1"
    sell(bo, junior)
    expect summary(boone.swap_with(cash)) == "flagged, 1"
    kill()
    start([])
    expect summary(boone.swap_with(cash)) == "flagged, 1" and suggested_to(ann) == ["Cash"]

    tab = ann.open_tab("/matches")
    expect tab.texts(css(".match .badge, .outgoing li")) == [
      "Flagged",
      "His half brother Junior has stood on this ranch, with no years among its sires, and may have served there.",
    ]

    served(bo, junior, 2026)
    expect summary(boone.swap_with(cash)) == "ruled_out, 0"
  })
}

test "a half brother who was only recorded as off the ranch, or was deleted, is no flag" {
  play(() => {
    Association { bo, boone, cash, atlas, .. } = association()
    if each(true, false) {
      _ = outside_bull(bo, "Junior", 2025, atlas)
    } else {
      junior = bo.send(Server.bulls.record(new_bull("Junior", 2025, atlas)))
      bo.send(Server.keeping.delete(Seen.of(page_of(bo, junior).bull)))
    }

    expect summary(boone.swap_with(cash)) == "clear, 0"
  })
}

test "a bull who was traded away and taken off the list of sires is flagged on his way back"
    with test_tabs {
  play(() => {
    Association { ann, bo, boone, cash, .. } = association()
    _ = boone.trade_for(cash)
    years = herd_of(ann).sires[0].years
    ann.send(Server.sires.remove(boone.id, Seen.of(years)))
    _ = offer(bo, boone.id)

    dan = offered_bull(ann, "Dan", born: 2024, first_year: 2026)
    expect summary(swaps_in(ann.send(Server.matches.find(dan.id)))[0]) == "flagged, 1"

    tab = ann.open_tab("/matches")
    expect tab.texts(css(".match h3, .match .badge, .incoming li")) == [
      "Boone",
      "Flagged",
      "He himself has stood on this ranch, with no years among its sires, and may have served there.",
    ]
  })
}
