import calls { Edit, Seen }
import test_tabs { css }
import server/scenarios { TestClient }
import ./bulls { NewBull }
import ./helpers { herd_of, new_bull, outside_bull, pick, rancher, served, working_bull }
import ./main { play }
import ./sires

with scenarios

// A scene starts in 2027.
test "each bull's tile says when he has to go, and the most urgent come first" with test_tabs {
  play(() => {
    ann = rancher("ann")
    tab = ann.open_tab("/")
    expect tab.is_visible("No sires are listed yet.")
    _ = ann.send(Server.bulls.record(new_bull("Calf", 2026)))
    for year in [2026, 2024, 2027, 2025] { _ = working_bull(ann, "From {year}", year) }
    _ = outside_bull(ann, "Gone", 2010)

    tab.reload()
    expect tab.texts(css(".tile h3"))
      == ["From 2024", "From 2025", "From 2026", "From 2027", "Calf"]
    expect tab.texts(css(".timing")) == [
      "Time to trade. His daughters joined the breeding herd in 2026.",
      "Time to trade. His daughters join the breeding herd this year.",
      "This is his last season. His daughters join the herd in 2028.",
      "He can serve through 2028. His daughters join the herd in 2029.",
      "He hasn't served this herd.",
    ]
    expect tab.is_visible("2 bulls are due to go")

    tab.click("Edit ranch")
    tab.type(css("select"), "As two-year-olds")
    tab.click("Save")
    expect tab.is_visible("1 bull is due to go")
  })
}

test "a bull's tile names five of his close kin among the sires, and counts the rest"
    with test_tabs {
  play(() => {
    ann = rancher("ann")
    atlas = outside_bull(ann, "Atlas", 2015)
    _ = working_bull(ann, "Boone", 2024, atlas)
    served(ann, outside_bull(ann, "Stray", 2015), 2019)
    (brothers, expected_rest) = each((5, List<Text>()), (7, ["And 2 more of his close kin."]))
    for i in 0..brothers { served(ann, outside_bull(ann, "B{i}", 2018, atlas), 2020) }

    lines = ann.open_tab("/").texts(css(".tile .bar"))
    expect lines[..5] == List.filled_by(
      5,
      i => Text("His half brother B{i} served this herd (2020). He could meet his nieces."),
    )
    expect lines[5..] == expected_rest
  })
}

test "the chart draws each sire's years, and those that his daughters breed in" with test_tabs {
  play(() => {
    ann = rancher("ann")
    atlas = outside_bull(ann, "Atlas", 2018)
    _ = working_bull(ann, "Boone", 2024, atlas)
    ann.send(Server.sires.add(atlas, Years { first_year: 2020, last_year: 2021 }))

    // The first column is 2020.
    tab = rancher("bo").open_tab("/ranches/{herd_of(ann).ranch.id}")
    expect tab.texts(css(".sire"))
      == ["Atlas 2020–2021 Father unknown", "Boone since 2024 Son of Atlas"]
    expect tab.attribute(css("li:first-child .served"), "style") == "grid-column: 1 / 3;"
    expect tab.attribute(css("li:first-child .daughters"), "style") == "grid-column: 3 / 12;"
    expect tab.attribute(css("li:last-child .served"), "style") == "grid-column: 5 / 9;"
    expect tab.attribute(css("li .overlap"), "style") == "grid-column: 7 / 9;"
    expect tab.attribute(css(".axis .now"), "style") == "grid-column: 8;"
  })
}

test "a rancher lists a leased bull, changes his years and takes him off again" with test_tabs {
  play(() => {
    _ = outside_bull(rancher("bo"), "Atlas", 2018)
    tab = rancher("ann").open_tab("/")
    tab.click("Add a sire")
    pick(tab, "Bull", "Atlas")
    tab.type("First year he served", "2017")
    tab.click("Add")
    expect tab.is_visible("Atlas wasn't born until 2018.")
    tab.type("First year he served", "2020")
    tab.click("Add")

    tab.click("Edit Atlas's years")
    tab.type("Last year he served", "2019")
    tab.click("Save")
    expect tab.is_visible("His last year can't be before his first.")
    tab.type("Last year he served", "2020")
    tab.click("Save")
    expect tab.texts(css(".sire")) == ["Atlas 2020 Father unknown"]

    tab.click("Edit Atlas's years")
    tab.click("He never served here")
    tab.click("Take him off")
    expect tab.is_visible("No sires are listed yet.")
  })
}

test "a sire is listed once, in years that have come, and only by his own herd's rancher" {
  play(() => {
    (ann, bo) = (rancher("ann"), rancher("bo"))
    atlas = working_bull(ann, "Atlas", 2024)
    years = Years { first_year: 2024, last_year: none }
    expect ann.send(Server.sires.add(atlas, years)) fails e and e.message.contains("already listed")
    expect bo.send(Server.sires.add(atlas, Years { ..years, last_year: 2028 })) fails e
      and e.message == "2028 hasn't come yet."
    expect bo.send(Server.sires.remove(atlas, Seen.of(years))) fails e and e.kind is :not_found
    expect bo.send(Server.bulls.record(NewBull {
      ..new_bull("Boone", 2020),
      last_year: 2024,
    })) fails e and e.field == "first_year"
  })
}
