import test_tabs { css }
import server/scenarios
import ./bulls { outside_bull }
import ./herds { served, working_bull }
import ./main { play }
import ./ranches { rancher }

with scenarios, test_tabs

test "a bull's page shows his family, and the herds that he has served in order" {
  play(() => {
    (ann, bo) = (rancher("ann"), rancher("bo"))
    atlas = outside_bull(ann, "Atlas", 2015, outside_bull(ann, "Zeus", 2010))
    boone = working_bull(ann, "Boone", 2022, atlas)
    _ = (outside_bull(bo, "Drifter", 2023, atlas), outside_bull(bo, "Cash", 2019, atlas))
    _ = outside_bull(bo, "Ember", 2024, boone)
    served(bo, boone, 2021)

    tab = ann.open_tab("/bulls")
    tab.click("Boone")
    expect tab.texts(css(".family dd"))
      == ["Zeus 2010", "Atlas 2015", "Boone 2021 Cash 2019 Drifter 2023", "Ember 2024"]
    expect tab.texts(css(".herds-served li")) == ["bo's ranch 2021", "ann's ranch since 2022"]
    expect tab.count(css(".prospect")) == 0

    tab.visit("/bulls/nobody")
    expect tab.is_visible("That bull isn't in the herd book.")
  })
}

test "any bull's page says how he would suit the reader's herd" {
  play(() => {
    (ann, bo) = (rancher("ann"), rancher("bo"))
    zeus = outside_bull(ann, "Zeus", 2010)
    atlas = outside_bull(ann, "Atlas", 2015, zeus)
    boone = working_bull(ann, "Boone", 2022, atlas)
    tab = bo.open_tab("/bulls/{boone}")
    expect tab.texts(css(".findings li"))
      == ["This herd has listed no sires, so there's nothing to check him against."]

    served(bo, zeus, 2012)
    served(bo, outside_bull(bo, "Stray", 2012), 2014)
    served(bo, outside_bull(bo, "Cash", 2019, atlas), 2021)
    tab.reload()
    expect tab.is_visible("Ruled out")
    expect tab.texts(css(".findings li")) == [
      "His half brother Cash served this herd (2021). He could meet his nieces.",
      "His grandfather Zeus served this herd (2012). He could meet his aunts.",
      "The fathers of this herd's sires Zeus and Stray are unknown.",
    ]
  })
}

test "a rancher is warned of a bull on their ranch whose kin has served there" {
  play(() => {
    ann = rancher("ann")
    atlas = outside_bull(ann, "Atlas", 2015)
    served(ann, atlas, 2019)
    _ = (working_bull(ann, "Boone", 2026, atlas), working_bull(ann, "Cash", 2026))
    expect ann.open_tab("/").texts(css(".tile .findings li"))
      == ["His father Atlas served this herd (2019). He could meet his half sisters."]
  })
}
