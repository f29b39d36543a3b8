import test_tabs { css }
import server/scenarios
import ./helpers { outside_bull, rancher, served, working_bull }
import ./main { play }

with scenarios, test_tabs

test "a bull's page shows his family, and the herds that he has served in order" {
  play(() => {
    (ann, bo) = (rancher("ann"), rancher("bo"))
    atlas = outside_bull(ann, "Atlas", 2015, outside_bull(ann, "Zeus", 2010))
    boone = working_bull(ann, "Boone", 2022, atlas)
    _ = (outside_bull(bo, "Drifter", 2023, atlas), outside_bull(bo, "Cash", 2019, atlas))
    _ = outside_bull(bo, "Ember", 2024, boone)
    served(bo, boone, 2021)

    tab = ann.open_tab("/bulls")
    tab.click("Boone")
    expect tab.texts(css(".family dd"))
      == ["Zeus 2010", "Atlas 2015", "Boone 2021 Cash 2019 Drifter 2023", "Ember 2024"]
    expect tab.texts(css(".herds-served li")) == ["bo's ranch 2021", "ann's ranch since 2022"]
    expect tab.count(css(".prospect")) == 0

    tab.visit("/bulls/nobody")
    expect tab.is_visible("That bull isn't in the herd book.")
  })
}

test "any bull's page says how he would suit the reader's herd" {
  play(() => {
    (ann, bo) = (rancher("ann"), rancher("bo"))
    zeus = outside_bull(ann, "Zeus", 2010)
    atlas = outside_bull(ann, "Atlas", 2015, zeus)
    boone = working_bull(ann, "Boone", 2022, atlas)
    tab = bo.open_tab("/bulls/{boone}")
    expect tab.texts(css(".findings li"))
      == ["This herd has listed no sires, so there's nothing to check him against."]

    served(bo, zeus, 2012)
    served(bo, outside_bull(bo, "Stray", 2012), 2014)
    served(bo, outside_bull(bo, "Cash", 2019, atlas), 2021)
    tab.reload()
    expect tab.is_visible("Ruled out")
    expect tab.texts(css(".findings li")) == [
      "His half brother Cash served this herd (2021). He could meet his nieces.",
      "His grandfather Zeus served this herd (2012). He could meet his aunts.",
      "The fathers of this herd's sires Zeus and Stray are unknown.",
    ]
  })
}

test "the page has the right words for every kind of relative" {
  play(() => {
    ann = rancher("ann")
    grandfather = outside_bull(ann, "Atlas", 2000, outside_bull(ann, "Zeus", 1995))
    (father, uncle) =
      (outside_bull(ann, "Boone", 2005, grandfather), outside_bull(ann, "Cash", 2005, grandfather))
    (himself, brother) =
      (outside_bull(ann, "Drifter", 2010, father), outside_bull(ann, "Ember", 2010, father))
    (cousin, son) =
      (outside_bull(ann, "Flint", 2010, uncle), outside_bull(ann, "Gus", 2015, himself))
    (nephew, grandson) =
      (outside_bull(ann, "Hank", 2015, brother), outside_bull(ann, "Ike", 2020, son))
    for sire in [grandfather, father, uncle, himself, brother, cousin, son, nephew, grandson] {
      served(ann, sire, 2022)
    }

    tab = ann.open_tab("/bulls/{himself}")
    expect tab.count(css(".findings .bar")) == 4
    expect tab.texts(css(".findings li")) == [
      "His father Boone served this herd (2022). He could meet his half sisters.",
      "He himself served this herd (2022). He could meet his own daughters.",
      "His half brother Ember served this herd (2022). He could meet his nieces.",
      "His son Gus served this herd (2022). He could meet his granddaughters.",
      "His grandfather Atlas served this herd (2022). He could meet his aunts.",
      "His uncle Cash served this herd (2022). He could meet his cousins.",
      "His cousin Flint served this herd (2022). He could meet his cousins.",
      "His nephew Hank served this herd (2022). He could meet his great-nieces.",
      "His grandson Ike served this herd (2022). He could meet his great-granddaughters.",
    ]
  })
}

test "a rancher is warned of a bull on their ranch whose kin has served there" {
  play(() => {
    ann = rancher("ann")
    atlas = outside_bull(ann, "Atlas", 2015)
    served(ann, atlas, 2019)
    _ = (working_bull(ann, "Boone", 2026, atlas), working_bull(ann, "Cash", 2026))
    expect ann.open_tab("/").texts(css(".tile .findings li"))
      == ["His father Atlas served this herd (2019). He could meet his half sisters."]
  })
}
