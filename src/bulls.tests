import test_tabs { BrowserTab, css, role }
import extra/data_table { Query }
import server/scenarios { TestClient }
import ./account { joined }
import ./helpers { new_bull, outside_bull, pick, rancher }
import ./main { play }
import ./herd_book

with scenarios

fn start_form(tab: BrowserTab, name: Str, born: Str) {
  tab.visit("/new-bull")
  tab.type("Name", name)
  tab.type("Number", "{name}-1")
  tab.type("Breed", "Hereford")
  tab.type("Year of birth", born)
}

test "a rancher records a bull with a father who is new, listed or unknown" with test_tabs {
  play(() => {
    tab = rancher("ann").open_tab("/")
    start_form(tab, "Boone", "2021")
    tab.click("Not in it yet")
    tab.type("Father's name", "Atlas")
    tab.type("Father's number", "Atlas-1")
    tab.type("Father's breed", "Angus")
    tab.type("Father's year of birth", "2016")
    tab.click("Record him")

    start_form(tab, "Cash", "2024")
    pick(tab, "Father", "Boone")
    tab.click("Record him")

    start_form(tab, "Drifter", "2019")
    tab.click("Unknown")
    tab.click("He's on my ranch now")
    tab.click("Record him")

    tab.visit("/bulls")
    expect tab.texts(css("tbody tr")) == [
      "Atlas Atlas-1 Angus 2016 Unknown On no member's ranch",
      "Boone Boone-1 Hereford 2021 Atlas ann's ranch On the ranch",
      "Cash Cash-1 Hereford 2024 Boone ann's ranch On the ranch",
      "Drifter Drifter-1 Hereford 2019 Unknown On no member's ranch",
    ]
  })
}

test "a father who is too young is refused in plain words, and the typing stays" with test_tabs {
  play(() => {
    ann = rancher("ann")
    _ = outside_bull(ann, "Atlas", 2021)
    tab = ann.open_tab("/")
    start_form(tab, "Boone", "2021")
    pick(tab, "Father", "Atlas")
    tab.click("Record him")
    expect tab.is_visible(
      "Atlas was born in 2021, so he can't be the father of a bull born in 2021."
    )
    expect tab.value("Name") == "Boone"
  })
}

test "a number that's just a name is told that it needs a digit" with test_tabs {
  play(() => {
    tab = rancher("ann").open_tab("/")
    start_form(tab, "Boone", "2021")
    tab.type("Number", "Boone")
    tab.click("Unknown")
    tab.click("Record him")
    expect tab.is_visible("A number needs at least one digit.")
  })
}

test "a number is only refused for a limit that it breaks" with test_tabs {
  (length, has_digit) = (each(1, 30, 31), each(true, false))
  play(() => {
    tab = rancher("ann").open_tab("/")
    start_form(tab, "Boone", "2021")
    tab.type("Number", "é".repeat(length - 1) + if has_digit { "7" } else { "B" })
    tab.click("Unknown")
    tab.click("Record him")
    screen = tab.screen()
    expect screen.contains("up to 30") == (length > 30)
    expect screen.contains("at least one digit") == (length <= 30 and not has_digit)
    expect screen.contains("He's in the herd book.") == (length <= 30 and has_digit)
  })
}

test "a bull can't be recorded twice, however his number is written" {
  play(() => {
    _ = outside_bull(rancher("ann"), "Atlas", 2016)
    twin = NewBull { ..new_bull("Other", 2020), number: each("Atlas-1", " ATLAS 1", "atlas#1") }
    expect rancher("bo").send(Server.bulls.record(twin)) fails e
      and e.message == "Atlas is already in the herd book with that number."
  })
}

test "numbers that differ by a letter are two bulls, in any script" {
  play(() => {
    ann = rancher("ann")
    (first, second, first_again) =
      each(("Ж-1", "Б-1", "ж 1"), ("ΑΒ12", "12", "αβ/12"), ("黒7", "茶7", "黒\u{3164}7"))
    for number in [first, second] {
      _ = ann.send(Server.bulls.record(NewBull {
        ..new_bull("Atlas", 2020),
        number: BullNumber(number),
      }))
    }

    twin = NewBull { ..new_bull("Other", 2020), number: BullNumber(first_again) }
    expect ann.send(Server.bulls.record(twin)) fails e and e.field == "number"
  })
}

test "a refused bull leaves nothing behind, not even his new father" {
  play(() => {
    ann = rancher("ann")
    father = UnlistedFather { name: "Atlas", number: "Boone-1", breed: "Angus", born: 2010 }
    same_number = NewBull { ..new_bull("Boone", 2020), father: :unlisted(father) }
    expect ann.send(Server.bulls.record(same_number)) fails e and e.field == "number"
    expect ann.send(Server.bulls.record(new_bull("Boone", 2028))) fails e
      and e.message == "2028 hasn't come yet."
    expect ann.send(Server.bulls.record(new_bull("Boone", 2020, "nobody"))) fails e
      and e.kind is :invalid
    expect joined("bo").send(Server.bulls.record(new_bull("Boone", 2020))) fails e
      and e.message == "Set up your ranch first."
    expect ann.send(Server.herd_book.list(Query {})).total == 0
  })
}

test "the picker finds a bull by the longest name and number, to their last characters" {
  play(() => {
    (ann, name) = (rancher("ann"), BullName("🐂".repeat(60)))
    numbers = [1, 2].map(digit => BullNumber("{"🐄".repeat(29)}{digit}"))
    for number in numbers {
      _ = ann.send(Server.bulls.record(NewBull { ..new_bull("Atlas", 2020), name, number }))
    }

    found = ann.send(Server.herd_book.suggest("{name} · {numbers[1]}"))
    expect found.map(it => it.number) == [numbers[1]]
  })
}

fn listed(member: TestClient, query: Query) -> List<Text> {
  member.send(Server.herd_book.list(query)).rows.map(row => row.name)
}

test "the herd book is searched, filtered and sorted" {
  play(() => {
    ann = rancher("ann")
    atlas = outside_bull(ann, "atlas", 2016)
    _ = ann.send(Server.bulls.record(new_bull("Boone", 2024, atlas)))
    _ = outside_bull(ann, "Cash", 2020)
    expect listed(ann, Query {}) == ["atlas", "Boone", "Cash"]
    expect listed(ann, Query { sort: "-born" }) == ["Boone", "Cash", "atlas"]
    expect listed(ann, Query { search: "Atlas" }) == ["atlas", "Boone"]
    expect listed(ann, Query { search: "cash1" }) == ["Cash"]
    expect listed(ann, Query { filter: "standing:away" }) == ["atlas", "Cash"]
  })
}
