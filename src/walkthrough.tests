// Follows the example in README.md, press by press. Change them together.
import test_tabs { BrowserTab, css, open_tab }
import server/scenarios { checkpoint, wait }
import ./account { mailed_code }
import ./main { play }

with scenarios, test_tabs

test "README.md's example goes from an empty server to a trade that's made" {
  play(() => {
    (ann, bo) = (join("Ann", "Bar K"), join("Bo", "Lazy B"))
    record_and_offer(ann, "Boone", 101, "Atlas", 100)
    record_and_offer(bo, "Cash", 201, "Zeus", 200)

    ann.click(css("nav a", text: "Matches"))
    expect ann.texts(css(".match h3, .match .badge")) == ["Cash", "No kin on record"]
    ann.click("Propose Boone for Cash")
    ann.click("Send the proposal")

    open_trade(bo, "Cash for Boone")
    bo.click("Accept")
    bo.click("Agree to the trade")

    record_passes(ann, "Boone")
    record_passes(bo, "Cash")
    for (tab, title) in [(ann, "Boone for Cash"), (bo, "Cash for Boone")] {
      open_trade(tab, title)
      tab.click("Confirm the handover")
      tab.click("Confirm")
    }

    expect bo.is_visible("This trade has been made, and both bulls have changed hands.")
    for tab in [ann, bo] { tab.click("My herd") }
    expect ann.texts(css(".tile h3")) == ["Cash"] and bo.texts(css(".tile h3")) == ["Boone"]
  })
}

fn join(name: Str, ranch: Str) -> BrowserTab {
  (tab, since) = (open_tab("/", browser: name), checkpoint())
  tab.click("Create an account")
  tab.type("Email", "{name.lower_ascii()}@example.com")
  tab.type("Name", name)
  tab.type("Password", "try-the-exchange")
  tab.click("Join")
  tab.type("Code", mailed_code(name, since))
  tab.click("Join")
  tab.type("Ranch name", ranch)
  tab.type("Nearest town", "Ely")
  tab.click("Set up my ranch")
  tab
}

fn record_and_offer(tab: BrowserTab, name: Str, number: Int, father: Str, fathers_number: Int) {
  tab.click("Record a bull")
  tab.type("Name", name)
  tab.type("Number", "{number}")
  tab.type("Breed", "Angus")
  tab.type("Year of birth", "2022")
  tab.click("Not in it yet")
  tab.type("Father's name", father)
  tab.type("Father's number", "{fathers_number}")
  tab.type("Father's breed", "Angus")
  tab.type("Father's year of birth", "2014")
  tab.type("First year he served", "2024")
  tab.click("Record him")
  tab.click("Offer {name} for trade")
}

fn record_passes(tab: BrowserTab, bull: Str) {
  tab.click("My herd")
  tab.click(css(".tile h3 a", text: bull))
  for kind in ["Trich", "Breeding soundness"] {
    tab.click("Record a test")
    tab.click(kind)
    tab.click("Passed")
    tab.type("Date of the test", "2027-02-28")  // That's yesterday.
    tab.type("Vet's name", "Dr. Lee")
    tab.click("Save the test")
  }
}

fn open_trade(tab: BrowserTab, title: Str) {
  wait(15s)
  tab.click(css("nav a[href='/trades']"))
  tab.click(title)
}
