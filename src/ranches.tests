import test_tabs { css, open_tab }
import server/scenarios { TestClient, anonymous }
import ./account { join_by_form, joined }
import ./helpers { rancher }
import ./main { play }

test "a newcomer sets up their ranch, and later renames it" with scenarios, test_tabs {
  play(() => {
    tab = open_tab("/")
    join_by_form(tab, "ann")
    tab.type("Ranch name", " ")
    tab.type("Nearest town", "Ely, Nevada")
    tab.click("Set up my ranch")
    expect tab.is_visible("Enter a name of up to 60 characters.")
    tab.type("Ranch name", "Bar K")
    tab.click("Set up my ranch")
    expect tab.texts(css("h1")) == ["Bar K"]

    tab.click("Edit ranch")
    tab.type("Ranch name", "Lazy K")
    tab.click("Save")
    expect tab.texts(css("h1")) == ["Lazy K"]
  })
}

test "a second tab can't set up the ranch again, and a visitor sees nothing" with scenarios {
  play(() => {
    again = Server.ranches.set_up(RanchDetails { name: "Other", place: "Elko" })
    expect rancher("ann").send(again) fails e and e.message == "You've already set up ann's ranch."
    expect anonymous().send(Server.ranches.mine()) fails e and e.kind is :signed_out
  })
}

test "signing out leads back to the welcome page" with scenarios, test_tabs {
  play(() => {
    tab = rancher("ann").open_tab("/")
    expect tab.texts(css("h1")) == ["ann's ranch"]
    tab.click("Your account")
    tab.click("Sign out")
    expect tab.texts(css("h1")) == ["Time to Trade Bulls"]
  })
}
