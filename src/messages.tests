import test_tabs { css }
import server/scenarios { becomes_true }
import ./account { signed_in }
import ./helpers { rancher }
import ./main { play }
import ./trading { trader }

with scenarios

test "two ranches talk a trade over, and go on once it's made" with test_tabs {
  play(() => {
    (ann, bo) = (trader("ann", "Boone"), trader("bo", "Cash"))
    id = ann.propose_to(bo)
    tab = ann.client.open_tab("/trades/{id}")
    tab.type("Message", "Has he been tested?")
    tab.click("Send")
    bo.client.send(bo.acceptance(id))
    ann.confirm_first(bo, id)
    bo.confirm(id)
    bo.client.send(Server.messages.send(id, "Yes. I can haul on Friday."))

    expect becomes_true(
      15s,
      () => tab.texts(css(".message p")) == ["Has he been tested?", "Yes. I can haul on Friday."],
    )
    expect tab.texts(css(".mine p")) == ["Has he been tested?"] and tab.value("Message") == ""
  })
}

test "nobody else reads or writes them, and a declined proposal takes no more" {
  play(() => {
    (ann, bo) = (trader("ann", "Boone"), trader("bo", "Cash"))
    id = ann.propose_to(bo)
    for outsider in [rancher("cy"), signed_in("admin")] {
      expect outsider.send(Server.messages.thread(id)) fails e and e.kind is :not_found
      expect outsider.send(Server.messages.send(id, "Hello")) fails e and e.kind is :not_found
    }

    bo.client.send(Server.trading.decline(id))
    expect ann.client.send(Server.messages.send(id, "Please?")) fails e
      and e.message.contains("has ended")
  })
}
