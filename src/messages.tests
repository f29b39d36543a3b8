import test_tabs { css }
import server/scenarios { becomes_true }
import ./account { signed_in }
import ./association { Association, association }
import ./helpers { accept_trade, confirm_trade }
import ./main { play }
import ./trading

with scenarios

test "two ranches talk a trade over, and go on once it's made" with test_tabs {
  play(() => {
    Association { ann, bo, boone, cash, .. } = association()
    id = boone.propose_for(cash)
    tab = ann.open_tab("/trades/{id}")
    tab.type("Message", "Has he been tested?")
    tab.click("Send")
    accept_trade(bo, id)
    boone.confirm_first(cash, id)
    confirm_trade(bo, id)
    bo.send(Server.messages.send(id, "Yes. I can haul on Friday."))

    expect becomes_true(
      15s,
      () => tab.texts(css(".message p")) == ["Has he been tested?", "Yes. I can haul on Friday."],
    )
    expect tab.texts(css(".mine p")) == ["Has he been tested?"] and tab.value("Message") == ""
  })
}

test "nobody else reads or writes them, and a declined proposal takes no more" {
  play(() => {
    Association { ann, bo, cy, boone, cash, .. } = association()
    id = boone.propose_for(cash)
    for outsider in [cy, signed_in("admin")] {
      expect outsider.send(Server.messages.thread(id)) fails e and e.kind is :not_found
      expect outsider.send(Server.messages.send(id, "Hello")) fails e and e.kind is :not_found
    }

    bo.send(Server.trading.decline(id))
    expect ann.send(Server.messages.send(id, "Please?")) fails e and e.message.contains("has ended")
  })
}
