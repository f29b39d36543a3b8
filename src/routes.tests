import extra/data_table
import server/scenarios { TestClient }
import ./association { Association, association }
import ./disputes
import ./helpers { dispute, herd_of, outside_bull, rancher, working_bull }
import ./herds
import ./keeping
import ./main { play }
import ./offered_bulls { offer }
import ./privacy { Query }
import ./ranches

with scenarios

// Whose sons a rancher's bulls are.
type Fathers = unknown | all_the_same | readers_nephews

// A reply that grew with the square of one herd would soon be too large to send, and that member
// could then shut everyone else out of a screen.
test "each further bull in another's herd adds no more to any reply than the last did" {
  set_time_limit(2m)
  (fathers, is_disputed) =
    (each(Fathers.unknown, :all_the_same, :readers_nephews), each(false, true))
  play(() => {
    Association { ann, boone, atlas, .. } = association()
    eve = rancher("eve")
    father_id: Text? = match fathers {
      :unknown => none
      :all_the_same => outside_bull(eve, "Rex", 2018)
      :readers_nephews => outside_bull(eve, "Rex", 2018, atlas)
    }

    // Eve adds six sires three times over, and proposes to trade each of them. She asks for as
    // many of Ann's past bulls.
    var queries = List<Query>(), sizes = List<List<Int>>()
    for number in 11..=28 {
      bull = offer(eve, working_bull(eve, "Bull {number}", 2024, father_id))
      eve.send(Server.keeping.take_in(outside_bull(ann, "Past {number}", 2015)))
      if is_disputed { _ = dispute(eve, bull.id) }
      trade_id = bull.propose_for(boone)
      if queries.is_empty() {
        queries = every_query(boone.id, herd_of(eve).ranch.id, bull.id, trade_id)
      }

      if number is 16 | 22 | 28 { sizes.push(queries.map(it => reply_size(ann, it))) }
    }

    // A count in a reply can gain a digit, once for each bull.
    too_fast = List
      .filled_by(queries.size, i => i)
      .filter(i => sizes[2][i] - sizes[1][i] > sizes[1][i] - sizes[0][i] + 18)
    expect too_fast.map(i => copy queries[i]) == []
  })
}

fn every_query(own_bull_id: Str, ranch_id: Str, bull_id: Str, trade_id: Str) -> List<Query> {
  [
    :my_name,
    :my_ranch,
    :my_herd,
    :herd(ranch_id),
    :herd_book(data_table.Query {}),
    :suggestions(""),
    :bull(bull_id),
    :matches(Text(own_bull_id)),
    :docket,
    :disputes_about(bull_id),
    :disputes_waiting,
    :requests,
    :requests_waiting,
    :trades,
    :trade(trade_id),
    :trades_waiting,
    :promises,
    :thread(trade_id),
  ]
}

// A new query won't compile until it has a case here. Add it to the list above too.
fn reply_size(member: TestClient, query: Query) -> Int {
  reply = match query {
    :my_name => member.post_call(Server.account.my_name())
    :my_ranch => member.post_call(Server.ranches.mine())
    :my_herd => member.post_call(Server.herds.mine())
    :herd(id) => member.post_call(Server.herds.show(id))
    :herd_book(asked) => member.post_call(Server.herd_book.list(asked))
    :suggestions(typed) => member.post_call(Server.herd_book.suggest(typed))
    :bull(id) => member.post_call(Server.bull_page.show(id))
    :matches(id) => member.post_call(Server.matches.find(id))
    :docket => member.post_call(Server.disputes.docket())
    :disputes_about(id) => member.post_call(Server.disputes.about(id))
    :disputes_waiting => member.post_call(Server.disputes.waiting())
    :requests => member.post_call(Server.requests.list())
    :requests_waiting => member.post_call(Server.requests.waiting())
    :trades => member.post_call(Server.trades.list())
    :trade(id) => member.post_call(Server.trades.show(id))
    :trades_waiting => member.post_call(Server.trades.waiting())
    :promises => member.post_call(Server.trades.promises())
    :thread(id) => member.post_call(Server.messages.thread(id))
  }

  expect reply.status() == 200
  reply.body.size
}
