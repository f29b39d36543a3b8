// Requests to take in a bull: those that the reader can answer, and their own.
import icons { Icon }
import widgets/dialog
import widgets/relative_time { RelativeTime }
import ../../src/requests { OwnRequest, RequestToAnswer }
import ./bull_parts { BullHeading, RanchName }
import ./layout { Shell }

view RequestsScreen() at "/requests" in Shell {
  live lists = await Server.requests.list()

  <title>"Requests"</title>
  <hgroup>
    <h1>"Requests to take in a bull"</h1>
    <p>"A bull who is on no ranch only gets a new keeper if his keeper or a secretary approves."</p>
  </hgroup>
  if @lists.to_answer.is_empty() {
    <div class="empty">
      <Icon name={icons.inbox}/><p>"No request is waiting for your answer."</p>
    </div>
  }
  <div class="two-columns docket">
    for request in @lists.to_answer { <RequestCard request={request}/> }
  </div>
  if not @lists.own.is_empty() {
    <section>
      <h2>"Your requests"</h2>
      <ul class="list own-requests">
        for request in @lists.own { <OwnRequestRow request={request}/> }
      </ul>
    </section>
  }
}

view RequestCard(request: RequestToAnswer) {
  live what = "{request.ranch.name}'s request for {request.bull.name}"

  <article class="card stack request">
    <BullHeading bull={request.bull}/>
    <div>
      <p class="asking">
        <RanchName ranch={request.ranch}/> " in {request.ranch.place} asks to take him in."
      </p>
      <small class="muted">
        "{request.asker}, " <RelativeTime at={request.at} is_past={true}/>
      </small>
    </div>
    <div class="row">
      <button
        aria-label="Approve {@what}"
        on.click={
          question = "Is {request.bull.name} on {request.ranch.name} now?"
          detail = "{request.asker} will become his keeper, and can then change his record."
          if await dialog.confirm(question, detail, accept: "Approve") {
            await Server.requests.approve(request.id)
          }
        }
      >
        "Approve"
      </button>
      <button aria-label="Refuse {@what}" on.click={await Server.requests.refuse(request.id)}>
        "Refuse"
      </button>
    </div>
  </article>
}

view OwnRequestRow(request: OwnRequest) {
  <li>
    <div>
      if request.bull_id is some(id) {
        <a href="/bulls/{id}">{request.bull_name}</a>
      } else {
        {request.bull_name}
      }
      <p>{request.ending else "Waiting for his keeper or a secretary."}</p>
      <small>"Asked " <RelativeTime at={request.at} is_past={true}/></small>
    </div>
    if request.ending is none {
      <button
        class="ghost"
        aria-label="Withdraw your request for {request.bull_name}"
        on.click={await Server.requests.withdraw(request.id)}
      >
        "Withdraw"
      </button>
    }
  </li>
}
