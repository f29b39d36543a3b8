// The messages under a trade.
import icons { Icon }
import widgets/relative_time { RelativeTime }
import ../../src/messages { Thread }
import ../../src/trades { TradeView }

pub view Conversation(trade: TradeView, thread: Thread) {
  if thread.is_open or not thread.messages.is_empty() {
    <section class="conversation">
      <hgroup>
        <h2>"Messages"</h2>
        <p><Icon name={icons.lock}/>" Only you and {trade.their_ranch.name} can read these."</p>
      </hgroup>
      for message in thread.messages {
        <article class="message" class.mine={message.is_mine}>
          <small class="muted">
            "{message.author}, " <RelativeTime at={message.at} is_past={true}/>
          </small>
          <p>{message.text}</p>
        </article>
      }
      if thread.is_open { <MessageForm trade_id={trade.id}/> }
    </section>
  }
}

view MessageForm(trade_id: Text) {
  <form
    on.submit={
      await Server.messages.send(trade_id, form)
      form.reset()
    }
  >
    <textarea
      name="text"
      aria-label="Message"
      placeholder="Swap phone numbers, ask about health tests, or plan the hauling."
      required
    ></textarea>
    <button>"Send"</button>
  </form>
}
