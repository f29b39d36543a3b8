// What a trade's two ranches say to each other.
import calls
import server/backend { Now, Tx, User }
import server/private_rows { Private }
import ./access
import ./account
import ./notices
import ./older_data
import ./records { Message, MessageText, Trade }
import ./state { State }

pub data Thread { messages: List<ShownMessage>, is_open: Bool }
pub data ShownMessage { key id: Text, author: Text, is_mine: Bool, at: Moment, text: Text }

export query thread(user: User, db: State, now: Now, trade_id: Text) -> Thread {
  claim if succeeds {
    db.trades.row(trade_id) is some(it)
      and (it.proposer.ranch_id == user.id or it.recipient.ranch_id == user.id)
  }

  Thread {
    messages: access.messages(db, user.id, trade_id).map(((id, message)) => ShownMessage {
      id,
      author: account.name_of(db, message.author_id),
      is_mine: message.author_id == user.id,
      at: message.at,
      text: message.text,
    }),
    is_open: takes_messages(access.trade(db, user.id, trade_id), now),
  }
}

export mutation send(edit db: State, edit tx: Tx, trade_id: Text, text: MessageText) {
  trade = access.trade(db, tx.user_id, trade_id)
  if not takes_messages(trade, tx.now) {
    fail calls.invalid("This proposal has ended, so your message wasn't sent.")
  }

  // Several messages in a row bring just one email.
  if access.messages(db, tx.user_id, trade_id).last()?.1.author_id != tx.user_id {
    notices.tell(db, edit tx, trade.sides_for(tx.user_id).1.ranch_id, trade_id, :wrote)
  }

  message = Message { author_id: tx.user_id, at: tx.now, text }
  db.messages.insert((trade_id, tx.new_id()), Private(trade_id, message))
}

// Once it has been agreed, its ranchers may need to reach each other, however it ends.
pub fn takes_messages(trade: Trade, now: Moment) -> Bool {
  trade.is_live(now) or trade.was_agreed or older_data.was_made_on_acceptance(trade)
}
