// What a trade's two ranches say to each other.
import calls
import server/backend { Now, Tx, User }
import server/private_rows { Private }
import ./access
import ./account
import ./notices
import ./records { Message, MessageText }
import ./state { State }

pub data Thread { messages: List<ShownMessage>, is_open: Bool }
pub data ShownMessage { key id: Text, author: Text, is_mine: Bool, at: Moment, text: Text }

export query thread(user: User, db: State, now: Now, trade_id: Text) -> Thread {
  claim if succeeds {
    db.trades.row(trade_id) is some(it)
      and (it.proposer.ranch_id == user.id or it.recipient.ranch_id == user.id)
  }

  Thread {
    messages: access.messages(db, user.id, trade_id).map(((id, message)) => ShownMessage {
      id,
      author: account.name_of(db, message.author_id),
      is_mine: message.author_id == user.id,
      at: message.at,
      text: message.text,
    }),
    is_open: access.trade(db, user.id, trade_id).takes_messages(now),
  }
}

export mutation send(edit db: State, edit tx: Tx, trade_id: Text, text: MessageText) {
  trade = access.trade(db, tx.user_id, trade_id)
  if not trade.takes_messages(tx.now) {
    fail calls.invalid("This proposal has ended, so your message wasn't sent.")
  }

  // Several messages in a row bring just one email.
  if access.messages(db, tx.user_id, trade_id).last()?.1.author_id != tx.user_id {
    notices.tell(db, edit tx, trade.sides_for(tx.user_id).1.ranch_id, trade_id, :wrote)
  }

  message = Message { author_id: tx.user_id, at: tx.now, text }
  db.messages.insert((trade_id, tx.new_id()), Private(trade_id, message))
}
