// The email that tells a rancher what has become of a trade, since few will open the page daily.
import json { Json }
import smtp
import server/backend { Tx }
import server/jobs
import server/mail
import ./mail_settings { Mailer }
import ./records { Trade }
import ./state { State, database }

// A sentence is the lead, the other ranch's name, the verb, and then the bulls.
pub table News | subject: Str                      | lead: Str          | verb: Str {
  proposed     | "A ranch has proposed a trade"    | ""                 | "has proposed a trade"
  accepted     | "Your trade was accepted"         | ""                 | "has accepted your trade"
  declined     | "Your trade was declined"         | ""                 | "has declined your trade"
  confirmed    | "A handover was confirmed"        | ""                 | "has confirmed the handover"
  completed    | "Your trade has been made"        | ""                 | "has confirmed too, so the trade is made"
  called_off   | "Your trade was called off"       | ""                 | "has called off the trade"
  wrote        | "A message about your trade"      | ""                 | "has written about the trade"
  fell_through | "Your trade has fallen through"   | "Your trade with " | "has fallen through"
  unconfirmed  | "Please confirm your trade again" | "Your trade with " | "needs your confirmation again, after a new dispute"
}

// It never quotes a message or a reason, since those are private to the app.
data Notice { rancher_id: Text, trade_id: Text, subject: Text, sentence: Text }
Notice is Json { is_saved = true }

data Notices {}

Notices is jobs.Queue {
  name = "notices"
  Value = Notice
}

// These are never given up on, since a rancher who hasn't heard may set out with the trailer.
data Warnings {}

Warnings is jobs.Queue {
  name = "warnings"
  Value = Notice
}

// The email is queued in the same transaction, so it's only sent if the change is saved.
pub fn tell(db: State, edit tx: Tx, rancher_id: Str, trade_id: Str, news: News) {
  Notices {}.add(edit tx, rancher_id, notice(db, rancher_id, trade_id, news))
}

// state.stet calls this in every change, so no mutation has to remember to.
pub fn warn_of_setbacks(before: State, after: State, edit tx: Tx) {
  _ = after.trades.all_changes(before.trades, (id, old_trade, new_trade) => {
    (some(was), some(trade)) = (old_trade, new_trade) else return true
    for rancher_id in [was.proposer.ranch_id, was.recipient.ranch_id] {
      news = setback(was, trade, rancher_id) else continue
      Warnings {}.add(edit tx, rancher_id, notice(after, rancher_id, id, news))
    }

    true
  })
}

// Any ending that its ranchers didn't choose counts, including one that's added later.
fn setback(was: Trade, trade: Trade, ranch_id: Str) -> News? {
  if was.status is not :agreed { return none }
  match trade.status {
    :agreed if was.is_confirmed_by(ranch_id) and not trade.is_confirmed_by(ranch_id) => :unconfirmed
    :agreed | :completed | :called_off(_, _) => none
    else => :fell_through
  }
}

fn notice(db: State, rancher_id: Str, trade_id: Str, news: News) -> Notice {
  trade = db.trades.get(trade_id) else panic("the caller has just used it")
  (mine, theirs) = trade.sides_for(rancher_id)
  bulls: Text = "{db.bull(mine.bull_id).name} for {db.bull(theirs.bull_id).name}"
  sentence: Text = "{news.lead}{db.ranch(theirs.ranch_id).name} {news.verb}: {bulls}."
  Notice { rancher_id, trade_id, subject: news.subject, sentence }
}

// These run until the server stops. account_mail.stet logs what's wrong with the settings, if
// anything.
pub fn send_notices() {
  (mailer, site_url) = (mail_settings.mailer(), mail_settings.site_url()) catch _ { return }
  Notices {}.run_calls(database, :one_peer, job => send(mailer, site_url, job))
}

pub fn send_warnings() {
  (mailer, site_url) = (mail_settings.mailer(), mail_settings.site_url()) catch _ { return }
  options = jobs.Options { give_up: :not_ever }
  Warnings {}.run_calls(database, :one_peer, job => send(mailer, site_url, job), options: options)
}

// If this fails, it's called again later.
fn send(mailer: Mailer, site_url: Href, job: jobs.Job<Notice>) {
  member = database.members().get(job.value.rancher_id) else return
  if member.disabled { return }

  address = smtp.Address.parse_international(member.name) else return
  link: Href = "{site_url}/trades/{job.value.trade_id}"
  message = smtp.Mail {
    sender: smtp.Mailbox { name: "Time to Trade Bulls", address: mailer.sender },
    to: [smtp.Mailbox { name: "", address }],
    subject: job.value.subject,
    text: "{job.value.sentence}\n\n{link}\n",
  }

  jobs.require_sent(mail.try_send_smtp(mailer.relay, job.idempotency_key, message))
}
