// The email that tells a rancher what the other ranch has done, since few will open the page daily.
import json { Json }
import smtp
import server/backend { Tx }
import server/jobs
import server/mail
import ./mail_settings { Mailer }
import ./state { State, database }

pub table News | subject: Str                   | verb: Str {
  proposed     | "A ranch has proposed a trade" | "has proposed a trade"
  accepted     | "Your trade was accepted"      | "has accepted your trade"
  declined     | "Your trade was declined"      | "has declined your trade"
  confirmed    | "A handover was confirmed"     | "has confirmed the handover"
  completed    | "Your trade has been made"     | "has confirmed too, so the trade is made"
  called_off   | "Your trade was called off"    | "has called off the trade"
  wrote        | "A message about your trade"   | "has written about the trade"
}

// It never quotes a message or a reason, since those are private to the app.
data Notice { rancher_id: Text, trade_id: Text, subject: Text, sentence: Text }
Notice is Json { is_saved = true }

data Notices {}

Notices is jobs.Queue {
  name = "notices"
  Value = Notice
}

// The email is queued in the same transaction, so it's only sent if the change is saved.
pub fn tell(db: State, edit tx: Tx, rancher_id: Str, trade_id: Str, news: News) {
  trade = db.trades.get(trade_id) else panic("the caller has just used it")
  (mine, theirs) = trade.sides_for(rancher_id)
  bulls: Text = "{db.bull(mine.bull_id).name} for {db.bull(theirs.bull_id).name}"
  sentence: Text = "{db.ranch(theirs.ranch_id).name} {news.verb}: {bulls}."
  Notices {}.add(edit tx, rancher_id, Notice {
    rancher_id,
    trade_id,
    subject: news.subject,
    sentence,
  })
}

// Runs until the server stops. account_mail.stet logs what's wrong with the settings, if anything.
pub fn send_all() {
  (mailer, site_url) = (mail_settings.mailer(), mail_settings.site_url()) catch _ { return }
  Notices {}.run_calls(database, :one_peer, job => send(mailer, site_url, job))
}

// If this fails, it's called again later.
fn send(mailer: Mailer, site_url: Href, job: jobs.Job<Notice>) {
  member = database.members().get(job.value.rancher_id) else return
  if member.disabled { return }

  address = smtp.Address.parse_international(member.name) else return
  link: Href = "{site_url}/trades/{job.value.trade_id}"
  message = smtp.Mail {
    sender: smtp.Mailbox { name: "Time to Trade Bulls", address: mailer.sender },
    to: [smtp.Mailbox { name: "", address }],
    subject: job.value.subject,
    text: "{job.value.sentence}\n\n{link}\n",
  }

  jobs.require_sent(mail.try_send_smtp(mailer.relay, job.idempotency_key, message))
}
