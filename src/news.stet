// The mail that tells people when a chain needs them. It has a link and no names or sizes, since
// other people may read a student's mail.
import error
import json { Json }
import smtp
import server/backend { Tx }
import server/jobs
import server/mail
import ./mail_settings { Mailer }
import ./state { database }

pub table News   | subject: Str                        | advice: Str {
  step_to_answer | "There's a pair of spikes for you"  | "Have a look, and say yes or no"
  all_agreed     | "A chain is ready for its handover" | "Everyone has agreed. Plan it here"
  meeting_set    | "Your handover has a new time"      | "See when and where"
  meeting_off    | "Your handover is off"              | "Its chain was called off. See what's next"
}

pub News is Json

data Notice { news: News, user_id: Text, chain_id: Text }

Notice is Json { is_saved = true }

data Notices {}

Notices is jobs.Queue {
  name = "news"
  Value = Notice
}

// The mail is saved with the change, so it's sent only if that is.
pub fn tell(edit tx: Tx, user_ids: [Text], news: News, chain_id: Str) {
  for user_id in user_ids {
    Notices {}.add(edit tx, user_id, Notice { news, user_id, chain_id })
  }
}

// Sends the mail until the server stops. account_mail.stet logs what's wrong with the settings.
pub fn send_all() {
  (mailer, site_url) = (mail_settings.mailer(), mail_settings.site_url()) catch _ { return }
  Notices {}.run_calls(database, :one_peer, job => send(mailer, site_url, job))
}

// If this fails, it's called again later, by when the news may be out of date.
fn send(mailer: Mailer, site_url: Href, job: jobs.Job<Notice>) {
  Notice { news, user_id, chain_id } = job.value
  if news is not :meeting_off and not database.state().is_open(chain_id) { return }
  member = database.members().get(user_id) else return
  if member.disabled { return }

  address =
    smtp.Address.parse_international(member.name) else fail jobs.give_up(error.other("bad address"))
  message = smtp.Mail {
    sender: smtp.Mailbox { name: "Spikes Down the Line", address: mailer.sender },
    to: [smtp.Mailbox { name: "", address }],
    subject: news.subject,
    text: "{news.subject}.\n\n{news.advice}: {site_url}\n",
  }

  with mail.Transport = mailer.relay {
    jobs.require_sent(mail.try_send(job.idempotency_key, message))
  }
}
