// Sends the emails about handovers. They name no chain and no time, so their order is all that a
// reader has to go by. A queue's jobs run in any order, so each person has just one, which sends
// the first email in their outbox and then adds the job for the next.
import server/backend { Tx }
import server/jobs
import server/mail
import server/rules { no_caller }
import ./mail_settings { Mailer }
import ./news
import ./state { State, database }

// A job holds a user's id.
data Rounds {}

Rounds is jobs.Queue { name = "handover_mail" }

// For someone who has just had an email put in their outbox.
pub fn keep_sending(edit tx: Tx, user_id: Str) {
  if Rounds {}.count_for(tx, user_id) == 0 { Rounds {}.add(edit tx, user_id, user_id) }
}

// Sends the mail until the server stops. account_mail.stet logs what's wrong with the settings.
pub fn send_all() {
  (mailer, site_url) = (mail_settings.mailer(), mail_settings.site_url()) catch _ { return }
  news.move_old_mail_to_outbox()
  Rounds {}.run(
    database,
    news.pace,
    job => send_first(mailer, site_url, job.value),
    go_on,
    options: news.retries,
  )
}

// Returns the number of the email that has been sent or dropped. If this fails, it's called again.
fn send_first(mailer: Mailer, site_url: Href, user_id: Str) -> Int? {
  (number, letter) = try database.state().first_in_outbox(user_id)
  if not database.state().is_still_true(user_id, letter.news, letter.chain_id) { return number }
  message = news.compose(mailer, site_url, user_id, letter.news) else return number
  verdict = mail.try_send_smtp(mailer.relay, letter.id, message)
  if verdict is not :done(_) {
    // The try may have failed by running out of time.
    as_cleanup(
      () => database.change(no_caller(), (db, tx) => db.record_outbox_failure(user_id, tx.now))
    )
  }

  jobs.require_sent(verdict)
  number
}

fn go_on(edit db: State, edit tx: Tx, user_id: Text, finished: Int?) {
  if finished is some(number) { db.remove_from_outbox(user_id, number) }
  if db.first_in_outbox(user_id) is not none { Rounds {}.add(edit tx, user_id, user_id) }
}
