// The mail that tells people when a chain needs them. It has a link and no names or sizes, since
// other people may read a student's mail.
import error
import json { Json }
import smtp
import server/backend { Tx }
import server/jobs
import server/mail
import server/rules { no_caller }
import ../share/roles { Role }
import ./mail_settings { Mailer }
import ./records { Letter, QuietHour }
import ./state { State, database }

pub table News   | subject: Str                        | advice: Str {
  step_to_answer | "There's a pair of spikes for you"  | "Have a look, and say yes or no"
  all_agreed     | "A chain is ready for its handover" | "Everyone has agreed. Plan it here"
  meeting_set    | "Your handover has a new time"      | "See when and where"
  meeting_off    | "Your handover is off"              | "Its chain was called off. See what's next"
  new_place      | "Your handover has a new place"     | "See when and where"
}

pub News is Json

// Any member can set these off again and again, so each goes to a person at most once an hour.
fn News.is_limited(self) -> Bool { self is :step_to_answer | :all_agreed }

// One that goes in place of several that were held has the rest in `other_chain_ids`.
data Notice {
  news: News,
  user_id: Text,
  chain_id: Text,
  other_chain_ids: List<Text> = [],
  is_reminder: Bool = false,
} where not is_reminder or news is :step_to_answer

Notice is Json { is_saved = true }

fn Notice.chain_ids(self) -> List<Text> { [@chain_id] + @other_chain_ids }

data Notices {}

Notices is jobs.Queue {
  name = "news"
  Value = Notice
}

// The mail is saved with the change, so it's sent only if that is. It may go in any order, so the
// news of a handover takes State.announce instead.
pub fn tell(edit tx: Tx, user_ids: [Text], news: News, chain_id: Str) {
  require news.is_limited()

  for user_id in user_ids {
    Notices {}.add(edit tx, user_id, Notice { news, user_id, chain_id })
  }
}

// A reminder is the email about a step with a line added, so the two share one hourly limit.
pub fn remind(edit tx: Tx, runner_ids: [Text], chain_id: Str) {
  for user_id in runner_ids {
    notice = Notice { news: :step_to_answer, user_id, chain_id, is_reminder: true }
    Notices {}.add(edit tx, user_id, notice)
  }
}

// A relay's answer about one address can look like trouble of its own, so each person's tries are
// paced apart from the others'.
pub const pace = jobs.Pace.peer_per_owner

// No refusal is final, since a full mailbox gets emptied. A relay takes only a few connections at
// once, so nobody's backlog may use them all.
pub const retries = jobs.Options {
  give_up: :not_ever,
  max_concurrent: 8,
  max_concurrent_per_owner: 1,
}

// Sends the mail until the server stops. account_mail.stet logs what's wrong with the settings.
pub fn send_all() {
  (mailer, site_url) = (mail_settings.mailer(), mail_settings.site_url()) catch _ { return }
  move_old_mail_to_outbox()
  Notices {}.run(database, pace, job => send(mailer, site_url, job), save_fate, options: retries)
}

type Fate = sent | held | dropped

// If this fails, it's called again later, by when the news may be out of date.
fn send(mailer: Mailer, site_url: Href, job: jobs.Job<Notice>) -> Fate {
  Notice { news, user_id, is_reminder, .. } = job.value
  if not job.value.chain_ids().any(id => database.state().is_still_true(user_id, news, id)) {
    return :dropped
  }

  if database.state().is_quiet(user_id, news) { return :held }
  message = compose(mailer, site_url, user_id, news, is_reminder: is_reminder) else return :dropped
  send_limited(mailer.relay, job, message)
}

// Returns none if the person is no longer someone who gets that news.
pub fn compose(
  mailer: Mailer,
  site_url: Href,
  user_id: Str,
  news: News,
  is_reminder: Bool = false,
) -> smtp.Mail? {
  member = try database.members().get(user_id)
  if member.disabled or (news is :all_agreed and member.role < Role.coach.rank) { return none }

  address =
    smtp.Address.parse_international(member.name) else fail jobs.give_up(error.other("bad address"))
  added_line = if is_reminder { "Your coach is waiting for your answer.\n" } else { "" }
  smtp.Mail {
    sender: smtp.Mailbox { name: "Spikes Down the Line", address: mailer.sender },
    to: [smtp.Mailbox { name: "", address }],
    subject: news.subject,
    text: "{news.subject}.\n\n{added_line}{news.advice}: {site_url}\n",
  }
}

// The hour is saved just before the relay gets the email's last line, so neither a crash nor
// another job can send a second. If it's then unknown whether the email went, the next try is held.
fn send_limited(relay: mail.Relay, job: jobs.Job<Notice>, take message: smtp.Mail) -> Fate {
  Notice { news, user_id, .. } = job.value
  var has_begun: Bool? = none
  verdict = mail.try_send_smtp_if(relay, job.idempotency_key, message, () => {
    has_begun = database.change(no_caller(), (db, tx) => clear_to_send(edit db, job.value, tx.now))
    has_begun == true
  })

  if has_begun == false { return :held }
  if has_begun == true and verdict is :retry(_) | :busy(_) | :give_up(_, _) {
    database.change(no_caller(), (db, tx) => db.record_not_sent(user_id, news, tx.now))
  }

  jobs.require_sent(verdict)
  :sent
}

// A runner may have answered while the relay was being called. Their reminder is then held, and
// holding drops whatever is no longer true.
fn clear_to_send(edit db: State, notice: Notice, now: Moment) -> Bool {
  claim if result and notice.is_reminder { (old db).awaits_answer(notice.user_id, notice.chain_id) }

  Notice { news, user_id, chain_id, is_reminder, .. } = notice
  if is_reminder and not db.is_still_true(user_id, news, chain_id) { return false }
  db.begin_quiet_hour(user_id, news, now)
}

fn save_fate(edit db: State, edit tx: Tx, notice: Notice, fate: Fate) {
  Notice { news, user_id, .. } = notice
  match fate {
    :sent => db.record_sent(user_id, news, tx.now)
    :held => db.hold_news(user_id, news, notice.chain_ids(), notice.is_reminder, tx.now)
    :dropped => {}
  }
}

// Until the server stops, this ends each hour that's up, and adds one job for all that it held.
pub fn release_held() { jobs.when_due(database, db => db.quiet_hour_ends(), release) }

fn release(edit db: State, edit tx: Tx, key: (Text, Text)) {
  (user_id, news) = (key.0, News.from_name(key.1) else panic("a row's key names its news"))
  QuietHour { held, reminders, .. } = db.end_quiet_hour(user_id, news)

  // A runner has at most one step to answer, so a reminder that's still true stands for the rest.
  if reminders.first_where(id => db.is_still_true(user_id, news, id)) is some(reminded_id) {
    remind(edit tx, [user_id], reminded_id)
    return
  }

  chain_id = held.first() else return
  Notices {}.add(edit tx, user_id, Notice { news, user_id, chain_id, other_chain_ids: held[1..] })
}

// Releases from before the outbox kept the mail about handovers in this queue too. Each sender
// calls this before it begins. If it fails, as on a full disk, the server starts that sender again.
pub fn move_old_mail_to_outbox() {
  waiting = database.change(no_caller(), (_, tx) => waiting_jobs(edit tx))
  old_mail = waiting.filter(job => not job.value.news.is_limited()).sorted_by(job => job.added_at)
  database.change(no_caller(), (db, tx) => {
    for i, job in old_mail {
      if not Notices {}.cancel(edit tx, job) { continue }
      Notice { news, user_id, chain_id, .. } = job.value

      // Those releases may already have sent the news of the next handover.
      is_overtaken = news is :meeting_off
        and db.planned_chains_since(user_id, job.added_at).any(id => {
          not old_mail.any(it => it.value.user_id == user_id and it.value.chain_id == id)
        })

      if is_overtaken { continue }
      failing_since = if job.earlier_tries > 0 { some(job.added_at) } else { none }
      letter = Letter { id: job.idempotency_key, news, chain_id, failing_since }

      // A number below zero puts it ahead of anything that this release has added.
      db.add_to_outbox(edit tx, user_id, i - old_mail.size, letter)
    }
  })
}

// A queue only shows each owner's first job, so this takes them out one by one, and then undoes
// that.
fn waiting_jobs(edit tx: Tx) -> List<jobs.Job<Notice>> {
  var found = List<jobs.Job<Notice>>()
  for member in tx.members.list().items {
    while Notices {}.first_for(tx, member.id) is some(job) {
      Notices {}.cancel(edit tx, job)
      found.push(job)
    }
  }

  tx.rollback()
  found
}
