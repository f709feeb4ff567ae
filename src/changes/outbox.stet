// The emails about handovers that haven't gone yet. Each person's are numbered in the order that
// things happened, and handover_mail.stet only ever sends their first.
part of state

// How long the news that a handover is off is tried for. It never stops being true.
const give_up_after = 72h

// The mail is saved with the change, so it's sent only if that is.
fn State.announce(edit self, edit tx: Tx, user_ids: [Text], kind: News, chain_id: Str) {
  for user_id in user_ids {
    last = @outbox.all().under(user_id).reversed().limit(1).keys().first()
    letter = Letter { id: tx.new_id(), news: kind, chain_id }
    @add_to_outbox(edit tx, user_id, (last?.1 else 0) + 1, letter)
  }
}

pub fn State.add_to_outbox(edit self, edit tx: Tx, user_id: Str, number: Int, take letter: Letter) {
  @outbox.insert((user_id, number), letter)
  handover_mail.keep_sending(edit tx, user_id)
}

// Returns the email with its number.
pub fn State.first_in_outbox(self, user_id: Str) -> (Int, Letter)? {
  @outbox.all().under(user_id).limit(1).map(row => (row.key().1, copy row.value())).first()
}

pub fn State.remove_from_outbox(edit self, user_id: Str, number: Int) {
  @outbox.remove((user_id, number))
}

// A try has failed, which counts against the emails that wait behind it too.
pub fn State.record_outbox_failure(edit self, user_id: Str, now: Moment) {
  for key in @outbox.all().under(user_id).keys() {
    letter = @outbox.get(key) else never
    if letter.news is not :meeting_off { continue }
    match letter.failing_since {
      none => @outbox.put(key, Letter { ..letter, failing_since: now })
      some(since) => if now - since >= give_up_after { @outbox.remove(key) }
    }
  }
}

// The ids of the person's open chains that began at that time or later, and have a handover
// planned.
pub fn State.planned_chains_since(self, user_id: Str, since: Moment) -> List<Text> {
  @chains.all_by(it => it.open_by_spare).keys().filter(id => {
    @chains.get(id) is some(chain)
      and chain.proposed >= since
      and chain.meeting is not none
      and chain.people().has(user_id)
  })
}
