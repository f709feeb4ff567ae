// The hourly limit on mail. news.stet makes these changes as it sends, so an hour runs from when an
// email really went, however long it had waited for the relay.
part of state

const quiet_time = 1h

// A job's try may take this long, so an email that's about to go has gone by then, if it does go.
const sending_time = 1m

// While a person has a row for some news, no email of that kind goes to them.
pub fn State.is_quiet(self, user_id: Str, kind: News) -> Bool {
  @quiet_hours.has((user_id, kind.name))
}

// For an email that's about to go. It returns false if another has got there first.
pub fn State.begin_quiet_hour(edit self, user_id: Str, kind: News, now: Moment) -> Bool {
  if @is_quiet(user_id, kind) { return false }
  @quiet_hours.insert((user_id, kind.name), QuietHour { until: now + sending_time + quiet_time })
  true
}

// The relay has taken the email, so the hour runs from now.
pub fn State.record_sent(edit self, user_id: Str, kind: News, now: Moment) {
  hour = @quiet_hours.get((user_id, kind.name)) else QuietHour { until: now }
  @quiet_hours.put((user_id, kind.name), QuietHour { ..hour, until: now + quiet_time })
}

// An email that the relay turned down doesn't use up an hour.
pub fn State.record_not_sent(edit self, user_id: Str, kind: News, now: Moment) {
  _ = @quiet_hours.update((user_id, kind.name), hour => { hour.until = now })
}

pub fn State.hold_news(
  edit self,
  user_id: Str,
  kind: News,
  chain_ids: [Text],
  is_reminder: Bool,
  now: Moment,
) {
  // If the hour has ended since the sender looked, this row is due at once.
  var hour = @quiet_hours.get((user_id, kind.name)) else QuietHour { until: now }
  hour.held = (hour.held + chain_ids).filter(id => @is_still_true(user_id, kind, id))
  if is_reminder {
    hour.reminders = (hour.reminders + chain_ids).filter(id => hour.held.has(id))
  }

  @quiet_hours.put((user_id, kind.name), hour)
}

pub fn State.quiet_hour_ends(self) -> store.Times<(Text, Text)> {
  @quiet_hours.times(it => it.ends)
}

// Returns the hour, with what it held.
pub fn State.end_quiet_hour(edit self, user_id: Str, kind: News) -> QuietHour {
  hour = @quiet_hours.get((user_id, kind.name)) else panic("a row that's due is there")
  @quiet_hours.remove((user_id, kind.name))
  hour
}
