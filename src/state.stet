// What the server saves. Rows are held in memory, and each change is synced to a log on disk before
// the reply is sent. This module's parts are the only code that can touch its private tables.
part access
part changes/chains
part changes/outbox
part changes/quiet_hours
part changes/requests
part changes/spares
part lookups
part promises
part proofs/starting
part rules
part showing
part totals
part validity

import calls { Edit }
import server/backend { Tx, User }
import server/members
import server/saved_state
import server/store
import ../share/meeting { Meeting }
import ../share/shoes { Kind, Shoes, ShoeSize, Ticks, suits }
import ./handover_mail
import ./matching { Line }
import ./news { News }
import ./records { Cause, Chain, Letter, Pair, QuietHour, Request, Spare, Status, Step }
import ./shown { Outcome, Runner, ShownChain, ShownPair, ShownStep }
import ../share/roles
import ../share/roles { Role }

pub type UserName = Text
  where not it.is_blank() and it.char_count() <= 100, "Enter a name of up to 100 characters."

pub type State {
  pub names: store.Table<Text, UserName> = store.Table(),  // by user id
  requests: store.Table<Text, Request> = store.Table(),    // by runner id, so each has at most one
  spares: store.Table<Text, Spare> = store.Table(),        // by pair id
  chains: store.Table<Text, Chain, store.InMemory, ChainIndexes> = store.Table(),

  // The key is a user's id and the name of the news.
  quiet_hours: store.Table<(Text, Text), QuietHour, store.InMemory, QuietHourIndexes> =
    store.Table(),

  // The key is a user's id and the email's number.
  outbox: store.Table<(Text, Int), Letter> = store.Table(),
}

pub State is store.Tables

pub data ChainIndexes {
  open_by_runner: store.Index<Text>,
  open_by_spare: store.Index<Text>,
  by_runner: store.Index<Text>,
  completed_by_donor: store.Index<Text>,
  ended: store.Index<Moment>,
}

// The store refuses any change that would put a runner or a spare pair in two open chains.
pub ChainIndexes is store.Indexes<Text, Chain> {
  fn add_keys(edit self, _id: Text, chain: Chain) {
    claim every id: Text {
      @open_by_runner.has(id)
        == ((old @open_by_runner).has(id) or (chain.status is :open and chain.includes(id)))
    }

    claim every id: Text {
      @open_by_spare.has(id)
        == ((old @open_by_spare).has(id) or (chain.status is :open and chain.spare.pair.id == id))
    }

    for step in chain.steps { @by_runner.add(step.runner_id) }
    match chain.status {
      :open => {
        @open_by_spare.add_unique(chain.spare.pair.id)
        for step in chain.steps { @open_by_runner.add_unique(step.runner_id) }
      }
      :completed(at) => {
        @ended.add(at)
        if chain.spare.donor_id is some(donor_id) { @completed_by_donor.add(donor_id) }
      }
      :called_off(at, _) => @ended.add(at)
    }
  }
}

pub data QuietHourIndexes { ends: store.Due }

pub QuietHourIndexes is store.Indexes<(Text, Text), QuietHour> {
  fn add_keys(edit self, _key: (Text, Text), hour: QuietHour) { @ends.add(hour.until) }
}

pub const database = saved_state.Database<State>.new()

// Users sign in with an email address that they've shown is theirs. Their session is in a cookie.
pub const store_options: saved_state.Options = saved_state.Options {
  members: members.Options {
    token_transport: :cookie,
    names: :confirmed_emails,
    top_role: Role.head_coach.rank,  // So that a head coach who leaves can be removed by another.
  },
}

pub State is saved_state.Stored {
  keeps_members = true
  keeps_jobs = true
  staff_role = Role.coach.rank  // The lowest rank for an export that takes `Staff`.

  // This runs after every change, whichever mutation, job or sign-up made it. If a rule is broken,
  // nothing is saved, and `stet prove` shows that those with a `proved require` never are.
  // rules.stet, validity.stet and promises.stet say what each one means.
  fn rules(before: State, after: State, edit tx: saved_state.Tx) {
    // A new table won't compile until it's listed here.
    State { names: _, requests: _, spares: _, chains: _, quiet_hours: _, outbox: _ } = after

    kept_names =
      tx.keeps_rule("only a coach can set someone else's name", names_are_own(before, after, tx))
    proved require kept_names

    kept_requests = tx.keeps_rule(
      "only its runner changes what a request asks for",
      requests_are_own(before, after, tx),
    )
    proved require kept_requests

    kept_runners = tx.keeps_rule("only a runner gets in line", only_runners_ask(before, after, tx))
    proved require kept_runners

    kept_places = tx.keeps_rule("nobody jumps the line", places_are_kept(before, after, tx))
    proved require kept_places

    // This is only checked, since a proof doesn't know that a new id hasn't been used.
    tx.guard_rule("a pair in another size is another pair", pairs_keep_their_sizes(before, after))

    kept_offers =
      tx.keeps_rule("nobody offers a pair in another's name", offers_are_own(before, after, tx))
    proved require kept_offers

    kept_spares = tx.keeps_rule(
      "only its donor or a coach takes a spare pair away",
      spares_are_kept(before, after, tx),
    )
    proved require kept_spares

    kept_pairs = tx.keeps_rule(
      "a spare pair is never backdated, and only its kind is edited",
      spares_are_fixed(before, after, tx),
    )
    proved require kept_pairs

    kept_kinds = tx.keeps_rule(
      "only a coach changes a spare pair's kind, and only on the shelf",
      coaches_set_kinds(before, after, tx),
    )
    proved require kept_kinds

    kept_agreements =
      tx.keeps_rule("nobody agrees for someone else", agreements_are_own(before, after, tx))
    proved require kept_agreements

    kept_yeses =
      tx.keeps_rule("a runner's yes is never dropped", agreements_are_kept(before, after))
    proved require kept_yeses

    // This is proved below, since it rests on a chain's donor being its spare pair's.
    are_call_offs_allowed = call_offs_are_allowed(before, after, tx)
    tx.guard_rule("only its runners, its donor or a coach call a chain off", are_call_offs_allowed)

    kept_causes = tx.keeps_rule(
      "a chain is called off for a reason that's true",
      causes_are_true(before, after),
    )
    proved require kept_causes

    kept_confirmers =
      tx.keeps_rule("only a coach confirms a handover", coaches_confirm(before, after, tx))
    proved require kept_confirmers

    kept_plans = tx.keeps_rule(
      "only a coach plans a handover, and not for the past",
      coaches_plan(before, after, tx),
    )
    proved require kept_plans

    kept_meetings =
      tx.keeps_rule("a handover's time is never cleared", meetings_are_kept(before, after))
    proved require kept_meetings

    kept_reminders = tx.keeps_rule(
      "only a coach reminds a chain, and only while it awaits an answer",
      coaches_remind(before, after, tx),
    )
    proved require kept_reminders

    kept_reminded = tx.keeps_rule(
      "a reminder changes nothing else about its chain",
      reminders_keep_chains(before, after),
    )
    proved require kept_reminded

    kept_whole = tx.keeps_rule("a chain completes all at once", handovers_are_whole(before, after))
    proved require kept_whole

    kept_steps = tx.keeps_rule(
      "a chain's steps never change, and an ended one stays ended",
      chains_are_fixed(before, after),
    )
    proved require kept_steps

    // These are proved of every change, and never run. Only a test can skip a proof.
    if not tx.skips_proof {
      proved require if before.is_valid() { are_call_offs_allowed }
      proved require if before.is_valid() { after.is_valid() }
      proved require if before.is_valid() { nobody_is_short_changed(before, after) }
      proved require if before.is_valid() { skipped_runners_are_left_out(before, after) }
      proved require if before.is_valid() { nobody_takes_own_spare(before, after) }

      spec was_settled = before.is_valid() and before.has_no_idle_pair()
      proved require if was_settled { after.has_no_idle_pair() }
      proved require if was_settled { pairs_are_shared_fairly(before, after) }
    }
  }

  // These are true of all the rows, and a new release tests them before it starts.
  fn invariants(before: State, after: State, edit checks: saved_state.Checks) {
    checks.guard_rule(
      "a request or a spare pair is saved under its own id",
      rows_are_under_own_ids(before, after),
    )

    checks.guard_rule(
      "an open chain gives each runner what they're asking for",
      open_chains_are_current(before, after),
    )

    // `before` is empty at a start. The proofs in `rules` begin from the rows that pass this.
    checks.guard_rule(
      "the saved rows agree with one another",
      before.has_rows() or after.has_valid_rows(),
    )
    proved require if before.is_valid() and checks.have_passed() { after.is_valid() }
  }
}
