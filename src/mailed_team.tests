// The team that the scenes about reminders and delivery share, and the mail that it's been sent.
import calls { Edit, Seen }
import server/scenarios { Checkpoint, TestClient, checkpoint, wait }
import ../share/meeting { Meeting, Venue }
import ./coaching
import ./helpers { chain_id, in_line, offer }
import ./offers
import ./people { coach, supporter }

// Sam's offer at `since` has started a chain of Ann, Bo and Cy. These scenes tell the time as if it
// were then 9:00 on Monday, so 33:00 is 9:00 on Tuesday.
pub data Team {
  ann: TestClient,
  bo: TestClient,
  cy: TestClient,
  sam: TestClient,
  kim: TestClient,
  lee: TestClient,
  chain: Text,
  since: Checkpoint,
}

pub fn new_team() -> Team {
  new_team_after(() => {})
}

// `set_up` runs just before the offer.
pub fn new_team_after(set_up: fn()) -> Team {
  (ann, bo) = (in_line("ann", needs: 10.0, has: 9.0), in_line("bo", needs: 9.0, has: 8.0))
  (cy, sam, kim, lee) = (in_line("cy", needs: 8.0), supporter("sam"), coach("kim"), coach("lee"))
  set_up()
  since = checkpoint()
  offer(sam, 10.0)
  wait(1s)
  Team { chain: chain_id(ann), ann, bo, cy, sam, kim, lee, since }
}

pub fn Team.wait_until(self, hour: Int, minute: Int = 0) {
  passed = Duration.from_ms(checkpoint().since - @since.since)
  wait(1h * (hour - 9) + 1m * minute - passed, jumps: 200)
}

pub fn clock_time(ms_since_nine: Int) -> Text {
  minutes = ms_since_nine / 60_000
  "{9 + minutes / 60}:{(minutes % 60).zero_pad(2)}"
}

// Kim plans the handover of the chain that's open, for this hour on Friday.
pub fn Team.plan(self, hour: Int = 15, place: Venue = "The shed") {
  chain = copy @kim.send(Server.coaching.open_chains())[0]
  at = (Moment.checked_from_ms(@since.at) else never) + 96h + 1h * (hour - 9)
  _ = @kim.send(Server.coaching.set_meeting(chain.id, Edit.of(chain.meeting, Meeting {
    at,
    place,
  })))
}

pub fn Team.take_pair_back(self) {
  @sam.send(Server.offers.withdraw(Seen.of(@sam.send(Server.offers.mine())[0].placement)))
}

const step_subject = "There's a pair of spikes for you"
const link_line = "Have a look, and say yes or no: https://app.example"
const added_line = "Your coach is waiting for your answer."

// The time and the kind of each email to the person. One about a step has to match word for word.
pub fn Team.mail_to(self, name: Str) -> List<Text> {
  @since.outgoing_calls("MAIL {name}@example.com").map(call => {
    subject = call.header("subject")
    lines = scenarios.last_as_reply([call]).body.lines().map(it => Text(it))
    kind: Text = if subject != step_subject {
      subject
    } else if lines == ["{step_subject}.", "", link_line] {
      "step"
    } else {
      expect lines == ["{step_subject}.", "", added_line, link_line]
      "reminder"
    }

    "{clock_time(call.at - @since.since)} {kind}"
  })
}

pub fn Team.kinds_to(self, name: Str) -> List<Text> {
  @mail_to(name).map(it => Text(it.cut(' ').1 else never))
}
