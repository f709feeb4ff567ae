import calls { Edit }
import server/scenarios { Checkpoint, checkpoint, last_as_reply, wait }
import ../share/meeting { Meeting }
import ./coaching
import ./helpers { agree, chain_id, in_line, offer }
import ./main { play }
import ./people { coach, supporter }
import ./steps

// The first line of the latest mail to each of Ann, Bo, Cy, Sam and Kim that `act` causes.
fn mail_after(act: fn()) -> List<Text> {
  wait(30s)
  since = checkpoint()
  act()
  wait(30s)
  ["ann", "bo", "cy", "sam", "kim"].filter_map(name => {
    sent = since.outgoing_calls("MAIL {name}@example.com")
    if sent.is_empty() { return none }
    expect sent.size == 1
    "{name}: {last_as_reply(sent).body.lines()[0]}"
  })
}

test "each person is mailed once when a chain needs them, and nobody else is" with scenarios {
  play(() => {
    (ann, bo) = (in_line("ann", needs: 10.0, has: 9.0), in_line("bo", needs: 9.0))
    (_, sam, kim) = (in_line("cy", needs: 7.0), supporter("sam"), coach("kim"))
    expect mail_after(() => offer(sam, 10.0))
      == ["ann: There's a pair of spikes for you.", "bo: There's a pair of spikes for you."]
    expect mail_after(() => agree(ann)).is_empty()
    expect mail_after(() => {
      for _ in 0..2 { agree(bo) }
    }) == ["kim: A chain is ready for its handover."]

    meeting: Meeting? = Meeting { at: Clock.now() + 1h, place: "The gym" }
    planning = Server.coaching.set_meeting(chain_id(ann), Edit.of(none, meeting))
    expect mail_after(() => _ = kim.send(planning))
      == ["ann", "bo", "sam"].map(name => "{name}: Your handover has a new time.")
    expect mail_after(() => ann.send(Server.steps.decline(chain_id(ann))))
      == ["bo: Your handover is off.", "sam: Your handover is off."]
  })
}
