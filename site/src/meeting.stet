// When and where a chain's pairs change hands.
import editing { Draft }
import icons { Icon }
import locale
import widgets/dialog
import widgets/relative_time { RelativeTime }
import ../../share/meeting { Meeting }
import ../../src/coaching
import ./layout { Field }

pub view MeetingNote(meeting: Meeting?) {
  Meeting { at, place } = meeting else return

  <p class="meeting">
    <Icon name={icons.calendar_clock}/>
    <span>
      "Handover on "
      <strong>"{locale.moment_date(at, :weekday)}, {locale.date_time(at)}"</strong>
      " · {place}"
    </span>
    <span class="badge"><RelativeTime at={at}/></span>
  </p>
}

pub view MeetingDialog(chain_id: Text, meeting: Meeting?, on.close) {
  var draft = Draft.of(meeting)

  <dialog.Dialog aria-label="Handover time" on.close={on.close()}>
    <form
      edits={edit @draft}
      key={chain_id}
      on.submit={
        await Server.coaching.set_meeting(chain_id, form)
        await on.close()
      }
    >
      <hgroup>
        <h2>"Plan the handover"</h2><p>"The chain's runners and its donor are told."</p>
      </hgroup>
      <Field label="When" type="datetime-local" value={edit @draft.at} required/>
      <Field label="Where" value={edit @draft.place} placeholder="The equipment shed" required/>
      <footer>
        <button type="button" on.click={on.close()}>"Cancel"</button>
        <button class="primary">"Save"</button>
      </footer>
    </form>
  </dialog.Dialog>
}
