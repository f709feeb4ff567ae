// A coach's view of the open chains, where they confirm handovers.
import icons { Icon }
import locale
import widgets/dialog
import widgets/menus
import widgets/relative_time { RelativeTime }
import widgets/toasts
import ../../src/coaching
import ../../src/offers { Placement }
import ../../src/people
import ../../src/shown { Runner, ShownChain }
import ./handover_dialog { HandoverDialog }
import ./layout { Shell }
import ./meeting { MeetingDialog, MeetingNote }
import ./spike { PairSummary, Spike }
import ./track { Progress, Track }
import ./withdraw_button { WithdrawButton }

view ChainsScreen() at "/chains" in Shell {
  live chains = await Server.coaching.open_chains()
  live newcomers = await Server.people.newcomer_count()

  <title>"Chains"</title>
  <header>
    <hgroup>
      <h1>"Chains"</h1>
      <p>"When everyone has agreed, bring the pairs together and confirm the handover."</p>
    </hgroup>
  </header>
  if @newcomers > 0 {
    <p class="alert">
      <a href="/people">"{@newcomers.with_noun("person is", "people are")} waiting to be let in"</a>
    </p>
  }
  if @chains.is_empty() {
    <div class="empty">
      <Spike/>
      <h2>"No chains are open"</h2>
      <p>"One starts by itself when a spare pair fits a runner who's in line."</p>
    </div>
  }
  for chain in @chains { <ChainCard chain={chain}/> }
}

view ChainCard(chain: ShownChain) {
  live spare = chain.steps.first()?.takes.shoes
  var is_planning = false
  var is_handing_over = false

  <article class="card stack">
    <header class="row">
      if @spare is some(spare) { <PairSummary shoes={spare}/> }
      <small class="muted end">
        "From {chain.donor else "the shelf"}, started "
        <RelativeTime at={chain.proposed} is_past={true}/>
      </small>
    </header>
    <Track chain={chain}/>
    <MeetingNote meeting={chain.meeting}/>
    if chain.reminded is some(at) { <ReminderNote at={at}/> }
    <div class="row">
      <Progress chain={chain}/>
      <div class="row end">
        if chain.spare_id is some(pair_id) and @spare is some(spare) {
          <WithdrawButton
            placement={Placement { pair_id, chain_id: chain.id }}
            shoes={spare}
            label="Withdraw pair"
          />
        }
        if chain.steps.any(step => not step.has_agreed) {
          <button on.click={await remind(chain.id)}>"Remind"</button>
        }
        <SkipMenu chain={chain}/>
        <button on.click={@is_planning = true}>
          if chain.meeting is none { "Set a time" } else { "Change the time" }
        </button>
        if chain.steps.all(step => step.has_agreed) {
          <button class="primary" on.click={@is_handing_over = true}>"Hand over"</button>
        }
      </div>
    </div>
    if @is_planning {
      <MeetingDialog chain_id={chain.id} meeting={chain.meeting} on.close={@is_planning = false}/>
    }
    if @is_handing_over {
      <HandoverDialog chain={chain} on.close={@is_handing_over = false}/>
    }
  </article>
}

view ReminderNote(at: Moment) {
  <p class="reminder muted">
    <Icon name={icons.bell}/>
    <span>
      "Remind was last pressed on {locale.moment_date(at, :weekday)}, {locale.date_time(at)}"
    </span>
  </p>
}

fn remind(chain_id: Text) {
  await Server.coaching.remind(chain_id)
  toasts.show(
    "Reminding now. Anyone we emailed about a step in the last hour gets it after that hour.",
    kind: :success,
    duration: 8s,
  )
}

view SkipMenu(chain: ShownChain) {
  <menus.Menu>
    view label() { "Go on without…" <Icon name={icons.chevron_down}/> }
    for i, step in chain.steps key i {
      runner = step.runner else continue
      <menus.MenuItem on.click={await skip_runner(chain.id, runner, step.has_agreed)}>
        {runner.name}
        if step.has_agreed { " (agreed)" }
      </menus.MenuItem>
    }
  </menus.Menu>
}

fn skip_runner(chain_id: Text, runner: Runner, had_agreed: Bool) {
  detail =
    "They keep their place in line. This chain is called off, and the next best one is asked."
  if await dialog.confirm("Go on without {runner.name}?", detail, accept: "Go on") {
    await Server.coaching.skip_runner(chain_id, runner.id, had_agreed)
  }
}
