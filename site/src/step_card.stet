// A runner's step in an open chain, and their answer to it.
import icons { Icon }
import widgets/dialog
import ../../src/shown { ShownChain, ShownPair, ShownStep }
import ../../src/steps
import ./meeting { MeetingNote }
import ./spike { PairSummary }
import ./track { Track }

pub view StepCard(chain: ShownChain) {
  step = chain.steps.first_where(it => it.is_mine) else return

  <article class="card stack">
    <hgroup>
      <h2>
        if step.has_agreed { "You've said yes" } else { "There's a pair for you" }
      </h2>
      <p>{what_is_next(chain, step)}</p>
    </hgroup>
    <div class="swap">
      <Side label="You get" pair={step.takes}/>
      if step.gives is some(pair) { <Side label="You pass on" pair={pair}/> }
    </div>
    <MeetingNote meeting={chain.meeting}/>
    <div class="row">
      if not step.has_agreed {
        <button class="primary" on.click={await Server.steps.agree(chain.id)}>
          <Icon name={icons.check}/>
          "Yes, I'm in"
        </button>
      }
      <button on.click={await decline(chain.id)}>
        if step.has_agreed { "Back out" } else { "No, thanks" }
      </button>
    </div>
    <Track chain={chain}/>
  </article>
}

fn what_is_next(chain: ShownChain, step: ShownStep) -> Text {
  unanswered = chain.steps.count(it => not it.has_agreed)
  if not step.has_agreed {
    "Nothing changes hands until everyone has agreed and a coach confirms it."
  } else if unanswered > 0 {
    "Waiting for {unanswered.with_noun("more runner", "more runners")} to agree."
  } else {
    "Everyone has agreed. A coach will do the handover."
  }
}

view Side(label: Str, pair: ShownPair) {
  shoes = pair.shoes else return

  <div class="stack"><small class="eyebrow">{label}</small><PairSummary shoes={shoes}/></div>
}

// This takes the id of the chain that was on the screen when they pressed, and not of one that
// replaces it while they're being asked.
fn decline(chain_id: Text) {
  detail =
    "This chain is called off for everyone in it. You keep your place in line for another pair."
  if await dialog.confirm("Say no to this pair?", detail, accept: "Say no", is_destructive: true) {
    await Server.steps.decline(chain_id)
  }
}
