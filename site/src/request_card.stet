// A runner's request: the form that makes it, and the card where they change or withdraw it.
import calls
import editing { Draft }
import locale
import widgets/dialog
import ../../share/shoes { size_text, ticks_text }
import ../../src/requests { OwnRequest, Wish }
import ../../src/shown { ShownChain }
import ../../src/steps
import ./shoe_fields { WishFields }
import ./spike { PairSummary }

pub view AskForm() {
  var draft = Draft<Wish>.blank()

  <form class="card" edits={edit @draft} key={1} on.submit={await Server.requests.ask(form)}>
    <h2>"Need a pair?"</h2>
    <WishFields wish={edit @draft}/>
    <footer><button class="primary">"Get in line"</button></footer>
  </form>
}

pub view RequestCard(request: OwnRequest) {
  live decision = calls.deciding_on(request.standing)
  var is_editing = false

  action leave() {
    skip if running

    detail = "You lose your place, and any chain that you're in is called off."
    if await dialog.confirm("Leave the line?", detail, accept: "Leave", is_destructive: true) {
      await Server.requests.withdraw(@decision.seen)
    }
  }

  <article class="card stack">
    <hgroup>
      <h2>"You're in line for a size {size_text(request.wish.needs)}"</h2>
      <p>"Since {locale.moment_date(request.standing.since)}. {place_in_line(request)}"</p>
    </hgroup>
    <p>"Kinds you could use: " <strong>{ticks_text(request.wish.ticks)}</strong></p>
    if request.chain is none and request.wish.outgrown is some(pair) {
      <small class="eyebrow">"You'll pass on"</small>
      <PairSummary shoes={pair}/>
    }
    if request.passes > 0 { <Passes count={request.passes}/> }
    <div class="row">
      <button on.click={@is_editing = true}>"Change my request"</button>
      <button class="ghost" on.click={leave()}>"Leave the line"</button>
    </div>
    if @is_editing {
      <RequestEditor request={request} on.close={@is_editing = false}/>
    }
  </article>
}

fn place_in_line(request: OwnRequest) -> Text {
  if request.chain is not none { return "" }
  if request.ahead == 0 {
    return "Nobody has waited longer for this size in one of your kinds."
  }

  "{request.ahead.with_noun("runner has", "runners have")} waited longer for this size in one of your kinds."
}

view Passes(count: Int) {
  <div class="row">
    <p>"You won't be offered {count.with_noun("pair", "pairs")} that you've passed on."</p>
    <button class="link" on.click={await Server.steps.reconsider()}>"Reconsider"</button>
  </div>
}

view RequestEditor(request: OwnRequest, on.close) {
  var draft = Draft.of(request.wish)

  <dialog.Dialog aria-label="Your request" on.close={on.close()}>
    <form
      edits={edit @draft}
      key={1}
      on.submit={
        await Server.requests.change(form)
        await on.close()
      }
    >
      <hgroup><h2>"Your request"</h2><p>"You keep your place in line."</p></hgroup>
      <WishFields wish={edit @draft}/>
      if request.chain is some(chain) {
        <p class="alert warning">{warning(chain)}</p>
      }
      <footer>
        <button type="button" on.click={on.close()}>"Cancel"</button>
        <button class="primary">"Save"</button>
      </footer>
    </form>
  </dialog.Dialog>
}

fn warning(chain: ShownChain) -> Text {
  // A "Not sure" pair needs all four ticks, so then no change keeps the chain.
  kind = chain.steps.first_where(step => step.is_mine)?.takes.shoes?.kind
    else return "Any change calls off your chain, and its runners are asked again."
  "Your chain stands if you change only your ticks, and keep {kind.label} ticked. "
    + "Any other change calls it off, and its runners are asked again."
}
