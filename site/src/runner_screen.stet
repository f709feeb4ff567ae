// A runner's own screen, where they ask for a pair and answer their step.
import editing { Draft }
import ../../share/shoes { size_text }
import ../../src/requests { OwnRequest, Wish }
import ../../src/steps
import ./layout { Shell }
import ./shoe_fields { WishFields }
import ./step_card { StepCard }

view RunnerScreen() at "/spikes" in Shell {
  live request = await Server.requests.mine()

  <title>"My spikes"</title>
  <header>
    <hgroup>
      <h1>"My spikes"</h1><p>"You never give up a pair until you have the next one."</p>
    </hgroup>
  </header>
  if @request is some(request) {
    if request.chain is some(chain) { <StepCard chain={chain} key={chain.id}/> }
    <RequestCard request={request}/>
  } else {
    <AskForm/>
  }
}

view RequestCard(request: OwnRequest) {
  <article class="card stack">
    <h2>"You're in line for a size {size_text(request.wish.needs)}"</h2>
    if request.passes > 0 {
      <div class="row">
        <p>
          "You won't be offered {request.passes.with_noun("pair", "pairs")} that you've passed on."
        </p>
        <button class="link" on.click={await Server.steps.reconsider()}>"Reconsider"</button>
      </div>
    }
  </article>
}

view AskForm() {
  var draft = Draft<Wish>.blank()

  <form class="card" edits={edit @draft} key={1} on.submit={await Server.requests.ask(form)}>
    <h2>"Need a pair?"</h2>
    <WishFields wish={edit @draft}/>
    <footer><button class="primary">"Get in line"</button></footer>
  </form>
}
