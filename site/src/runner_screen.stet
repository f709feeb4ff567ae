// A runner's own screen, where they ask for a pair.
import editing { Draft }
import ../../share/shoes { size_text }
import ../../src/requests { Wish }
import ./layout { Shell }
import ./shoe_fields { WishFields }
import ./track { Track }

view RunnerScreen() at "/spikes" in Shell {
  live request = await Server.requests.mine()

  <header>
    <h1>"My spikes"</h1>
  </header>
  if @request is some(request) {
    <h2>"You're in line for a size {size_text(request.wish.needs)}"</h2>
    if request.chain is some(chain) { <Track chain={chain}/> }
  } else {
    <AskForm/>
  }
}

view AskForm() {
  var draft = Draft<Wish>.blank()

  <form class="card" edits={edit @draft} key={1} on.submit={await Server.requests.ask(form)}>
    <h2>"Need a pair?"</h2>
    <WishFields wish={edit @draft}/>
    <footer><button class="primary">"Get in line"</button></footer>
  </form>
}
