// A coach's record of every chain that has ended.
import ../../src/history
import ./layout { Shell }
import ./past_chain { PastChain }

view HistoryScreen(before: Text? = none) at "/history" in Shell {
  live page = await Server.history.of_team(before)

  <title>"History"</title>
  <header>
    <hgroup>
      <h1>"History"</h1><p>"Every chain that has ended, by the pair that started it."</p>
    </hgroup>
  </header>
  if @page.chains.is_empty() { <p class="empty">"No chain has ended yet."</p> }
  <div>
    for chain in @page.chains {
      <PastChain chain={chain} pair={chain.steps.first()?.takes}/>
    }
  </div>
  <nav class="row">
    if before is not none { <a href="/history">"Newest chains"</a> }
    if @page.next is some(next) {
      <a href="/history?before={next}" class="end">"Older chains"</a>
    }
  </nav>
}
