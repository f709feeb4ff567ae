// Where anyone on the team offers a spare pair, and follows the chain that it starts.
import widgets/relative_time { RelativeTime }
import ../../src/board
import ../../src/history
import ../../src/offers { Offer }
import ./team_board { TeamTotals, WantedSizes }
import ./layout { Shell }
import ./meeting { MeetingNote }
import ./offer_form { OfferForm }
import ./past_chain { PastChain }
import ./spike { PairSummary }
import ./track { Progress, Track }
import ./withdraw_button { WithdrawButton }

view GiveScreen() at "/give" in Shell {
  live summary = await Server.board.summary()
  live offered = await Server.offers.mine()
  live given = await Server.history.as_donor()

  <title>"Give a pair"</title>
  <header>
    <hgroup>
      <h1>"Give a pair"</h1>
      <p>"One spare pair can move a whole line of runners up a size."</p>
    </hgroup>
  </header>
  <TeamTotals summary={@summary}/>
  <div class="halves"><OfferForm summary={@summary}/><WantedSizes summary={@summary}/></div>
  if not @offered.is_empty() { <h2>"Your offers"</h2> }
  for offer in @offered key offer.placement.pair_id { <OfferCard offer={offer}/> }
  if not @given.is_empty() {
    <h2>"Pairs you've given"</h2>
    <div>
      for chain in @given {
        <PastChain chain={chain} pair={chain.steps.first()?.takes}/>
      }
    </div>
  }
}

view OfferCard(offer: Offer) {
  <article class="card stack">
    <header class="row">
      <PairSummary shoes={offer.shoes}/>
      <small class="muted end">"Offered " <RelativeTime at={offer.since} is_past={true}/></small>
    </header>
    if offer.chain is some(chain) {
      <p>"It has started a chain of {chain.steps.size.with_noun("runner", "runners")}."</p>
      <Track chain={chain}/>
      <MeetingNote meeting={chain.meeting}/>
    } else {
      <p>"Nobody can take it yet. It starts a chain as soon as someone can, so hold on to it."</p>
    }
    <div class="row">
      if offer.chain is some(chain) {
        <Progress chain={chain}/>
      } else {
        <span class="status">"Waiting for a runner"</span>
      }
      <span class="end">
        <WithdrawButton placement={offer.placement} shoes={offer.shoes} label="Take back"/>
      </span>
    </div>
  </article>
}
