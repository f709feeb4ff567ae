// A runner's own screen, where they ask for a pair and answer their step.
import ../../src/history
import ../../src/requests
import ./layout { Shell }
import ./past_chain { PastChain }
import ./request_card { AskForm, RequestCard }
import ./step_card { StepCard }
import ./welcome { HowItWorks }

view RunnerScreen() at "/spikes" in Shell {
  live request = await Server.requests.mine()
  live past = await Server.history.as_runner()
  live has_agreed =
    @request?.chain is some(chain) and chain.steps.any(step => step.is_mine and step.has_agreed)

  <title>"My spikes"</title>
  <header>
    <hgroup>
      <h1>"My spikes"</h1><p>"You never give up a pair until you have the next one."</p>
    </hgroup>
  </header>

  // This also explains why someone who had said yes is being asked again.
  if not @has_agreed and @past.setback?.outcome is some(:called_off(_, why)) {
    <p class="alert">"Your last chain was called off. {why}. You've kept your place in line."</p>
  }
  if @request is some(request) {
    if request.chain is some(chain) { <StepCard chain={chain} key={chain.id}/> }
    <div class="halves">
      <RequestCard request={request}/>if request.chain is none { <HowItWorks/> }
    </div>
  } else {
    <div class="halves"><AskForm/><HowItWorks/></div>
  }
  if not @past.received.is_empty() {
    <h2>"Pairs you've received"</h2>
    <div>
      for chain in @past.received {
        <PastChain chain={chain} pair={chain.steps.first_where(step => step.is_mine)?.takes}/>
      }
    </div>
  }
}
