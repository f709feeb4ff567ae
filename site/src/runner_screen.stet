// A runner's own screen, where they ask for a pair and answer their step.
import ../../src/requests
import ./layout { Shell }
import ./request_card { AskForm, RequestCard }
import ./step_card { StepCard }

view RunnerScreen() at "/spikes" in Shell {
  live request = await Server.requests.mine()

  <title>"My spikes"</title>
  <header>
    <hgroup>
      <h1>"My spikes"</h1><p>"You never give up a pair until you have the next one."</p>
    </hgroup>
  </header>
  if @request is some(request) {
    if request.chain is some(chain) { <StepCard chain={chain} key={chain.id}/> }
    <RequestCard request={request}/>
  } else {
    <AskForm/>
  }
}
