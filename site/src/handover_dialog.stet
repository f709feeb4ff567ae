// The coach ticks off every pair before any changes hands, so nobody is left with an empty bag.
import widgets/dialog
import widgets/toasts
import ../../share/shoes { kind_text, size_text }
import ../../src/coaching
import ../../src/shown { ShownChain, ShownPair }

data Transfer { pair: ShownPair, from: Text, to: Text }

fn transfers(chain: ShownChain) -> List<Transfer> {
  var found = List<Transfer>(), from = chain.donor else "The shelf"
  for step in chain.steps {
    to = step.runner?.name else "A runner"
    found.push(Transfer { pair: step.takes, from, to })
    from = to
  }

  if chain.steps.last()?.gives is some(pair) {
    found.push(Transfer { pair, from, to: "The shelf" })
  }

  found
}

pub view HandoverDialog(chain: ShownChain, on.close) {
  live all = transfers(chain)
  var is_here = List.filled(@all.size, false)

  <dialog.Dialog aria-label="Handover" on.close={on.close()}>
    <form data-never-store="" on.submit={await confirm(chain.id, chain.steps.size)}>
      <hgroup>
        <h2>"Is every pair here?"</h2>
        <p>"Tick them all before any changes hands. A handover can't be undone."</p>
      </hgroup>
      for i, transfer in @all key i {
        <label class="transfer">
          <input type="checkbox" checked={edit @is_here[i]}/>
          <span>
            <strong>
              <span class="giver" dir="auto">{transfer.from}</span>
              <span class="arrow">" → "</span>
              <span class="taker" dir="auto">{transfer.to}</span>
            </strong>
            <small>
              "Size {size_text(transfer.pair.size)}"
              if transfer.pair.shoes is some(shoes) { ", {shoes.model} ({kind_text(shoes.kind)})" }
            </small>
          </span>
        </label>
      }
      <footer>
        <button type="button" on.click={on.close()}>"Not yet"</button>
        <button class="primary" disabled={@is_here.has(false)}>"Confirm handover"</button>
      </footer>
    </form>
  </dialog.Dialog>
}

fn confirm(chain_id: Text, runners: Int) {
  await Server.coaching.confirm_handover(chain_id)
  toasts.show("{runners.with_noun("runner has", "runners have")} spikes that fit.", kind: :success)
}
