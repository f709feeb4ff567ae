// Takes a spare pair off offer, once the person has confirmed it.
import calls
import widgets/dialog
import ../../src/offers { Placement }

pub view WithdrawButton(placement: Placement, model: Str, label: Str) {
  live decision = calls.deciding_on(placement)

  action withdraw() {
    skip if running

    detail = if placement.chain_id is none {
      ""
    } else {
      "That calls off the chain that it has started."
    }

    if await dialog.confirm("Withdraw {model}?", detail, accept: "Withdraw", is_destructive: true) {
      await Server.offers.withdraw(@decision.seen)
    }
  }

  <button aria-label="{label} {model}" on.click={withdraw()}>{label}</button>
}
