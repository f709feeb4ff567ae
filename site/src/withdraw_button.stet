// Takes a spare pair off offer, once the person has confirmed it.
import calls
import widgets/dialog
import ../../share/shoes { Shoes, kind_text }
import ../../src/offers { Placement }

pub view WithdrawButton(placement: Placement, shoes: Shoes, label: Str) {
  live decision = calls.deciding_on(placement)

  action withdraw() {
    skip if running

    detail = if placement.chain_id is none {
      ""
    } else {
      "That calls off the chain that it has started."
    }

    question = "Withdraw {shoes.model} ({kind_text(shoes.kind)})?"
    if await dialog.confirm(question, detail, accept: "Withdraw", is_destructive: true) {
      await Server.offers.withdraw(@decision.seen)
    }
  }

  <button aria-label="{label} {shoes.model}" on.click={withdraw()}>{label}</button>
}
