// A chain that has ended, as one line that opens to show its track.
import locale
import ../../src/shown { ShownChain, ShownPair }
import ./spike { KindTag, SizeTag }
import ./track { Track }

// `pair` is the one that the reader knows the chain by.
pub view PastChain(chain: ShownChain, pair: ShownPair?) {
  ShownPair { size, shoes } = pair else return

  <details class="past">
    <summary>
      <span class="pair">
        <SizeTag size={size}/>
        <span>
          <strong>{shoes?.model else "A pair"}</strong>
          if shoes is some(described) { " " <KindTag kind={described.kind}/> }
          <small>{ending(chain)}</small>
        </span>
      </span>
      if chain.outcome is :completed(_) {
        <span class="badge success">
          "{chain.steps.size.with_noun("runner", "runners")} moved up"
        </span>
      } else {
        <span class="badge">"Called off"</span>
      }
    </summary>
    <Track chain={chain}/>
  </details>
}

fn ending(chain: ShownChain) -> Text {
  match chain.outcome {
    :open => ""
    :completed(at) => "Handed over on {locale.moment_date(at)}"
    :called_off(at, why) => "{why} on {locale.moment_date(at)}"
  }
}
