// The team's totals, and a chart of how far a pair of each size and kind would go.
import ../../src/board { Board }
import ./spike { SizeTag }

pub view TeamTotals(summary: Board) {
  <dl class="stats">
    <div><dt>"Runners moved up"</dt><dd>"{summary.totals.runners_moved}"</dd></div>
    <div><dt>"Handovers"</dt><dd>"{summary.totals.handovers}"</dd></div>
    <div><dt>"Longest chain"</dt><dd>"{summary.totals.longest_chain}"</dd></div>
    <div><dt>"In line now"</dt><dd>"{summary.totals.in_line}"</dd></div>
  </dl>
}

pub view WantedSizes(summary: Board) {
  live furthest =
    summary.wanted.flat_map(demand => demand.reaches).map(reach => reach.runners).max() else 1

  <div class="card stack">
    <hgroup><h2>"Sizes we need"</h2><p>"How many runners one pair would move up today."</p></hgroup>
    if summary.wanted.is_empty() {
      <p class="empty">"Nobody is waiting for an offer right now."</p>
    }
    <ul class="wanted">
      for demand in summary.wanted {
        <li>
          <div>
            <SizeTag size={demand.size}/><small class="muted">"{demand.waiting} waiting"</small>
          </div>
          <dl>
            for i, reach in demand.reaches key i {
              kind = reach.kind else continue  // Nobody ticks "Not sure".
              <dt>{kind.label}</dt>
              <dd>
                <span class="bar" style.width="{reach.runners * 100 / @furthest}%">
                  {reach.runners.with_noun("runner", "runners")}
                </span>
              </dd>
            }
          </dl>
        </li>
      }
    </ul>
  </div>
}
