// The team's totals, and a chart of how far a pair in each size would go.
import ../../src/board { Board }
import ./spike { SizeTag }

pub view TeamTotals(summary: Board) {
  <dl class="stats">
    <div><dt>"Runners moved up"</dt><dd>"{summary.totals.runners_moved}"</dd></div>
    <div><dt>"Handovers"</dt><dd>"{summary.totals.handovers}"</dd></div>
    <div><dt>"Longest chain"</dt><dd>"{summary.totals.longest_chain}"</dd></div>
    <div><dt>"In line now"</dt><dd>"{summary.totals.in_line}"</dd></div>
  </dl>
}

pub view WantedSizes(summary: Board) {
  live furthest = summary.wanted.map(demand => demand.reach).max() else 1

  <div class="card stack">
    <hgroup><h2>"Sizes we need"</h2><p>"How many runners one pair would move up today."</p></hgroup>
    if summary.wanted.is_empty() {
      <p class="empty">"Nobody is waiting for an offer right now."</p>
    }
    <ul class="wanted">
      for demand in summary.wanted {
        <li>
          <SizeTag size={demand.size}/>
          <span class="reach">
            <span class="bar" style.width="{demand.reach * 100 / @furthest}%">
              {demand.reach.with_noun("runner", "runners")}
            </span>
          </span>
          <small class="muted">"{demand.waiting} waiting"</small>
        </li>
      }
    </ul>
  </div>
}
