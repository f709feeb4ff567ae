// A coach's view of who is in line, and of what's on the shelf.
import calls { Seen }
import icons { Icon }
import locale
import extra/data_table { DataTable }
import widgets/dialog
import widgets/menus
import widgets/toasts
import ../../share/shoes { Kind, kind_choices, kind_text, size_text }
import ../../src/line { Entry, PairKind, ShelvedPair }
import ./layout { Shell }
import ./spike { PairSummary }
import ./withdraw_button { WithdrawButton }

view LineScreen() at "/line" in Shell {
  live entries = await Server.line.entries()
  live shelf = await Server.line.shelf()

  <title>"The line"</title>
  <header>
    <hgroup><h1>"The line"</h1><p>"Only coaches can see who has asked for a pair."</p></hgroup>
  </header>
  <LineTable entries={@entries}/>
  <section>
    <hgroup><h2>"On the shelf"</h2><p>"Spare pairs that nobody can take yet."</p></hgroup>
    if @shelf.is_empty() { <p class="empty">"The shelf is empty."</p> }
    <ul class="list">
      for pair in @shelf key pair.placement.pair_id { <ShelfRow pair={pair}/> }
    </ul>
  </section>
}

view LineTable(entries: List<Entry>) {
  live columns = [
    data_table.column("name", "Runner"),
    data_table.column("needs", "Needs", searchable: false),
    data_table.column("ticks", "Could use", cell_class: "wrap"),
    data_table.column("has", "Has", searchable: false),
    data_table.column("model", "Their pair", cell_class: "wrap"),
    data_table.column("kind", "Its kind"),
    data_table.column("place.since", "In line since"),
    data_table.column("status", "Status", has_data: false),
    data_table.actions_column("Remove"),
  ]
  live table =
    data_table.table(entries, entry => entry.place.runner_id, @columns, default_sort: "place.since")

  <DataTable table={@table} label="Runners in line" empty="Nobody is in line.">
    view cell(entry, field) {
      match field {
        "needs" => "{size_text(entry.needs)}"
        "has" => "{entry.has.map(size_text) else "None"}"
        "place.since" => "{locale.moment_date(entry.place.since)}"
        "status" => if entry.place.chain_id is none {
          <span class="badge">"Waiting"</span>
        } else {
          <span class="badge primary">"In a chain"</span>
        }
        "actions" => <RemoveButton entry={entry}/>
        else => "{@table.cell_text(entry, field)}"
      }
    }
  </DataTable>
}

view RemoveButton(entry: Entry) {
  live decision = calls.deciding_on(entry.place)

  action remove() {
    skip if running

    detail = "They lose their place, and any chain that they're in is called off."
    if await dialog.confirm(
      "Remove {entry.name} from the line?",
      detail,
      accept: "Remove",
      is_destructive: true,
    ) {
      await Server.line.remove(@decision.seen)
    }
  }

  <button class="ghost icon small" aria-label="Remove {entry.name}" on.click={remove()}>
    <Icon name={icons.x}/>
  </button>
}

view ShelfRow(pair: ShelvedPair) {
  <li class="shelved">
    <PairSummary shoes={pair.shoes}/>
    <small class="muted end">
      if pair.donor is some(name) { "Offered by {name}" } else { "Left over from a chain" }
    </small>
    <KindMenu pair={pair}/>
    <WithdrawButton placement={pair.placement} shoes={pair.shoes} label="Remove"/>
  </li>
}

view KindMenu(pair: ShelvedPair) {
  live decision =
    calls.deciding_on(PairKind { pair_id: pair.placement.pair_id, kind: pair.shoes.kind })

  <menus.Menu aria-label="Set kind of {pair.shoes.model}">
    view label() { "Set kind" <Icon name={icons.chevron_down}/> }
    for i, kind in kind_choices key i {
      <menus.RadioItem
        checked={kind == pair.shoes.kind}
        on.click={await set_kind(@decision.seen, kind)}
      >
        {kind_text(kind)}
      </menus.RadioItem>
    }
  </menus.Menu>
}

// A pair that starts a chain leaves the shelf, so its row can't be what shows that this worked.
fn set_kind(seen: Seen<PairKind>, kind: Kind?) {
  await Server.line.set_kind(seen, kind)
  toasts.show("That pair's kind is now “{kind_text(kind)}”.", kind: :success)
}
