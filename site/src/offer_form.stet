// The form that offers a spare pair, and says what it would do.
import editing { Draft }
import widgets/toasts
import ../../share/shoes { Kind, Shoes, ShoeSize }
import ../../src/board { Board }
import ../../src/offers
import ./shoe_fields { ShoesFields, SizeHint }

pub view OfferForm(summary: Board) {
  var draft = Draft<Shoes>.blank()

  <form
    class="card"
    edits={edit @draft}
    key={1}
    on.submit={
      await Server.offers.offer(form)
      form.reset()
      toasts.show("Thank you! Your pair is listed under Your offers.", kind: :success)
    }
  >
    <h2>"Your spare pair"</h2>
    <ShoesFields
      size={edit @draft.size}
      model={edit @draft.model}
      kind={edit @draft.kind}
      note={edit @draft.note}
    />
    <SizeHint/>
    <p role="status" class="primary">
      if @draft.size.value() is some(size) {
        {forecast(summary, size, Kind.from_name(@draft.kind.text()))}
      }
    </p>
    <footer><button class="primary">"Offer this pair"</button></footer>
  </form>
}

fn forecast(summary: Board, size: ShoeSize, kind: Kind?) -> Text {
  demand = summary.wanted.first_where(it => it.size == size)
    else return "Nobody needs that size today, so it would wait on the shelf."
  reaches = if summary.own_size is some(own) and own.size == size {
    own.reaches
  } else {
    demand.reaches
  }

  if reaches.is_empty() {
    return "Nobody else needs that size today, so it would wait on the shelf."
  }

  reach = reaches.first_where(it => it.kind == kind) else {
    wanted = reaches.filter_map(it => it.kind?.label).join(" or ")
    return "It would wait on the shelf because of its kind. In that size we need {wanted}."
  }

  "That would start a chain of {reach.runners.with_noun("runner", "runners")}."
}
