// The coaches' view of everyone who is in line, and of the pairs that are waiting for a runner.
import calls { Seen }
import fields
import server/backend { Staff, Tx, User }
import ../share/shoes { Kind, Shoes, ShoeSize, kind_text, ticks_text }
import ./account
import ./offers { Placement }
import ./records { Request }
import ./state { State, Viewer }

// What a coach's decision to remove a request depends on.
pub data Place { runner_id: Text, since: Moment, chain_id: Text? }

// `model` and `kind` are those of their outgrown pair, and are blank if they have none.
pub data Entry {
  place: Place,
  name: Text,
  needs: ShoeSize,
  ticks: Text,
  has: ShoeSize?,
  model: Text,
  kind: Text,
}

pub Entry is fields.Fields  // for the page's table

// Longest wait first.
export query entries(staff: Staff, db: State) -> List<Entry> {
  viewer = state.viewer(User.of_staff(staff))
  db.all_requests(viewer).map(request => Entry {
    place: place_of(db, viewer, request),
    name: account.name_of(db, request.runner_id),
    needs: request.needs,
    ticks: ticks_text(request.ticks),
    has: request.has?.shoes.size,
    model: request.has?.shoes.model else "",
    kind: request.has.map(pair => kind_text(pair.shoes.kind)) else "",
  })
}

fn place_of(db: State, viewer: Viewer, request: Request) -> Place {
  Request { runner_id, since, .. } = request
  Place { runner_id, since, chain_id: db.chain_of_runner(viewer, runner_id)?.id }
}

export mutation remove(staff: Staff, edit db: State, edit tx: Tx, seen: Seen<Place>) {
  viewer = state.viewer(User.of_staff(staff))
  request = db.all_requests(viewer).first_where(it => it.runner_id == seen.value.runner_id)
    else fail calls.invalid("They aren't in line any more.")
  seen.check_unchanged(place_of(db, viewer, request))
  db.remove_from_line(edit tx, seen.value.runner_id)
}

// `donor` is none for a pair that a handover left over.
pub data ShelvedPair { placement: Placement, shoes: Shoes, donor: Text? }

// Smallest first.
export query shelf(staff: Staff, db: State) -> List<ShelvedPair> {
  spares = db.shelf(state.viewer(User.of_staff(staff))).sorted_by(spare => spare.pair.shoes.size)
  spares.map(spare => ShelvedPair {
    placement: Placement { pair_id: spare.pair.id, chain_id: none },
    shoes: spare.pair.shoes,
    donor: spare.donor_id.map(id => account.name_of(db, id)),
  })
}

// What a coach's correction of a pair's kind depends on.
pub data PairKind { pair_id: Text, kind: Kind? }

export mutation set_kind(_: Staff, edit db: State, edit tx: Tx, seen: Seen<PairKind>, kind: Kind?) {
  pair_id = seen.value.pair_id
  seen.check_unchanged(PairKind { pair_id, kind: db.spare_to_correct(tx, pair_id).pair.shoes.kind })
  db.set_kind(edit tx, pair_id, kind)
}
