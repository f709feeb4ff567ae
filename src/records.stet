// The kinds of row that the server saves. No row can be made that breaks its `where`.
import ../share/meeting { Meeting }
import ../share/shoes { Shoes, ShoeSize, Ticks, all_ticked, suits }
import ./news { News }

// One real pair, which keeps its id as it's passed on.
pub data Pair { id: Text, shoes: Shoes }

// A runner's place in line. `has` is the pair that they'll pass on once they have another, and
// `passed` has the ids of the pairs that they aren't to be offered again. `left_out_of` has those
// of the spare pairs whose chains a coach has had go on without them.
pub data Request {
  runner_id: Text,
  needs: ShoeSize,
  has: Pair?,
  since: Moment,
  passed: List<Text> = [],
  left_out_of: List<Text> = [],
  ticks: Ticks = all_ticked,  // The default is for requests from before there were kinds.
} where has is none or (has is some(pair) and pair.shoes.size < needs)

// A pair that nobody has to get something back for. It has no donor if a chain left it over.
pub data Spare { pair: Pair, donor_id: Text?, since: Moment }

// Sizes only go down along a chain, so a donor who needs their own pair's size could only be the
// one to take it. With any other size they may still come later.
pub fn Request.may_join(self, spare: Spare) -> Bool {
  would_take_own = spare.donor_id == @runner_id and @needs == spare.pair.shoes.size
  not would_take_own and not @left_out_of.has(spare.pair.id)
}

// One runner's part in a chain. They take a pair in the size that they asked for, so there's no way
// to write a step in which someone only gives.
pub data Step { runner_id: Text, needs: ShoeSize, takes: Pair, gives: Pair? }
  where takes.shoes.size == needs
    and (gives is none or (gives is some(pair) and pair.shoes.size < needs))

pub fn Step.answers(self, request: Request) -> Bool {
  @runner_id == request.runner_id
    and @needs == request.needs
    and @gives == request.has
    and suits(@takes.shoes.kind, request.ticks)
}

// Why a chain was called off.
pub type Cause =
  | declined(runner_id: Text)
  | skipped(runner_id: Text)
  | request_changed(runner_id: Text)
  | left_line(runner_id: Text)
  | spare_withdrawn

pub type Status = open | completed(at: Moment) | called_off(at: Moment, cause: Cause)

pub data Chain {
  spare: Spare,
  steps: List<Step>,
  proposed: Moment,
  agreed: List<Text> = [],  // the ids of the runners who have said yes
  meeting: Meeting? = none,
  status: Status = :open,
  reminded: Moment? = none,  // when a coach last pressed Remind
}
  where is_linked(spare.pair, steps)
    and steps.last()?.gives?.id != spare.pair.id
    and (status is not :completed(_) or all_agree(steps, agreed))

// The first runner takes the spare pair, and each of the rest takes the pair that's just been
// freed.
fn is_linked(spare: Pair, steps: [Step]) -> Bool {
  steps.first()?.takes == spare
    and every i in 1..steps.size { steps[i - 1].gives == steps[i].takes }
}

fn all_agree(steps: [Step], agreed: [Text]) -> Bool {
  steps.all(step => agreed.has(step.runner_id))
}

pub fn Chain.is_agreed(self) -> Bool { all_agree(@steps, @agreed) }

// The ids of the runners who haven't agreed.
pub fn Chain.awaited(self) -> List<Text> {
  @steps.map(step => step.runner_id).filter(id => not @agreed.has(id))
}

// The last runner's old pair, if they have one.
pub fn Chain.left_over(self) -> Pair? {
  claim result?.id != @spare.pair.id

  @steps.last()?.gives
}

pub fn Chain.step_of(self, runner_id: Str) -> read Step? {
  @steps.first_where(step => step.runner_id == runner_id)
}

pub fn Chain.includes(self, runner_id: Str) -> Bool {
  @steps.any(step => step.runner_id == runner_id)
}

// Whether the runner's step, if they have one, is what this request asks for.
pub fn Chain.answers(self, request: Request) -> Bool {
  @steps.all(step => step.runner_id != request.runner_id or step.answers(request))
}

// The ids of its runners and its donor.
pub fn Chain.people(self) -> List<Text> {
  var ids = @steps.map(step => step.runner_id)
  if @spare.donor_id is some(donor_id) and not ids.has(donor_id) { ids.push(donor_id) }
  ids
}

// The time after an email in which its reader isn't sent the same news again. `held` has the ids of
// the chains that they'd otherwise have been told about, and `reminders` of those among them that a
// coach has reminded them of.
pub data QuietHour { until: Moment, held: List<Text> = [], reminders: List<Text> = [] }

// An email about a handover that hasn't gone yet. `id` lets a mailbox hide a second copy.
pub data Letter { id: Text, news: News, chain_id: Text, failing_since: Moment? = none }

// The brief's promises about any chain that exists. If a `where` above is weakened, this fails.
pub proof fn chains_keep_their_promises(chain: Chain) {
  claim every step in chain.steps { step.takes.shoes.size == step.needs }
  claim every step in chain.steps {
    if step.gives is some(given) { given.shoes.size < step.takes.shoes.size }
  }

  claim every i in 0..chain.steps.size - 1 { chain.steps[i].gives == chain.steps[i + 1].takes }
  claim if chain.status is :completed(_) {
    every step in chain.steps { chain.agreed.has(step.runner_id) }
  }
}
