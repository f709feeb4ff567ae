// A chain as the page gets it. access.stet fills it in with only what its reader may see.
import ../share/meeting { Meeting }
import ../share/shoes { Shoes, ShoeSize }

// `shoes` is none if the reader may only know the size.
pub data ShownPair { size: ShoeSize, shoes: Shoes? }

pub data Runner { id: Text, name: Text }

// `runner` is none if the reader may not know who it is.
pub data ShownStep {
  runner: Runner?,
  is_mine: Bool,
  has_agreed: Bool,
  takes: ShownPair,
  gives: ShownPair?,
}

// `why` is the start of a sentence, such as "A runner said no".
pub type Outcome = open | completed(at: Moment) | called_off(at: Moment, why: Text)

// `donor` is a name, which only coaches get. It's none for them too if the pair was on the shelf.
pub data ShownChain {
  key id: Text,
  donor: Text?,
  spare_id: Text?,  // also only for coaches
  steps: List<ShownStep>,
  proposed: Moment,
  meeting: Meeting?,
  reminded: Moment?,  // only for coaches, and only while it's open
  outcome: Outcome,
}
