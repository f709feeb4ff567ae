// A chain as the page gets it. access.stet fills it in with only what its reader may see.
import ../share/shoes { Shoes, ShoeSize }

// `shoes` is none if the reader may only know the size.
pub data ShownPair { size: ShoeSize, shoes: Shoes? }

pub data Runner { id: Text, name: Text }

// `runner` is none if the reader may not know who it is.
pub data ShownStep {
  runner: Runner?,
  is_mine: Bool,
  has_agreed: Bool,
  takes: ShownPair,
  gives: ShownPair?,
}

pub data ShownChain { key id: Text, steps: List<ShownStep>, proposed: Moment }
