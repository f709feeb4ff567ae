// The kinds of row that the server saves. No row can be made that breaks its `where`.
import ../share/shoes { Shoes, ShoeSize }

// One real pair, which keeps its id as it's passed on.
pub data Pair { id: Text, shoes: Shoes }

// A runner's place in line. `has` is the pair that they'll pass on once they have another, and
// `passed` has the ids of the pairs that they aren't to be offered again.
pub data Request { runner_id: Text, needs: ShoeSize, has: Pair?, since: Moment, passed: List<Text> = [] }
  where has is none or (has is some(pair) and pair.shoes.size < needs)
