// Shoe sizes, kinds and descriptions, which the server and the page both use.

pub const largest_size = 32

// A US unisex size, counted in halves so that it's a whole number. Size 8½ is 17.
pub type ShoeSize = Int where 2 <= it <= largest_size, "Choose a size from 1 to 16."

pub const all_sizes: List<ShoeSize> = List.filled_by(largest_size - 1, i => ShoeSize(i + 2))

pub fn size_text(size: ShoeSize) -> Text {
  if size % 2 == 0 { "{size / 2}" } else { "{size / 2}½" }
}

expect size_text(16) == "8" and size_text(17) == "8½"
expect all_sizes.first() == 2 and all_sizes.last() == 32

pub table Kind | label: Str {
  sprint       | "Sprint"
  distance     | "Distance"
  jumps        | "Jumps"
  all_round    | "All-round"
}

// What can be said of a pair's kind. It's none if nobody is sure.
pub const kind_choices: List<Kind?> = Kind.all.map(kind => some(kind)) + [none]

pub fn kind_text(kind: Kind?) -> Text { kind?.label else "Not sure" }

// A form shows the message that follows each `where`.
pub type Model = Text
  where not it.is_blank() and it.char_count() <= 60,
    "Name the make or model, in up to 60 characters."

pub type Note = Text where it.char_count() <= 200, "Keep the note to 200 characters."

// The kinds that a runner could use, in any order.
pub type Ticks = List<Kind> where 1 <= it.size <= 4, "Tick at least one kind."

pub const all_ticked: Ticks = [:sprint, :distance, :jumps, :all_round]

pub fn ticks_text(ticks: Ticks) -> Text {
  Kind.all.filter(kind => ticks.has(kind)).map(kind => kind.label).join(", ")
}

expect ticks_text([:all_round, :sprint]) == "Sprint, All-round"

// A pair that nobody is sure of could turn out to be of any kind.
pub fn suits(kind: Kind?, ticks: Ticks) -> Bool {
  claim result == every actual: Kind {
    if kind is none or kind == actual { ticks.has(actual) }
  }

  match kind {
    some(known) => ticks.has(known)
    none => Kind.all.all(possible => ticks.has(possible))
  }
}

expect suits(:jumps, [:sprint, :jumps]) and suits(none, all_ticked)
expect not suits(:all_round, [:sprint]) and not suits(:sprint, [:all_round])
expect not suits(none, [:sprint, :distance, :jumps, :jumps])

// What its owner says about a pair.
pub data Shoes { size: ShoeSize, model: Model, note: Note = "", kind: Kind? = none }
