// Shoe sizes and descriptions, which the server and the page both use.

pub const largest_size = 32

// A US unisex size, counted in halves so that it's a whole number. Size 8½ is 17.
pub type ShoeSize = Int where 2 <= it <= largest_size, "Choose a size from 1 to 16."

pub const all_sizes: List<ShoeSize> = List.filled_by(largest_size - 1, i => ShoeSize(i + 2))

pub fn size_text(size: ShoeSize) -> Text {
  if size % 2 == 0 { "{size / 2}" } else { "{size / 2}½" }
}

expect size_text(16) == "8" and size_text(17) == "8½"
expect all_sizes.first() == 2 and all_sizes.last() == 32

// A form shows the message that follows each `where`.
pub type Model = Text
  where not it.is_blank() and it.char_count() <= 60,
    "Name the make or model, in up to 60 characters."

pub type Note = Text where it.char_count() <= 200, "Keep the note to 200 characters."

// What its owner says about a pair.
pub data Shoes { size: ShoeSize, model: Model, note: Note = "" }
