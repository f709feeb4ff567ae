// When and where a coach has asked a chain's people to bring their pairs.

pub type Venue = Text
  where not it.is_blank() and it.char_count() <= 80, "Say where, in up to 80 characters."

pub data Meeting { at: Moment, place: Venue }
