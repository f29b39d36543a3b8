// The rows that the server saves. A form shows the message that follows each `where`.

// ## Ranches

pub type RanchName = Text
  where not it.is_blank() and it.char_count() <= 60, "Enter a name of up to 60 characters."

pub type Place = Text
  where not it.is_blank() and it.char_count() <= 80, "Say where it is, in up to 80 characters."

// How old a ranch's heifers are when they first run with a bull.
pub type HeiferAge = yearling | two_year_old

pub data Ranch { name: RanchName, place: Place, heifer_age: HeiferAge }
