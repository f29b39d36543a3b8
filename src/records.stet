// The rows that the server saves. A form shows the message that follows each `where`.
import text_search
import time
import unicode

// ## Ranches

pub type RanchName = Text
  where not it.is_blank() and it.char_count() <= 60, "Enter a name of up to 60 characters."

pub type Place = Text
  where not it.is_blank() and it.char_count() <= 80, "Say where it is, in up to 80 characters."

// How old a ranch's heifers are when they first run with a bull.
pub type HeiferAge = yearling | two_year_old

pub data Ranch { name: RanchName, place: Place, heifer_age: HeiferAge }

// ## Bulls

pub type BullName = Text
  where not it.is_blank() and it.char_count() <= 60, "Enter a name of up to 60 characters."

pub type BullNumber = Text
  where it.char_count() <= 30, "Enter a number of up to 30 letters and digits.",
    it.bytes.any(byte => byte.is_digit()), "A number needs at least one digit."

pub type Breed = Text
  where not it.is_blank() and it.char_count() <= 40, "Enter a breed of up to 40 characters."

pub type Notes = Text where it.char_count() <= 1_000, "Keep the notes to 1,000 characters."
pub type Year = Int where 1900 <= it <= 9999, "Enter a year in full, such as 2021."

// A bull who is `away` is on no member's ranch. He was sold or has died, or he's only on record as
// someone's father. One who is `offered` is still on his ranch.
pub type Standing = away | on_ranch | offered

pub data Bull {
  name: BullName,
  breed: Breed,
  notes: Notes = "",
  number: BullNumber,
  born: Year,
  father_id: Text?,

  // Once the secretary has struck out a father, the keeper can't just name him again.
  is_father_ruled_on: Bool = false,

  // His ranch. If he's away, it's the last that had him, or else whoever recorded him.
  keeper_id: Text,
  standing: Standing,

  // The last trade that moved him, by which the rules can tell that a move was agreed.
  last_trade_id: Text? = none,

  // This goes up each time that he leaves a ranch. It shows which tests were recorded since he last
  // came to one, whatever the clock has done.
  stay: Int = 0,
}

pub fn Bull.is_on(self, ranch_id: Str) -> Bool { @keeper_id == ranch_id and @standing is not :away }

// People write one number in many ways, so "AAA 1234-5" and "aaa12345" have the same key.
pub fn number_key(number: Str) -> Text {
  var key = ""
  for character in text_search.fold(number).chars {
    is_letter = unicode.is_letter(character) and not unicode.is_default_ignorable(character)
    if is_letter or character.is_digit() { key.push_char(character) }
  }

  key
}

expect number_key(" AAA 1234-5") == "aaa12345"

// A line in a bull's history. It has people's and bulls' names as they were at the time.
pub data Event { at: Moment, author_id: Text, summary: Text }

// ## Health tests

pub type TestKind = trich | soundness
pub type Outcome = passed | failed

pub type VetName = Text
  where not it.is_blank() and it.char_count() <= 100, "Enter a name of up to 100 characters."

pub data HealthTest {
  kind: TestKind,
  date: time.Date,
  outcome: Outcome,
  vet: VetName,
  author_id: Text,
  stay: Int,               // It's the bull's when this was recorded.
  strike: Strike? = none,  // One that's struck out counts for nothing.
}

pub data Strike { secretary_id: Text, reason: Reason }

// ## Requests to take in a bull

// An answer has the id of whoever gave it.
pub type RequestStatus =
  | waiting
  | approved(Text)
  | refused(Text)
  | withdrawn
  | bull_taken_in
  | bull_deleted

// It has his name as it was at the time, since his keeper can still delete him.
pub data Request {
  bull_id: Text,
  bull_name: BullName,
  ranch_id: Text,
  at: Moment,
  status: RequestStatus = :waiting,
}

// ## Disputes

pub type Reason = Text
  where not it.is_blank() and it.char_count() <= 1_000, "Explain it in up to 1,000 characters."

// `ruling` is none while it's open.
pub data Dispute {
  bull_id: Text,
  author_id: Text,
  at: Moment,
  complaint: Reason,
  ruling: Ruling? = none,
}

pub data Ruling { secretary_id: Text, at: Moment, is_corrected: Bool, reason: Reason }

// ## Herds

// The years that a bull served in one herd. `last` is none while he's still in use.
pub data Service {
  first: Year,
  last: Year?,

  // What each year was, if a correction has moved it up to his year of birth.
  first_was: Year? = none,
  last_was: Year? = none,
} where first <= (last else first)

// For any change but a correction. A year that's changed this way won't be moved back.
pub fn Service.with_years(self, first: Year, last: Year?) -> Service {
  Service {
    first,
    last,
    first_was: if first == @first { @first_was } else { none },
    last_was: if last == @last { @last_was } else { none },
  }
}

// Each year becomes what the herd had, or his year of birth if that's later.
pub fn Service.for_birth(self, born: Year, this_year: Year) -> Service {
  (first, first_was) = moved(@first, @first_was, born, this_year)
  old_last = @last else return Service { first, last: none, first_was }
  (last, last_was) = moved(old_last, @last_was, first, this_year)
  Service { first, last, first_was, last_was }
}

// A slip leaves no trace once it's put right.
pub proof fn only_the_last_birth_counts(service: Service, slip: Year, born: Year, this_year: Year) {
  require max(service.first_was else service.first, service.last_was else service.last else 1900)
    <= this_year
  claim service.for_birth(slip, this_year).for_birth(born, this_year)
    == service.for_birth(born, this_year)
}

// Returns the new year, and what it was. It can't go back to a year that hasn't come, as one may
// not have if the clock has been set back.
fn moved(year: Year, was: Year?, earliest: Year, this_year: Year) -> (Year, Year?) {
  own = was else year
  new = max(earliest, if own <= this_year { own } else { year })
  (new, if new == own { none } else { own })
}

// ## Trades

// A bull, and the ranch that would give him up.
pub data Side { ranch_id: Text, bull_id: Text }

// The last four cases have the id of the bull that the trade fell through for.
pub type TradeStatus =
  | open
  | agreed
  | completed
  | declined
  | withdrawn
  | called_off(ranch_id: Text, reason: Reason)
  | rancher_disabled(ranch_id: Text)
  | bull_gone(Text)
  | offer_ended(Text)
  | record_changed(Text)
  | failed_trich(Text)

pub data Trade {
  proposer: Side,
  recipient: Side,
  proposed_at: Moment,
  status: TradeStatus = :open,
  ended_at: Moment? = none,

  // This and the confirmations stay as they were once it has ended. A trade that an earlier release
  // made may have neither, as older_data.stet says.
  was_agreed: Bool = false,

  // Each ranch's Confirmation, as it's saved. Only the rules and claims read these directly.
  has_proposer_confirmed: Bool = false,
  has_recipient_confirmed: Bool = false,
  proposer_canceled_over: BullName? = none,
  recipient_canceled_over: BullName? = none,
} where proposer.ranch_id != recipient.ranch_id

// Thirty days. After that, the proposer may have made other plans.
const time_to_answer = 720h

pub fn Trade.expires_at(self) -> Moment {
  claim result == @proposed_at + 24h * 30

  @proposed_at + time_to_answer
}

// A proposal that has expired is still saved as `open`, so ask this.
pub fn Trade.is_live(self, now: Moment) -> Bool {
  claim result == (@status == :open and now < @proposed_at + 24h * 30)

  @status is :open and now < @expires_at()
}

// `canceled` names the bull whose dispute did that. It's his name at the time, since he can be
// deleted once the dispute is withdrawn.
pub type Confirmation = not_given | given | canceled(over: BullName)

// For one of its two ranches.
pub fn Trade.confirmation(self, ranch_id: Str) -> Confirmation {
  if @proposer.ranch_id == ranch_id {
    saved_as(@has_proposer_confirmed, @proposer_canceled_over)
  } else {
    saved_as(@has_recipient_confirmed, @recipient_canceled_over)
  }
}

pub fn Trade.set_confirmation(edit self, ranch_id: Str, new: Confirmation) {
  if @proposer.ranch_id == ranch_id {
    (@has_proposer_confirmed, @proposer_canceled_over) = (new is :given, new.canceled_over())
  } else {
    (@has_recipient_confirmed, @recipient_canceled_over) = (new is :given, new.canceled_over())
  }
}

// Older data keeps the name after the ranch has confirmed again, so the flag comes first.
fn saved_as(is_given: Bool, canceled_over: BullName?) -> Confirmation {
  if is_given { return :given }
  if canceled_over is some(name) { :canceled(name) } else { :not_given }
}

pub fn Confirmation.canceled_over(self) -> BullName? {
  if self is :canceled(name) { name } else { none }
}

pub fn Trade.is_confirmed_by(self, ranch_id: Str) -> Bool { @confirmation(ranch_id) is :given }

pub fn Trade.has_bull(self, id: Str) -> Bool {
  claim result == [@proposer, @recipient].any(side => side.bull_id == id)

  @proposer.bull_id == id or @recipient.bull_id == id
}

// Returns that ranch's side, and then the other.
pub fn Trade.sides_for(self, ranch_id: Str) -> (Side, Side) {
  if @proposer.ranch_id == ranch_id { (@proposer, @recipient) } else { (@recipient, @proposer) }
}

pub type MessageText = Text
  where not it.is_blank() and it.char_count() <= 2_000, "Write a message of up to 2,000 characters."

// These have phone numbers and directions in them, so they're saved as private rows.
pub data Message { author_id: Text, at: Moment, text: MessageText }

// ## Years

// Each year is the year in UTC.
pub fn year_of(moment: Moment) -> Year { Year(time.date(moment).year) }
