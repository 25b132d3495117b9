// The reasons that a line is refused. After any of them, the same question is asked again.
// refusals.stet has their wording.

pub type Mistake =
  | not_utf8
  | line_too_long
  | not_a_choice
  | bad_address
  | bad_name
  | bad_date
  | future_date
  | table_ended
  | no_such_date
  | lunar_words
  | outside_table
  | bad_hour
  | bad_number
  | bad_order
  | bad_year(YearUse)
  | nobody
  | household_full
  | no_such_household
  | no_such_lamp
  | nothing_to_repeat
  | lamps_full(lamp: Text, free: Int)
  | has_lamps(household: Int)
  | changed_elsewhere
  | register_full
  | not_saved
  | maybe_saved

// Slips can only be for two years, but a roll can be for any.
pub type YearUse = slips | roll
