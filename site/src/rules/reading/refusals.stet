// How the reader says that it can't take a sheet.

// `message` says what's wrong, in words for the person who made the sheet.
pub data Unreadable { message: Text }

// What she can do about a refusal, which is less once the sheet has been started.
pub data Advice { too_large: Text, too_large_with_dates: Text, bad_date: Text }

pub const advice_for_new_sheet = Advice {
  too_large: "Try a shorter period.",
  too_large_with_dates: "Try a shorter period, or remove the date column.",
  bad_date: "Write each date as a real day, like 2027-01-04, or else remove the date column.",
}

const add_fewer =
  "That includes those already on the sheet, so add fewer, or start a new investigation."

pub const advice_for_addition = Advice {
  too_large: add_fewer,
  too_large_with_dates: add_fewer,
  bad_date: "This sheet is dated, so each carton needs a real day in a “date” column, like 2027-01-04.",
}
