// Reads the day from a cell that may have a time too.
import time { Date, TimeOfDay }
import unicode

// A time after the day is ignored, but anything else there, such as a second date, isn't.
pub fn parse_date(cell: Str) -> Date? {
  day = cell.first_bytes(10)
  rest = cell[day.size..]
  if not rest.is_empty() and not (rest[0] is ' ' | 'T' | 't' and is_time(rest[1..].trim())) {
    return none
  }

  Date.parse(day)
}

const clock_characters = ascii_set("0123456789:.")

// A time is like 06:30, 6:30:00 PM or 06:30:00.5+01:00.
fn is_time(text: Str) -> Bool {
  clock = text[..text.bytes.skip(0, clock_characters)]
  ending = unicode.trim(text[clock.size..]).lower_ascii()
  (TimeOfDay.parse(clock) else TimeOfDay.parse("0{clock}")) is not none
    and (ending is "" | "am" | "pm" | "z" | "utc" or is_offset(ending))
}

fn is_offset(text: Str) -> Bool {
  digits = text.strip_prefix("+") else text.strip_prefix("-") else return false
  digits.replace(":", "").size is 2 | 4 and digits.replace(":", "").parse_digits(10) is not none
}
