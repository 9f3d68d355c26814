// Which glues, presses, molds and shifts are unknown, and which are one value spelled in two ways.
import unicode
import ../sheet { Carton, Condition, Factor, conditions_of }

// Whether a cell says that nobody knows its value, or that a spreadsheet couldn't work it out.
pub fn is_unknown(cell: Str) -> Bool {
  key = unicode.name_key(cell)
  key is "n/a" | "unknown" | "tbd" | "null"
    or key is "#n/a" | "#null!" | "#ref!" | "#value!" | "#name?" | "#num!" | "#div/0!"
    or unicode.trim_where(cell, char => not is_letter_or_digit(char)).is_empty()
}

fn is_letter_or_digit(char: Char) -> Bool {
  unicode.is_letter(char)
    or unicode.category(char) is :decimal_number | :letter_number | :other_number
}

// "Night", "night" and "Night shift" are one shift, which is spelled as it was the first time.
pub type Spellings { first_seen: Map<Condition, Text> = Map() }
  claim every _, spelling in @first_seen { not is_unknown(spelling) }

pub fn Spellings.usual(edit self, factor: Factor, typed: Str) -> Text {
  proved require not is_unknown(typed)

  key = unicode.name_key(typed)
  value = unicode.words(key).filter(word => word != factor.name).join(" ")
  @first_seen.get_or_insert(Condition { factor, value }, typed)
}

pub fn spellings_of(cartons: [Carton]) -> Spellings {
  var spellings = Spellings {}
  for condition in conditions_of(cartons) {
    if not is_unknown(condition.value) { _ = spellings.usual(condition.factor, condition.value) }
  }

  spellings
}
