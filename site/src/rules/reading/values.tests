import random
import ../sheet_csv { read }
import ./cells { unknown_advice, headings, numbered_sheet, refusal, unknowns }

test "a value is the same with or without its factor's name" {
  reading = read("{headings}1,A,2,x,Night\n2,A,Press 2,x,Night shift")
  expect reading.cartons.map(it => "{it.press} {it.shift}") == ["2 Night", "2 Night"]
}

const real_values: [Str] = [
  "A", "0", "NA", "G-2?", "none", "unknown 2", "Glue ?", "夜", "٣", "②", "#1", "REF", "null 2",
]

test "a sheet is refused at its first unknown, unless that fills its column" (seed: u32) {
  var rng = random.new(seed)
  size = 1 + rng.below(4)
  var lines = List.filled_by(size, at => "C{at}"), problems = List<(Int, Text)>()
  for factor in Factor.all {
    // A column starts as all one unknown or all real, and then a few of its cells change.
    usual = if rng.chance(0.3) { some(rng.below(unknowns.size)) } else { none }
    kinds = List.filled_by(size, _ => match rng.below(16) {
      0 => some(rng.below(unknowns.size))
      1 => none
      else => usual
    })

    for at, kind in kinds {
      ways = if kind is some(which) { unknowns[which][..] } else { real_values }
      cell = ways[rng.below(ways.size)]
      lines[at].add(",{cell}")
      if kind is not none and kinds.any(other => other != kind) {
        problems.push(
          (at, "Line {at + 2} has an unknown {factor.name}, “{cell.trim()}”. {unknown_advice}")
        )
      }
    }
  }

  expect refusal(headings + lines.join("\n"))
    == (problems.min_by(((at, _)) => at).map(((_, message)) => message) else "accepted")
}

test "every unknown is refused beside a real value, and accepted by itself" {
  for unknown in unknowns.flat_map(ways => ways) {
    expect refusal("{headings}1,{unknown},1,x,D\n2,{unknown},2,x,D") == "accepted"
    for real in real_values {
      expect refusal("{headings}1,{real},1,x,D\n2,{unknown},1,x,D")
        == "Line 3 has an unknown glue, “{unknown.trim()}”. {unknown_advice}"
    }
  }
}

test "an empty cell is refused even in a column that's never recorded" {
  expect refusal("{headings}1,A,1,,D\n2,B,1,,D")
    == "Line 2 has no mold. {unknown_advice} If it's never recorded, put n/a in every row."
  expect refusal("{headings}1,A,1,n/a,D\n2,B,1,,D")
    == "Line 2 has an unknown mold, “n/a”. {unknown_advice}"
}

test "a column that's never recorded is one condition, and counts toward the limit" {
  expect read("{headings}1,A,1,N/A,D\n2,B,1,n/a,D").cartons.map(it => it.mold) == ["N/A", "N/A"]
  expect refusal(numbered_sheet(100, 77).replace(",x,", ",?,")) == "accepted"
  expect refusal(numbered_sheet(100, 78).replace(",x,", ",?,"))
    .starts_with("There are 81 different")
}
