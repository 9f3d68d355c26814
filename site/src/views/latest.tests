import test_tabs
import ../steps { answer, open_sheet, open_three_cartons, text_of }

with test_tabs

test "the news says what a clean sample did, and that it cleared nothing" {
  tab = open_three_cartons()
  answer(tab, 0)
  expect text_of(tab, ".latest")
    == "Latest, carton 1: none of 5 peeled. Glue A fell from 26% to 5%, but one clean sample doesn't clear it."
}

const two_glues: [Str] = ["A1xD", "B1xD", "B1xD"]

test "the news counts the suspects that were cleared" {
  tab = open_sheet(two_glues, [(1, 2), (1, 2), (2, 0), (3, 0)])
  expect text_of(tab, ".latest")
    == "Latest, carton 3: none of 5 peeled. Press 1 / Mold x / Shift D fell from 7% to 1%. 1 suspect was cleared."
}

test "the news gives no figures for a move that's too small to show" {
  tab = open_sheet(["A1xD", "B1xD", "B1xD", "C1xD"], [(1, 2), (4, 0), (4, 0), (2, 0), (3, 0)])
  expect text_of(tab, ".latest")
    == "Latest, carton 3: none of 5 peeled. Glue A and, separately, Glue B fell a little. 2 suspects were cleared."
}

// Something off the sheet starts 10 ahead of glue A, loses 16 to each failure and 5 to each clean
// sample, and so is cleared by the last of these.
test "the news counts the cartons that come off hold, and those that go back on" {
  results = [(1, 2), (1, 2), (1, 2), (2, 0), (3, 0), (2, 0), (3, 0), (2, 0)]
  expect text_of(open_sheet(two_glues, results), ".latest").ends_with("2 cartons came off hold.")
  expect text_of(open_sheet(two_glues, results + [(3, 2)]), ".latest")
    .ends_with("2 cartons went back on hold.")
}

test "what the failed cartons have in common is listed" {
  rows = ["A1xD", "A1yD", "B2zN"]
  sentences = [0, 1, 2, 3].map(count => {
    text_of(open_sheet(rows, [(1, 1), (2, 1), (3, 1)][..count]), ".in-common")
  })

  expect sentences == [
    "No carton has failed yet.",
    "The failed carton had Glue A, Press 1, Mold x and Shift D.",
    "The 2 failed cartons share Glue A, Press 1 and Shift D.",
    "The 3 failed cartons have nothing in common on the sheet.",
  ]
}
