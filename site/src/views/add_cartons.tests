import random
import test_tabs { BrowserTab, css, open_tab }
import ../rules/examples { dated_sample, example_sample, glue, mold, press, shift, spell }
import ../rules/practice
import ../steps {
  add_cartons, answer, asked_carton, bad_glue_ids, begin_adding, cells_of, confirm_adding,
  finish_adding, ids_touched, leaders, offer_cartons, open_case, open_cells, open_pasted,
  open_three_cartons, paste_cells, play, text_of,
}

with test_tabs

const headings = "carton,glue,press,mold,shift"

fn totals(tab: BrowserTab) -> Text { text_of(tab, ".totals dd") }

const trial_run = [
  Carton { id: "C-149", glue: "G-214", press: "4", mold: "M1", shift: "Day" },
  Carton { id: "C-150", glue: "G-214", press: "1", mold: "M5", shift: "Day" },
]

fn end_on_press_and_mold() -> BrowserTab {
  tab = open_pasted(practice.cartons(), [example_sample(104, 2)])
  expect play(tab, ids_touched(:single(mold("M5")), practice.cartons())).size == 11
  expect leaders(tab, 2) == ["Press 4 / Mold M5: 99%"] and text_of(tab, ".stamp") == "Hold 12 of 48"
  tab
}

test "a trial run parts a press from its mold, and the interview goes on" {
  set_time_limit(120s)
  tab = end_on_press_and_mold()
  expect text_of(tab, ".caveat").ends_with(
    "make a trial run that has one without the other. Then add its cartons with “Add cartons” on Sheet."
  )
  samples = text_of(tab, ".samples li")
  tab.click("Report")
  expect tab.is_visible("Inseparable on this sheet")
  expect add_cartons(tab, "{headings}\nC-149,G-214,4,M1,Day\nC-150,G-214,1,M5,Day")
    == "Added 2 cartons, and 2 of them are held."
  for _ in 0..2 {
    expect totals(tab) == "12 | 4 of 210 | 14 of 50" and text_of(tab, ".samples li") == samples
    expect leaders(tab, 2) == ["Press 4: 45%", "Mold M5: 45%"] and asked_carton(tab) == "C-149"
    tab.click("Report")
    expect not tab.is_visible("Inseparable on this sheet")
    tab.reload()
  }

  expect play(tab, ids_touched(:single(mold("M5")), practice.cartons() + trial_run)).size == 4
  for _ in 0..2 {
    expect text_of(tab, ".verdict h2") == "Mold M5" and leaders(tab, 2) == ["Mold M5: 99%"]
    tab.click("See the hold list")
    expect tab.texts(css("td.carton-id"))
      == List.filled_by(12, at => "C-{104 + 4 * at}") + ["C-150"]
    tab.reload()
  }
}

test "a file's results become the latest samples" {
  set_time_limit(120s)
  tab = end_on_press_and_mold()
  begin_adding(tab)
  file = "Peeled,Tested,Shift,Mold,Press,Glue,Carton\n0,10,Day,M1,4,G-214,C-149\n3,10,Day,M5,1,G-214,C-150"
  tab.add_file("trial.csv", "text/csv", file)
  tab.drop_files(css(".sheet-form"), ["trial.csv"])
  expect text_of(tab, ".outcome") == "Found 2 cartons and 2 results."
  _ = finish_adding(tab)
  expect tab.texts(css(".samples li"))[12..] == ["C-149 none of 10 peeled", "C-150 3 of 10 peeled"]
  expect leaders(tab, 2)[0] == "Mold M5: 98%" and totals(tab).ends_with("| 14 of 50")
  expect asked_carton(tab) == "C-149" and text_of(tab, "h1") == "My production sheet"
}

test "a new glue is suspected, charted and asked about" {
  set_time_limit(120s)
  tab = open_pasted(practice.cartons(), [example_sample(106, 2)])
  expect play(tab, bad_glue_ids()).size == 13
  expect text_of(tab, ".stamp") == "Hold 12 of 48"
  expect add_cartons(
    tab,
    "{headings}\nC-149,G-212,1,M1,Day\nC-150,G-214,3,M3,Day\nC-151,G-215,3,M3,Day",
  ) == "Added 3 cartons, and 2 of them are held."
  expect totals(tab) == "14 | 2 of 204 | 14 of 51" and asked_carton(tab) == "C-151"
  expect leaders(tab, 2) == ["Glue G-212: 93%", "Glue G-212 and, separately, Glue G-215: 6%"]
  expect tab.texts(css(".names span")).has("Glue G-215")
  tab.click("Report")
  held = bad_glue_ids() + ["C-149", "C-151"]
  expect tab.texts(css("td.carton-id")) == held
  tab.click("Download")
  expect tab.downloads()[0].body.utf8_lossy().lines()[1..].map(line => Text(line.cut(',').0))
    == held
}

test "the next day's cartons show that a spell has ended" {
  set_time_limit(120s)
  tab = open_pasted(practice.dated_cartons(), [dated_sample(125, 2)])
  expect play(tab, ids_touched(spell(none, 6, 7), practice.dated_cartons())).size == 9
  expect text_of(tab, ".caveat").contains("may still be going on")
  rows = [
    "C-149,G-214,1,M1,Day", "C-150,G-214,2,M2,Day", "C-151,G-214,3,M3,Night",
    "C-152,G-214,4,M5,Night",
  ]
  expect add_cartons(tab, "{headings},date\n{rows.map(row => "{row},2027-01-08").join("\n")}")
    == "Added 4 cartons, and 4 of them are held."
  expect totals(tab) == "10 | 2 of 354 | 28 of 52"
  expect leaders(tab, 2) == [
    "Every carton from 2027-01-06 to 2027-01-07: 49%",
    "Every carton from 2027-01-06 to 2027-01-08: 49%",
  ]
  expect tab.count(css(".day")) == 5
  for id in ["C-149", "C-150"] {
    expect asked_carton(tab) == id
    answer(tab, 0)
  }

  expect text_of(tab, ".verdict h2") == "Every carton from 2027-01-06 to 2027-01-07"
  expect text_of(tab, ".summary").starts_with("Its chance is 97%")
  expect text_of(tab, ".stamp") == "Hold 24 of 52"
  expect not text_of(tab, ".caveat").contains("may still be going on")
}

test "a misspelled press is named as new before its carton is added" {
  set_time_limit(120s)
  tab = open_pasted(practice.dated_cartons(), [dated_sample(126, 2)])
  _ = play(tab, ids_touched(spell(press("2"), 6, 7), practice.dated_cartons()))
  offer_cartons(tab, "{headings},date\nC-149,G-214,02,M2,Day,2027-01-08")
  expect text_of(tab, ".new-conditions")
    == "New to this sheet: Press 02. Check its spelling, since a carton with a misspelled value can be released untested."
  tab.type(css("textarea"), "{headings},date\nC-149,G-214,Press 2,M2,Day,2027-01-08")
  expect tab.count(css(".new-conditions")) == 0
  expect finish_adding(tab) == "Added 1 carton, and it is held."
  expect asked_carton(tab) == "C-149"
}

test "each new condition is named once, and its cartons can still be added" {
  tab = open_pasted(practice.cartons(), [])
  offer_cartons(tab, "{headings}\nC-149,G-215,1,M6,Day\nC-150,G-215,1,M1,Day")
  expect text_of(tab, ".new-conditions")
    .starts_with("New to this sheet: Glue G-215, Mold M6. Check their spelling")
  tab.click(confirm_adding)
  expect totals(tab).ends_with("50 of 50")
}

test "added cells can have their own separator, headings and spellings" {
  tab = open_cells("{headings}\nC-1,A,1,n/a,Day\nC-2,B,2,n/a,Day")
  offer_cartons(tab, """
    Box;Adhesive;Press No.;Mould;Shift;Date;Pairs peeled;Line
    C-3;glue b;3;N/A;day shift;soon;4;East
    """)
  expect text_of(tab, ".outcome")
    == "Found 1 carton and 1 result. 1 result is a return, with no number tested. It holds its carton, but doesn't steer the questions. Not used: Date, Line."
  expect text_of(tab, ".new-conditions .name") == "Press 3"
  expect finish_adding(tab) == "Added 1 carton, and it is held."
}

// Each column's cells: the sheet's own value, other ways to write it, and some that only look so.
const spellings: List<List<Str>> = [
  ["A", "glue a", "AA", "aa", "1"],
  ["1", "Press 1", "01", "Press1", "Press #1"],
  ["x", "MOLD X", "Mould x", "A"],
  ["D", "d shift", "Day", "day shift"],
]

test "she's told beforehand of just the conditions that the chart gains" {
  set_time_limit(120s)
  var rng = random.new(each(0..12))
  rows = List.filled_by(1 + rng.below(3), at => {
    "new {at},{spellings.map(ways => ways[rng.below(ways.size)]).join(",")}"
  })

  tab = open_three_cartons()
  charted = tab.texts(css(".names span"))
  offer_cartons(tab, "{headings}\n{rows.join("\n")}")
  named = tab.texts(css(".new-conditions .name"))
  _ = finish_adding(tab)
  expect (charted + named).sorted() == tab.texts(css(".names span")).sorted()
}

test "the name, the setting and a skipped carton all stay" {
  tab = paste_cells(cells_of(practice.cartons(), [example_sample(106, 2)]))
  tab.type("Name", "Week 2")
  tab.click("Start the interview")
  tab.type(css(".severity select"), "about 70% of pairs to peel")
  expect asked_carton(tab) == "C-141"
  tab.click("I can't get this carton")
  expect asked_carton(tab) == "C-126"
  expect add_cartons(tab, "{headings}\nC-149,G-211,3,M3,Day") == "Added 1 carton, and it is held."
  for _ in 0..2 {
    expect text_of(tab, "h1") == "Week 2" and text_of(tab, ".skipped button") == "Bring back C-141"
    expect tab.value(css(".severity select")) == "severe"
    expect totals(tab) == "1 | 191 of 191 | 49 of 49" and asked_carton(tab) == "C-126"
    tab.reload()
  }
}

test "cells that are refused or canceled change nothing" {
  set_time_limit(120s)
  tab = open_pasted(practice.cartons(), [])
  saved = tab.stored(:local, "investigation")
  attempts: List<(Text, Str)> = [
    (
      "carton,glue,press,shift\nC-149,G-211,3,Day",
      "There's no “mold” column. The first row needs the headings carton, glue, press, mold and shift.",
    ),
    (headings, "There are no cartons under the headings."),
    (
      "{headings},tested,peeled\nC-149,G-211,3,M3,Day,5,0\nC-150,G-211,3,M3,Day,5,6",
      "Line 3 has more pairs peeled than tested.",
    ),
    ("{headings}\nC-149,G-211,3,M3,Day", "Found 1 carton and 0 results."),
  ]

  for (cells, outcome) in attempts {
    offer_cartons(tab, cells)
    expect text_of(tab, ".outcome") == outcome and tab.value(css("textarea")) == cells
    expect tab.is_disabled(confirm_adding) == not outcome.starts_with("Found")
    tab.click("Cancel")
    expect totals(tab).ends_with("48 of 48") and text_of(tab, ".added") == ""
    expect tab.stored(:local, "investigation") == saved
  }

  tab.reload()
  expect totals(tab).ends_with("48 of 48")
}

test "a second day's headings are refused, and don't release its bad carton" {
  set_time_limit(120s)
  tab = open_pasted(practice.cartons(), [example_sample(133, 2)])
  _ = play(tab, ids_touched(:together(glue("G-214"), shift("Night")), practice.cartons()))
  offer_cartons(
    tab,
    "{headings}\nC-149,G-211,1,M1,Day\ncarton,shift,glue,press,mold\nC-150,Night,G-214,1,M1",
  )
  expect text_of(tab, ".outcome").starts_with("Line 3 repeats the headings.")
  expect tab.is_disabled(confirm_adding) and totals(tab).ends_with("6 of 48")
}

test "a sheet of 1,999 cartons takes one more, but not two" {
  set_time_limit(120s)
  cartons = List.filled_by(1999, at => Carton { ..trial_run[at % 2], id: "{at}" })
  tab = open_pasted(cartons, [])
  offer_cartons(tab, "{headings}\nC-149,G-214,4,M1,Day\nC-150,G-214,1,M5,Day")
  expect text_of(tab, ".outcome").starts_with("This page can take 2,000 cartons.")
  expect tab.is_disabled(confirm_adding)
  tab.type(css("textarea"), "{headings}\nC-149,G-214,4,M1,Day")
  tab.click(confirm_adding)
  expect totals(tab).ends_with("2000 of 2000")
}

const fourth_carton = "{headings},tested,peeled\n4,B,1,x,D,5,3"

test "cartons that can't be saved aren't added, and no sample is lost with them" {
  tab = open_three_cartons()
  saved = tab.stored(:local, "investigation")
  tab.set_storage_full(true)
  answer(tab, 0)
  offer_cartons(tab, fourth_carton)
  tab.click(confirm_adding)
  expect text_of(tab, "dialog [role=alert].danger")
    == "This browser couldn't save the new cartons, so none were added."
  expect tab.value(css("textarea")) == fourth_carton and text_of(tab, ".added") == ""
  expect totals(tab) == "2 | 8 of 8 | 3 of 3" and tab.stored(:local, "investigation") == saved

  // They can be added once there's room, but don't slip in with the next save of something else.
  tab.set_storage_full(false)
  tries_again = each(true, false)
  if tries_again {
    tab.click(confirm_adding)
  } else {
    tab.click("Cancel")
    tab.click("Interview")
    answer(tab, 1)
  }

  tab.reload()
  expect tab.count(css(".column")) == if tries_again { 4 } else { 3 }
  expect tab.texts(css(".samples li")) == [
    "2 2 of 5 peeled",
    "1 none of 5 peeled",
    if tries_again { "4 3 of 5 peeled" } else { "3 1 of 5 peeled" },
  ]
}

test "three tabs record and add at once, and none loses another's work or adds a carton twice" {
  (first, second, third) = (open_three_cartons(), open_tab("/"), open_tab("/"))
  third.click("Pair 1 peeled")
  offer_cartons(first, fourth_carton)
  offer_cartons(second, "{fourth_carton}\n5,C,1,x,D")
  first.click(confirm_adding)
  expect text_of(second, ".outcome") == "Line 2 has carton 4, which is already on the sheet."
  expect second.is_disabled(confirm_adding)
  second.type(css("textarea"), "{headings}\n5,C,1,x,D")
  third.click("Record: 1 of 5 peeled")
  second.click(confirm_adding)
  for tab in [first, second, third] {
    tab.reload()
    expect text_of(tab, ".samples li") == "2 2 of 5 peeled | 4 3 of 5 peeled | 1 1 of 5 peeled"
    expect totals(tab).ends_with("5 of 5")
  }
}

test "cells that were meant for one investigation aren't offered to the next" {
  (first, second) = (open_three_cartons(), open_tab("/"))
  offer_cartons(first, fourth_carton)
  expect first.is_visible(confirm_adding)
  for button in ["Start page", "The usual companions", "Replace it"] { second.click(button) }
  expect not first.is_visible(confirm_adding) and totals(first).ends_with("48 of 48")
}

test "a half-marked sample and a removed one's Undo both outlast an addition" {
  tab = open_three_cartons()
  tab.click("Pair 1 peeled")
  tab.click("Remove sample 1")
  _ = add_cartons(tab, fourth_carton)
  tab.click("Undo")
  tab.click("Record: 1 of 5 peeled")
  expect text_of(tab, ".samples li") == "2 2 of 5 peeled | 4 3 of 5 peeled | 1 1 of 5 peeled"
}

test "the dialog fits a phone, and Escape cancels it" {
  tab = open_three_cartons()
  tab.resize(360, 640)
  offer_cartons(tab, fourth_carton)
  box = tab.bounding_box(css(".adding"))
  expect box.x >= 0.0 and box.x + box.width <= 360.0
  expect not tab.overflows_horizontally(css(".adding"))
  tab.press("escape")
  expect tab.is_focused("Add cartons") and totals(tab).ends_with("3 of 3")
}

test "a practice case can't be added to" {
  tab = open_case(each(practice.Case.all).title)
  tab.click("Sheet")
  expect tab.is_visible("Test C-101") and not tab.is_visible("Add cartons")
}

test summary {
  1, 0    => "Added 1 carton, and it isn't held."
  2, 0    => "Added 2 cartons, and 0 of them are held."
  1200, 1 => "Added 1,200 cartons, and 1 of them is held."
}
