// Whole investigations of her own sheets, from the pasted cells to the hold list.
import test_tabs { BrowserTab, css }
import ./rules/evidence { Sample }
import ./rules/examples { dated_sample, example_sample, press, spell }
import ./rules/practice { dated_cartons }
import ./steps { add_cartons, ids_touched, open_cells, open_pasted, paste_cells, play, text_of }

with test_tabs

// README.md gives this as its example, so change the two together.
const eight_cartons = """
  carton,glue,press,mold,shift,tested,peeled
  C-1,A,1,M1,Day,,
  C-2,A,1,M1,Night,,
  C-3,A,2,M2,Day,,
  C-4,A,2,M2,Night,,
  C-5,B,1,M1,Day,10,3
  C-6,B,1,M1,Night,,
  C-7,B,2,M2,Day,,
  C-8,B,2,M2,Night,,
  """

const glue_b: List<Text> = ["C-5", "C-6", "C-7", "C-8"]
const asked_for_glue_b: List<Text> = ["C-2", "C-1", "C-8", "C-3", "C-6", "C-4", "C-7"]

// The explanation, its chance and the stamp.
fn verdict(tab: BrowserTab) -> Text {
  text_of(tab, ".verdict h2, .stamp, .suspects li:first-child .chance")
}

test "the README's example runs as it's shown" {
  set_time_limit(120s)
  tab = paste_cells(eight_cartons)
  expect text_of(tab, ".outcome") == "Found 8 cartons, 8 conditions and 1 result."
  tab.click("Start the interview")
  expect play(tab, glue_b).map(it => it.carton) == asked_for_glue_b
  expect verdict(tab) == "Glue B | Hold 4 of 8 | 99%"
  expect text_of(tab, ".figure") == "9 of 40 peeled | none of 40 peeled"
  tab.click("See the hold list")
  expect tab.texts(css("td.carton-id")) == glue_b
  expect tab.texts(css(".twins li")) == [
    "Press 1 and Mold M1 always occurred together.",
    "Press 2 and Mold M2 always occurred together.",
  ]
  tab.click("Download")
  expect tab.downloads()[0].body.utf8_lossy().lines()[1]
    == "C-5,B,1,M1,Day,3 of 10 peeled,Failed its test"
}

test "a return holds its carton until it's removed, and again once that's undone" {
  set_time_limit(120s)
  tab = open_cells(eight_cartons.replace("C-1,A,1,M1,Day,,", "C-1,A,1,M1,Day,,2"))
  expect play(tab, glue_b).map(it => it.carton) == asked_for_glue_b
  expect verdict(tab) == "Glue B | Hold 5 of 8 | 99%"
  expect text_of(tab, ".returned") == "none returned | 2 returned"
  tab.click("Remove sample 1")
  expect verdict(tab) == "Glue B | Hold 4 of 8 | 99%"
  expect not text_of(tab, "#question").contains("return")
  tab.click("Undo")
  tab.reload()
  expect tab.texts(css(".samples li"))[0] == "C-1 2 returned"
  expect verdict(tab) == "Glue B | Hold 5 of 8 | 99%"
}

fn caveats_of_press_until(last_day: Str) -> List<Text> {
  [
    "The fault may still be going on, since {last_day} is the last date on which the sheet has Press 2.",
    "Dates can't show the hour at which a fault began or ended, so cartons from the days on either side may be partly affected.",
  ]
}

test "a spell is found past a return and a trace, and runs on into the next day's cartons" {
  set_time_limit(120s)
  returned = Sample { carton: dated_cartons()[2], tested: none, peeled: 4 }
  tab = open_pasted(dated_cartons(), [returned, dated_sample(110, 1, of: 40), dated_sample(126, 2)])
  tab.type(css(".severity select"), "about 70% of pairs to peel")
  bad = ids_touched(spell(press("2"), 6, 7), dated_cartons())
  expect play(tab, bad).size == 11
  expect verdict(tab) == "Press 2 from 2027-01-06 to 2027-01-07 | Hold 8 of 48 | 98%"
  expect text_of(tab, ".figure, .returned")
    == "10 of 17 peeled | none returned | 1 of 61 peeled | 4 returned"
  expect tab.texts(css(".caveat")) == caveats_of_press_until("2027-01-07")
  tab.click("See the hold list")
  expect tab.texts(css("td.carton-id")) == [Text("C-103"), Text("C-110")] + bad

  next_day = """
    carton,glue,press,mold,shift,date,peeled
    C-149,G-214,2,M2,Day,2027-01-08,
    C-150,G-215,3,M3,Day,2027-01-08,1
    """
  expect add_cartons(tab, next_day) == "Added 2 cartons, and 2 of them are held."
  expect play(tab, bad + ["C-149"]).map(it => it.carton) == ["C-149", "C-149"]
  expect verdict(tab) == "Press 2 from 2027-01-06 to 2027-01-08 | Hold 10 of 50 | 99%"
  expect tab.texts(css(".caveat")) == caveats_of_press_until("2027-01-08")
}

test "a scattered fault ends off the sheet, with no totals and every carton held" {
  set_time_limit(120s)
  returned = Sample { carton: practice.cartons()[1], tested: none, peeled: 5 }
  tab = open_pasted(practice.cartons(), [returned, example_sample(106, 2)])
  expect play(tab, ["C-101", "C-106", "C-108", "C-111", "C-115", "C-126", "C-133"]).size == 15
  expect verdict(tab) == "Something not on the sheet | Hold 48 of 48 | 99%"
  expect tab.count(css(".contrast")) == 0
  tab.click("See the hold list")
  expect tab.texts(css("td.reason"))[..3]
    == ["Failed its test", "Pairs were returned", "Something not on the sheet (99%)"]
}
