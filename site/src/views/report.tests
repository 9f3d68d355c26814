import test_tabs { BrowserTab, css }
import ../steps { answer, open_case, open_sheet, open_three_cartons, play_to_the_end, text_of }

with test_tabs

// Glue A is bad. Carton 3 gave one stray failure, and then passed, as did glue B's other cartons.
// That leaves glue A with 245 points, and something off the sheet with 179, or 1 chance in 98.
fn open_finished() -> BrowserTab {
  rows = ["A1xD", "A1xD", "B1xD", "B1xD", "A1xD", "B1xD"]
  clean = List.filled_by(9, at => ([3, 4, 6][at % 3], 0))
  tab = open_sheet(rows, [(1, 3), (2, 2), (2, 0), (3, 1), (1, 4), (1, 4)] + clean)
  tab.click("Report")
  tab
}

test "the hold list has the suspect's cartons and the one that failed, and no others" {
  tab = open_finished()
  expect text_of(tab, ".holds h2") == "Hold 4 cartons"
  expect text_of(tab, "td.carton-id") == "1 | 2 | 3 | 5"
  expect text_of(tab, "td.reason")
    == "Failed its test | Failed its test | Failed its test | Glue A (99%)"
  expect text_of(tab, ".figure") == "13 of 25 peeled | 1 of 50 peeled"
}

test "the file and the copy have the same cartons" {
  tab = open_finished()
  tab.click("Copy")
  expect tab.copied() == "1\n2\n3\n5"
  tab.click("Download")
  expect tab.downloads()[0].body[..3] == [0xef, 0xbb, 0xbf]
  expect tab.downloads()[0].body.utf8_lossy().lines() == [
    "carton,glue,press,mold,shift,result,reason",
    "1,A,1,x,D,11 of 15 peeled,Failed its test",
    "2,A,1,x,D,2 of 10 peeled,Failed its test",
    "3,B,1,x,D,1 of 20 peeled,Failed its test",
    "5,A,1,x,D,not tested,Glue A (99%)",
  ]
}

test "conditions that always occurred together are reported as one group" {
  expect text_of(open_finished(), ".twins li")
    == "Press 1 and Mold x and Shift D always occurred together."
}

test "each group of inseparable conditions has a line of its own" {
  tab = open_sheet(["A1xD", "A1yN", "B2xD", "C2zN", "B3zN", "C3xD"], [(1, 2)])
  tab.click("Report")
  expect tab.texts(css(".twins li")) == [
    "Glue A and Press 1 always occurred together.",
    "Mold x and Shift D always occurred together.",
  ]
}

test "when both halves of a pair have twins, the explanation and the hold list name all four" {
  rows = ["A1xD", "A1yN", "B2xD", "C2zN", "B3zN", "C3xD", "A1xD"]
  tab = open_sheet(rows, [(1, 3), (1, 3), (1, 3), (2, 0), (2, 0), (2, 0), (3, 0), (3, 0), (6, 0)])
  tab.click("Report")
  name = "Glue A / Press 1 with Mold x / Shift D"
  expect text_of(tab, ".verdict h2") == name
  expect tab.texts(css(".caveat")).map(caveat => Text(caveat.cut('.').0))
    == ["Glue A and Press 1 are inseparable", "Mold x and Shift D are inseparable"]
  expect tab.texts(css("td.carton-id")).last() == "7"
  expect tab.texts(css("td.reason")).last()?.starts_with("{name} (") == true
}

test "the explanation names the other causes that touch its very cartons" {
  tab = open_sheet(["A1xD", "B1yN", "C2zD", "C2zN", "D3xN"], [(1, 2), (2, 2), (3, 0)])
  tab.click("Report")
  expect text_of(tab, ".verdict h2") == "Press 1"
  expect text_of(tab, ".caveat")
    == "It's inseparable from whatever touches the same cartons: Glue A and, separately, Glue B / Mold y."
}

test "a report can be had midway, and says that it's early" {
  tab = open_three_cartons()
  tab.click("Pair 2 peeled")
  tab.click("Report")
  expect text_of(tab, ".verdict .eyebrow") == "Too early to say"
  expect text_of(tab, "td.reason") == "Glue A (26%) | Failed its test | Press 2 (26%)"
  tab.click("Interview")
  expect text_of(tab, ".submit") == "Record: 1 of 5 peeled"
}

test "a report stops saying that it's early once its leader is more likely than not" {
  tab = open_three_cartons()
  answer(tab, 0)
  tab.click("Report")
  expect text_of(tab, ".verdict .eyebrow") == "Best supported so far"
  expect text_of(tab, ".summary") == "Its chance is 56%. 7 other suspects remain, so keep testing."
}

test "a finished interview leads to the hold list" {
  tab = open_case("A bad combination")
  play_to_the_end(tab)
  tab.click("See the hold list")
  expect text_of(tab, "td.carton-id") == "C-133 | C-135 | C-136 | C-145 | C-147 | C-148"
  expect text_of(tab, ".twins li") == "Press 4 and Mold M5 always occurred together."
}
