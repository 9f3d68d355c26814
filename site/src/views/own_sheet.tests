import test_tabs { BrowserTab, css, open_tab }
import ../rules/examples { example_sample }
import ../rules/sheet { Carton }
import ../steps {
  answer, asked_carton, bad_glue_ids, cells_of, open_case, open_pasted, open_stored,
  open_three_cartons, paste_cells, play, text_of,
}
import ./sheet_form { max_file_bytes }

with test_tabs

const paste_box = "Or paste the cells from a spreadsheet"
const advice = "Fill it in, or else take the row out and hold that carton by hand."

const cells =
  "carton,glue,press,mold,shift,tested,peeled,notes\n1,A,1,x,D\n2,A,2,x,D,5,2\n3,B,2,x,D"

fn drop_file(tab: BrowserTab, name: Str, bytes: [u8]) {
  tab.add_file(name, "text/csv", bytes)
  tab.drop_files(css(".sheet-form"), [name])
}

test "a pasted sheet is described, and then investigated with its results" {
  tab = open_tab("/")
  expect tab.is_disabled("Start the interview")
  tab.type(paste_box, cells)
  expect text_of(tab, ".outcome") == "Found 3 cartons, 6 conditions and 1 result. Not used: notes."
  tab.click("Start the interview")
  tab.type(css(".severity select"), "about 40% of pairs to peel")
  expect text_of(tab, ".suspects .chance") == "26% | 26% | 26% | 17% | 3%"
  expect tab.is_disabled("Record") and not tab.is_visible("Flex them for me")
}

fn setting(tab: BrowserTab) -> Text { tab.value(css(".severity select")) }

test "her own sheet starts at 20%, and finds a bad glue that peels that many" {
  set_time_limit(120s)
  tab = open_pasted(practice.cartons(), [example_sample(106, 2)])
  expect setting(tab) == "occasional"
  expect asked_carton(tab) == "C-141" and text_of(tab, "output") == "10 pairs"
  expect play(tab, bad_glue_ids()).size == 13
  expect text_of(tab, ".verdict h2") == "Glue G-212" and text_of(tab, ".suspects .chance") == "99%"
  tab.click("See the hold list")
  expect tab.texts(css("td.carton-id")) == bad_glue_ids()
}

test "a practice case starts at 40%" {
  tab = open_case(each(practice.Case.all).title)
  expect setting(tab) == "frequent" and text_of(tab, "output") == "5 pairs"
}

// It's written out, so that it stays just as an earlier page saved it.
const earlier_save = `{"current":{"id":1,"title":"Week 9","cartons":[{"id":"1","glue":"A","press":"1","mold":"x","shift":"D"},{"id":"2","glue":"?","press":"1","mold":"x","shift":"D"}],"samples":[{"carton":{"id":"1","glue":"A","press":"1","mold":"x","shift":"D"},"tested":5,"peeled":2}],"out_of_reach":[],"severity":"frequent"}}`

test "a saved investigation opens with its own setting and cartons" {
  tab = open_stored(earlier_save)
  expect setting(tab) == "frequent" and text_of(tab, "output") == "5 pairs"
  expect text_of(tab, ".names span") == "Glue ? | Glue A | Press 1 | Mold x | Shift D"
}

test "a mistake in the sheet is pointed out, and can be mended in place" {
  tab = open_tab("/")
  drop_file(tab, "week 12.csv", "{cells}\n4,B,,x,D")
  expect text_of(tab, ".outcome") == "Line 5 has no press. {advice}"
    and tab.is_disabled("Start the interview")
  tab.type(paste_box, cells)
  tab.click("Start the interview")
  expect text_of(tab, "h1") == "week 12"
}

test "a second row of headings is refused, however it's worded" {
  again = each("carton,shift,glue,press,mold", "Carton No.,Adhesive,Press,Mould,Shift")
  tab = paste_cells(
    "carton,glue,press,mold,shift\nC-149,G-211,1,M1,Day\n{again}\nC-150,Night,G-214,1,M1"
  )
  expect text_of(tab, ".outcome").starts_with("Line 3 repeats the headings.")
  expect tab.is_disabled("Start the interview")
}

test "a row with several mistakes is refused for one at a time" {
  (row, reason) = each(
    ("C-1,tbd,1,M1,Day,soon,2,3", "has an unknown glue, “tbd”."),
    ("C-1,B,1,M1,Day,soon,2,3", "has “soon” for its date."),
    ("C-1,B,1,M1,Day,2027-01-05,2,3", "repeats carton C-1."),
    ("C-2,B,1,M1,Day,2027-01-05,2,3", "has more pairs peeled than tested."),
  )
  top = "carton,glue,press,mold,shift,date,tested,peeled\nC-1,A,1,M1,Day,2027-01-04"
  expect text_of(paste_cells("{top}\n{row}"), ".outcome").starts_with("Line 3 {reason}")
}

test "a row that doesn't fit under the headings is refused before an earlier row's unknown" {
  (row, reason) = each(
    ("carton,glue,press,mold,shift", "repeats the headings."),
    ("C-3,B,2,M2,Day,extra", "has more cells than there are headings."),
  )
  tab = paste_cells("carton,glue,press,mold,shift\nC-1,A,1,M1,Day\nC-2,tbd,1,M1,Day\n{row}")
  expect text_of(tab, ".outcome").starts_with("Line 4 {reason}")
}

test "a second heading for the glue isn't used, and nor is an unknown one for the number tested" {
  tab = paste_cells("""
    carton,glue,press,mold,shift,glue batch,sample size,peeled
    C-1,PU-40,1,M1,Day,G-1,5,2
    C-2,PU-40,1,M1,Day,G-2,5,0
    """)
  expect text_of(tab, ".outcome")
    == "Found 2 cartons, 4 conditions and 1 result. 1 result is a return, with no number tested. It holds its carton, but doesn't steer the questions. Not used: glue batch, sample size."
}

// C-146 really had the bad glue.
fn with_three_glues_as(glue: Str) -> Text {
  cells_of(practice.cartons().map(carton => {
    if ["C-103", "C-104", "C-146"].has(carton.id) { Carton { ..carton, glue } } else { carton }
  }))
}

test "a sheet with an unknown glue is refused at its first such line, and stays in the box" {
  glue = each("?", "-", "N/A", "#N/A", "Unknown", "TBD")
  tab = paste_cells(with_three_glues_as(glue))
  expect text_of(tab, ".outcome") == "Line 4 has an unknown glue, “{glue}”. {advice}"
  expect tab.is_disabled("Start the interview")
  expect tab.value(paste_box) == with_three_glues_as(glue)
}

test "a spreadsheet's error isn't taken for a glue" {
  glue = each("#REF!", "#name?", "NULL")
  var cartons = practice.cartons()
  cartons[44].glue = glue
  tab = paste_cells(cells_of(cartons))
  expect text_of(tab, ".outcome") == "Line 46 has an unknown glue, “{glue}”. {advice}"
}

test "a press #1 and a mold NA are real, and a mold that's always NULL was never recorded" {
  var cartons = practice.cartons()
  (cartons[44].press, cartons[44].mold) = ("#1", "NA")
  tab = paste_cells(cells_of(cartons))
  expect text_of(tab, ".outcome") == "Found 48 cartons, 18 conditions and 0 results."
  tab.type(paste_box, cells_of(practice.cartons().map(carton => Carton { ..carton, mold: "NULL" })))
  expect text_of(tab, ".outcome") == "Found 48 cartons, 12 conditions and 0 results."
}

test "anything else is a real glue" {
  tab = paste_cells(with_three_glues_as(each("NA", "G-2?")))
  expect text_of(tab, ".outcome") == "Found 48 cartons, 17 conditions and 0 results."
}

test "a plant that doesn't record its molds can say so in every row, but not in some" {
  var cartons = practice.cartons().map(carton => Carton { ..carton, mold: "n/a" })
  tab = paste_cells(cells_of(cartons))
  expect text_of(tab, ".outcome") == "Found 48 cartons, 12 conditions and 0 results."
  cartons[0].mold = "M1"
  tab.type(paste_box, "")
  tab.paste(paste_box, cells_of(cartons))
  expect text_of(tab, ".outcome") == "Line 3 has an unknown mold, “n/a”. {advice}"
}

test "a file gives the investigation its name, and a bad file doesn't leave the last one ready" {
  tab = open_tab("/")
  drop_file(tab, "week 11.csv", cells)
  drop_file(tab, "week.xlsx", [0x50, 0x4b, 0xff, 0xfe])
  expect text_of(tab, ".outcome").starts_with("week.xlsx isn't plain text.")
  expect tab.is_disabled("Start the interview")
  drop_file(tab, "week 12.csv", cells)
  tab.click("Start the interview")
  expect text_of(tab, "h1") == "week 12"
}

test "a file that's refused leaves the cells and the name that she typed" {
  tab = open_tab("/")
  tab.type(paste_box, cells)
  tab.type("Name", "Week 12")
  (byte, size) = each((u8(0xff), 4), (u8('a'), max_file_bytes + 1))
  drop_file(tab, "week.xlsx", List.filled(size, byte))
  expect text_of(tab, ".outcome").starts_with("week.xlsx ")
  expect tab.value(paste_box) == cells and tab.value("Name") == "Week 12"
  tab.type(paste_box, "{cells}\n")
  tab.click("Start the interview")
  expect text_of(tab, "h1") == "Week 12"
}

test "the example can be opened again" {
  tab = open_tab("/")
  tab.click("Download an example")
  drop_file(tab, "example.csv", tab.downloads()[0].body)
  expect text_of(tab, ".outcome") == "Found 48 cartons, 16 conditions and 0 results."
}

test "her own investigation isn't replaced without asking" {
  tab = open_three_cartons()
  tab.click("Start page")
  tab.click("A new mystery")
  tab.click("Keep it")
  expect text_of(tab, ".resume strong") == "Week 12"
  tab.click("A new mystery")
  tab.click("Replace it")
  expect text_of(tab, "h1") == "A new mystery"
}

test "Undo doesn't put a sample into a later investigation of the same sheet" {
  tab = open_three_cartons()
  tab.click("Remove sample 1")
  tab.click("Start page")
  tab.type(paste_box, cells)
  tab.click("Start the interview")
  tab.click("Replace it")
  tab.click("Undo")
  expect tab.count(css(".samples li")) == 1
}

test "a damaged save is reported, and she can start again" {
  tab = open_stored(`{"current":{"id":1,"title":"x","cartons":[]}}`)
  expect tab.is_visible("The investigation that was saved in this browser can't be read.")
  tab.click("Never seen apart")
  tab.reload()
  expect text_of(tab, "h1") == "Never seen apart"
}

test "the largest sheet can be opened, tested and reported on" {
  set_time_limit(120s)
  rows = List.filled_by(2000, at => "C{at},G{at / 67},{at % 12},M{at % 35},{at / 12 % 3}")
  tab = open_tab("/")
  drop_file(tab, "month.csv", "carton,glue,press,mold,shift\n{rows.join("\n")}")
  expect text_of(tab, ".outcome") == "Found 2,000 cartons, 80 conditions and 0 results."
  tab.click("Start the interview")
  answer(tab, 2)
  tab.click("Report")
  expect text_of(tab, ".holds h2") == "Hold 2,000 cartons"
}
