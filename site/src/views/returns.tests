// What the page makes of peeled pairs that have no number tested.
import test_tabs { BrowserTab, css, open_tab }
import ../rules/examples { example_sample, glue }
import ../rules/practice
import ../steps { asked_carton, bad_glue_ids, open_pasted, play, text_of }

with test_tabs

const strays: List<Text> = ["C-101", "C-111", "C-124", "C-143"]

// The bad glue has 36 of the 40 peeled pairs.
fn example_cells(tested: Int? = none) -> Text {
  lines = practice.sheet_text.lines()
  rows = lines[1..].map(line => {
    peeled = if line.contains("G-212") { 3 } else if strays.has(line.cut(',').0) { 1 } else { 0 }
    "{line},{peeled}{tested.map(it => ",{it}") else ""}"
  })

  "{lines[0]},peeled{if tested is none { "" } else { ",tested" }}\n{rows.join("\n")}"
}

fn open_cells(cells: Str) -> BrowserTab {
  tab = open_tab("/")
  tab.paste(css("textarea"), cells)
  tab.click("Start the interview")
  tab
}

test "a few stray returns don't hide a bad glue" {
  set_time_limit(120s)
  tab = open_cells(example_cells())
  for _ in 0..2 {
    expect text_of(tab, ".totals dd") == "16 | 191 of 191 | 48 of 48"
    expect asked_carton(tab) == "C-113"
    tab.reload()
  }

  expect play(tab, practice.cartons(), :single(glue("G-212"))) == 13
  for _ in 0..2 {
    expect text_of(tab, ".verdict h2") == "Glue G-212"
    expect text_of(tab, ".suspects .chance") == "99%"
    expect text_of(tab, ".figure") == "6 of 30 peeled | none of 100 peeled"
    tab.click("See the hold list")
    expect tab.texts(css("td.carton-id")) == (bad_glue_ids() + strays).sorted()
    tab.reload()
  }
}

test "the same numbers are weighed if they have a number tested" {
  tab = open_cells(example_cells(tested: 10))
  expect text_of(tab, ".verdict h2") == "Glue G-212" and text_of(tab, ".suspects .chance") == ">99%"
  expect text_of(tab, ".stamp") == "Hold 16 of 48"
}

test "added cartons with returns are held, and leave the verdict as it was" {
  set_time_limit(120s)
  tab = open_pasted(practice.cartons(), [example_sample(106, 2)])
  expect play(tab, practice.cartons(), :single(glue("G-212"))) == 13
  tab.click("Sheet")
  tab.click("Add cartons")
  tab.paste(
    css("textarea"),
    "carton,glue,press,mold,shift,peeled\nC-149,G-211,1,M1,Day,2\nC-150,G-213,3,M3,Day,4",
  )
  tab.click("Add to the sheet")
  expect text_of(tab, ".added") == "Added 2 cartons, and 2 of them are held."
  tab.click("Interview")
  expect text_of(tab, ".suspects .cause") == "Glue G-212"
  expect text_of(tab, ".suspects .chance") == "99%" and text_of(tab, ".stamp") == "Hold 14 of 50"
}
