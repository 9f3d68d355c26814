// What "Replace it" erases, when another tab has been at work since the question was put.
import test_tabs { BrowserTab, css, open_tab }
import ../rules/examples { example_sample, mold }
import ../rules/practice
import ../steps { answer, cells_of, open_pasted, play, text_of }

with test_tabs

fn ask_to_replace(tab: BrowserTab) {
  tab.click("Start page")
  tab.click("Never seen apart")
}

fn question(tab: BrowserTab) -> Text { text_of(tab, "dialog[open] :is(h2, p)") }

fn replace_with_own(tab: BrowserTab, title: Str, cells: Str) {
  tab.click("Start page")
  tab.paste(css("textarea"), cells)
  tab.type("Name", title)
  tab.click("Start the interview")
  if tab.is_visible("Replace it") { tab.click("Replace it") }
}

test "a sheet that another tab has started isn't erased until she's asked about that one" {
  set_time_limit(120s)
  (first, second) = (open_pasted(practice.cartons(), [example_sample(106, 2)]), open_tab("/"))
  ask_to_replace(first)
  replace_with_own(second, "Week 2", cells_of(practice.cartons(), [example_sample(104, 2)]))
  _ = play(second, practice.cartons(), :single(mold("M5")))
  saved = second.stored(:local, "investigation")
  first.click("Replace it")
  expect first.stored(:local, "investigation") == saved
  expect question(first)
    == "Replace “Week 2”? | What's saved has changed since you were asked. It has 48 cartons. Its sheet and its 12 samples will be erased from this browser."
  if each(true, false) {
    first.click("Keep it")
    expect first.stored(:local, "investigation") == saved
    expect question(first) == "" and text_of(first, ".resume strong") == "Week 2"
  } else {
    first.click("Replace it")
    expect text_of(first, "h1") == "Never seen apart"
  }
}

test "nor is a sample that another tab has recorded" {
  (first, second) = (open_pasted(practice.cartons(), [example_sample(106, 2)]), open_tab("/"))
  ask_to_replace(first)
  answer(second, 0)
  first.click("Replace it")
  expect second.count(css(".samples li")) == 2 and text_of(second, "h1") == "My production sheet"
  expect question(first).contains("its 2 samples")
  first.click("Replace it")
  expect text_of(first, "h1") == "Never seen apart"
}
