// What "Replace it" erases, when another tab has been at work since the question was put.
import random
import test_tabs { BrowserTab, css, open_tab }
import ../rules/examples { example_sample, mold }
import ../rules/practice
import ../steps {
  add_cartons, answer, cells_of, ids_touched, open_pasted, open_three_cartons, play, text_of,
}

with test_tabs

fn ask_to_replace(tab: BrowserTab) {
  tab.click("Start page")
  tab.click("Never seen apart")
}

fn question(tab: BrowserTab) -> Text { text_of(tab, "dialog[open] :is(h2, p)") }

fn replace_with_own(tab: BrowserTab, title: Str, cells: Str) {
  tab.click("Start page")
  tab.paste(css("textarea"), cells)
  tab.type("Name", title)
  tab.click("Start the interview")
  if tab.is_visible("Replace it") { tab.click("Replace it") }
}

test "a sheet that another tab has started isn't erased until she's asked about that one" {
  set_time_limit(120s)
  (first, second) = (open_pasted(practice.cartons(), [example_sample(106, 2)]), open_tab("/"))
  ask_to_replace(first)
  replace_with_own(second, "Week 2", cells_of(practice.cartons(), [example_sample(104, 2)]))
  _ = play(second, ids_touched(:single(mold("M5")), practice.cartons()))
  saved = second.stored(:local, "investigation")
  first.click("Replace it")
  expect first.stored(:local, "investigation") == saved
  expect question(first)
    == "Replace “Week 2”? | What's saved has changed since you were asked. It has 48 cartons. Its sheet and its 12 samples will be erased from this browser."
  if each(true, false) {
    first.click("Keep it")
    expect first.stored(:local, "investigation") == saved
    expect question(first) == "" and text_of(first, ".resume strong") == "Week 2"
  } else {
    first.click("Replace it")
    expect text_of(first, "h1") == "Never seen apart"
  }
}

test "nor is a sample that another tab has recorded" {
  (first, second) = (open_pasted(practice.cartons(), [example_sample(106, 2)]), open_tab("/"))
  ask_to_replace(first)
  answer(second, 0)
  first.click("Replace it")
  expect second.count(css(".samples li")) == 2 and text_of(second, "h1") == "My production sheet"
  expect question(first).contains("its 2 samples")
  first.click("Replace it")
  expect text_of(first, "h1") == "Never seen apart"
}

test "a double click on one question doesn't answer the next" {
  (first, second) = (open_three_cartons(), open_tab("/"))
  ask_to_replace(first)
  for samples in 2..=3 {
    answer(second, 0)
    button = first.bounding_box("Replace it")
    first.double_click("Replace it")
    expect question(first).contains("its {samples} samples") and text_of(second, "h1") == "Week 12"
    expect first.is_focused("Keep it")
    if samples == 3 { expect first.bounding_box("Replace it").y == button.y }
  }
}

test "a sample that the browser couldn't save is asked about too" {
  tab = open_three_cartons()
  tab.set_storage_full(true)
  answer(tab, 0)
  ask_to_replace(tab)
  expect question(tab).starts_with(
    "Replace “Week 12”? | It has 3 cartons. Its sheet and its 2 samples will be erased from this browser."
  )
  tab.click("Replace it")
  expect text_of(tab, "h1") == "Never seen apart"
}

type Step = record | remove | add_carton | change_setting | start_again | practice

// It has the name, the cartons and the sample of `open_three_cartons`.
const same_again = "carton,glue,press,mold,shift,tested,peeled\n1,A,1,x,D\n2,A,2,x,D,5,2\n3,B,2,x,D"

// `sheet` counts the sheets that she has started, and is none for a practice case.
data Seen { sheet: Int?, cartons: Int, samples: List<Text> }

fn seen_in(tab: BrowserTab, sheet: Int?) -> Seen {
  Seen { sheet, cartons: tab.count(css(".column")), samples: tab.texts(css(".samples li")) }
}

test "whatever another tab does, she's asked again just if there's more of hers to lose" {
  set_time_limit(240s)
  var rng = random.new(each(0..24))
  (first, second) = (open_three_cartons(), open_tab("/"))
  var sheet: Int? = 0, started = 0
  ask_to_replace(first)
  for round in 0..4 {
    asked = seen_in(second, sheet)
    for _ in 0..if round == 3 { 0 } else { 1 + rng.below(2) } {
      match Step.all[rng.below(Step.all.size)] {
        :record => {
          second.click(css(".column:first-child"))
          answer(second, 0)
        }
        :remove => if second.is_visible("Remove sample 1") { second.click("Remove sample 1") }
        :add_carton => if sheet is not none {
          id = second.count(css(".column")) + 1
          _ = add_cartons(second, "carton,glue,press,mold,shift\n{id},B,1,x,D")
        }
        :change_setting => second.type(css(".severity select"), "about 70% of pairs to peel")
        :start_again => {
          replace_with_own(second, "Week 12", same_again)
          started += 1
          sheet = started
        }
        :practice => {
          for button in ["Start page", "A bad combination"] { second.click(button) }
          if sheet is not none { second.click("Replace it") }
          sheet = none
        }
      }
    }

    (now, saved) = (seen_in(second, sheet), second.stored(:local, "investigation"))
    is_more = now.sheet != asked.sheet
      or now.cartons > asked.cartons
      or now.samples.any(it => now.samples.count(s => s == it) > asked.samples.count(s => s == it))
    first.click("Replace it")
    if sheet is none or not is_more { break }
    expect first.stored(:local, "investigation") == saved
    expect question(first)
      .contains("It has {now.cartons} cartons. Its sheet and its {now.samples.size} sample")
  }

  expect text_of(first, "h1") == "Never seen apart"
}
