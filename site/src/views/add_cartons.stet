// Adds cartons to the open investigation, such as a trial run's or the next day's.
import icons { Icon }
import widgets/dialog
import ../desk
import ../rules/sheet { Carton, Condition, new_conditions }
import ../wording
import ./names { ConditionName }
import ./sheet_form { SheetForm }

pub view AddCartons(id: Int, cartons: [Carton], held: [Carton]) {
  var is_open = false
  var added = Set<Carton>()
  var problem: Text? = none
  live is_dated = cartons[0].date is not none

  fn open() { (@is_open, @added, @problem) = (true, Set(), none) }

  fn add(cells: Str) {
    @added = Set.of(desk.add_cartons(id, cells) catch refusal {
      @problem = refusal.message
      return
    })

    @is_open = false
  }

  <div class="row">
    <button class="screen-only" on.click={open()}><Icon name={icons.plus}/>"Add cartons"</button>
    <p role="status" class="added">
      if not @added.is_empty() { {summary(@added.size, held.count(it => @added.has(it)))} }
    </p>
  </div>
  if @is_open {
    // A stray click outside an ordinary dialog would throw her cells away.
    <dialog.AlertDialog class="adding" aria-labelledby="adding-title" on.close={@is_open = false}>
      <h2 id="adding-title">"Add cartons to this sheet"</h2>
      <SheetForm
        earlier={cartons}
        placeholder={placeholder(@is_dated)}
        autofocus
        on.accept={add(value.text)}
      >
        view about() {
          "It needs a row of headings, and then a row for each new carton, with its "
          <b>"carton, glue, press, mold"</b>
          if @is_dated { <b>", shift"</b> " and " <b>"date"</b> } else { " and " <b>"shift"</b> }
          ". If you already have results, add " <b>"tested"</b> " and " <b>"peeled"</b>
          ". Your samples are kept. A carton can't be removed or edited once it's added."
        }
        view extent(found) { {wording.cartons(found.size)} }
        view warnings(found) {
          <NewConditions conditions={new_conditions(cartons, found)}/>
        }
        view finish(is_ready) {
          if @problem is some(message) { <p role="alert" class="danger">{message}</p> }
          <footer>
            <button type="button" on.click={@is_open = false}>"Cancel"</button>
            <button class="primary" disabled={not is_ready}>"Add to the sheet"</button>
          </footer>
        }
      </SheetForm>
    </dialog.AlertDialog>
  }
}

// A misspelled value passes for a condition of its own, and an added carton can't be corrected.
view NewConditions(conditions: [Condition]) {
  if not conditions.is_empty() {
    <p role="status" class="new-conditions">
      "New to this sheet: "
      for at, condition in conditions key at {
        if at > 0 { ", " }
        <ConditionName condition={condition}/>
      }
      ". Check {if conditions.size == 1 { "its" } else { "their" }} spelling, since a carton with a misspelled value can be released untested."
    </p>
  }
}

table placeholder(is_dated: Bool) -> Str {
  true  => "carton,glue,press,mold,shift,date\nC-149,G-214,4,M1,Day,2027-01-08"
  false => "carton,glue,press,mold,shift\nC-149,G-214,4,M1,Day"
}

fn summary(added: Int, held: Int) -> Text {
  if added == 1 {
    return "Added 1 carton, and it {if held == 1 { "is" } else { "isn't" }} held."
  }

  "Added {wording.cartons(added)}, and {held.with_noun("of them is", "of them are")} held."
}
