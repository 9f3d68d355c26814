// Takes her own production sheet, and a name for it, to start an investigation.
import browser
import ../rules/practice
import ../rules/sheet { conditions_of }
import ../rules/sheet_csv { Reading }
import ../wording
import ./sheet_form { SheetForm }

const default_title = "My production sheet"

const placeholder =
  "carton,glue,press,mold,shift,tested,peeled\nC-101,G-211,1,M1,Day,,\nC-102,G-212,2,M2,Night,5,2"

pub data NamedSheet { title: Text, reading: Reading }

pub view OwnSheet(on.start: NamedSheet) {
  var title = ""

  fn start(reading: Reading) {
    on.start(NamedSheet {
      title: if @title.is_blank() { default_title } else { @title.trim() },
      reading,
    })
  }

  <SheetForm
    earlier={[]}
    placeholder={placeholder}
    on.file_read={@title = value.strip_suffix(".csv") else value}
    on.accept={start(value.reading)}
  >
    view about() {
      "It needs a row for each carton, with columns for "
      <b>"carton, glue, press, mold"</b>
      " and "
      <b>"shift"</b>
      ". To look for a fault that lasted only some days, add "
      <b>"date"</b>
      ", written as 2027-01-04. If you already have results, add "
      <b>"tested"</b>
      " and "
      <b>"peeled"</b>
      ", as numbers of pairs. Nothing leaves this browser."
    }
    view links() {
      <button
        class="link"
        on.click={Files.download(File([practice.sheet_text], "example-sheet.csv"))}
      >
        "Download an example"
      </button>
    }
    view extent(found) {
      "{wording.cartons(found.size)}, {conditions_of(found).size} conditions"
    }
    view finish(is_ready) {
      <div class="finish">
        <label>"Name" <input value={edit @title} placeholder={default_title}/></label>
        <button class="primary" disabled={not is_ready}>"Start the interview"</button>
      </div>
    }
  </SheetForm>
}
