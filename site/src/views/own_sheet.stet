// Takes her own production sheet, as a file or as pasted cells, and shows what it made of it.
import browser
import icons { Icon }
import uploads
import ../rules/practice
import ../rules/sheet { conditions_of }
import ../rules/sheet_csv { Reading }
import ../wording

const max_file_bytes = 2_000_000
const default_title = "My production sheet"

const placeholder =
  "carton,glue,press,mold,shift,tested,peeled\nC-101,G-211,1,M1,Day,,\nC-102,G-212,2,M2,Night,5,2"

pub data NamedSheet { title: Text, reading: Reading }

type Attempt = blank | unreadable(Text) | ready(Reading)

fn attempt_to_read(text: Str) -> Attempt {
  if text.is_blank() { return :blank }
  :ready(sheet_csv.read(text) catch problem { return :unreadable(problem.message) })
}

pub view OwnSheet(on.start: NamedSheet) {
  var text = ""
  var title = ""
  var file_problem: Text? = none
  live attempt = if @file_problem is some(problem) {
    Attempt.unreadable(problem)
  } else {
    attempt_to_read(@text)
  }

  action open_file(file: File) {
    restart if running

    name = Files.name(file)
    if Files.size(file) > max_file_bytes {
      @file_problem = "{name} is too large to be a production sheet."
    } else if await Files.read_text(file) is some(contents) {
      (@text, @title, @file_problem) = (contents, name.strip_suffix(".csv") else name, none)
    } else {
      @file_problem = "{name} isn't plain text. Save it as “CSV UTF-8”, or paste its cells here."
    }
  }

  fn open_first(files: [File]) {
    if files.first() is some(file) { open_file(file) }
  }

  fn start() {
    :ready(reading) = @attempt else return
    on.start(NamedSheet {
      title: if @title.is_blank() { default_title } else { @title.trim() },
      reading,
    })
  }

  <uploads.DropZone class="own-sheet" on.files={open_first(value)}>
    <div class="about">
      <p>
        "It needs a row for each carton, with columns for "
        <b>"carton, glue, press, mold"</b>
        " and "
        <b>"shift"</b>
        ". To look for a fault that lasted only some days, add "
        <b>"date"</b>
        ", written as 2027-01-04. If you already have results, add "
        <b>"tested"</b>
        " and "
        <b>"peeled"</b>
        ", as numbers of pairs. Nothing leaves this browser."
      </p>
      <div class="row">
        <uploads.FileButton accept=".csv,.tsv,.txt" multiple={false} on.files={open_first(value)}>
          <Icon name={icons.file_up}/>"Open a CSV file"
        </uploads.FileButton>
        <button
          class="link"
          on.click={Files.download(File([practice.sheet_text], "example-sheet.csv"))}
        >
          "Download an example"
        </button>
      </div>
    </div>
    <form on.submit={start()}>
      <label>
        "Or paste the cells from a spreadsheet"
        // A spreadsheet also copies a picture of its cells, which the drop zone would take as a
        // file.
        <textarea
          value={edit @text}
          placeholder={placeholder}
          spellcheck="false"
          on.paste={event.stop_propagation()}
          on.input={@file_problem = none}
        ></textarea>
      </label>
      <p role="status" class="outcome">
        match @attempt {
          :blank => {}
          :unreadable(problem) => <span class="danger">{problem}</span>
          :ready(reading) => "{describe(reading)}"
        }
      </p>
      <div class="finish">
        <label>"Name" <input value={edit @title} placeholder={default_title}/></label>
        <button class="primary" disabled={open_file.running or @attempt is not :ready(_)}>
          "Start the interview"
        </button>
      </div>
    </form>
  </uploads.DropZone>
}

fn describe(reading: Reading) -> Text {
  conditions = conditions_of(reading.cartons).size
  results = reading.samples.size.with_noun("result", "results")
  unused = if reading.unused_columns.is_empty() {
    ""
  } else {
    " Not used: {reading.unused_columns.join(", ")}."
  }

  "Found {wording.cartons(reading.cartons.size)}, {conditions} conditions and {results}.{unused}"
}
