// Takes a sheet's cells, pasted or from a file, and shows what it made of them.
import browser
import icons { Icon }
import uploads
import ../rules/sheet { Carton }
import ../rules/sheet_csv { Reading }

pub const max_file_bytes = 2_000_000

pub data Cells { text: Text, reading: Reading }

type Attempt = blank | unreadable(Text) | ready(Reading)

fn attempt_to_read(earlier: [Carton], text: Str) -> Attempt {
  if text.is_blank() { return :blank }
  :ready(sheet_csv.read_after(earlier, text) catch problem { return :unreadable(problem.message) })
}

// The cells are to go after the cartons in `earlier`. Once they can be read, `extent` says how much
// was found apart from results, and `warnings` goes under that. `finish` has the form's buttons,
// and is told whether the cells can be accepted. `on.file_read` gives the file's name.
pub view SheetForm(
  earlier: [Carton],
  placeholder: Str,
  autofocus: Bool = false,
  about: view(),
  links: view(),
  extent: view([Carton]),
  warnings: view([Carton]),
  finish: view(Bool),
  on.file_read: Text,
  on.accept: Cells,
) {
  var text = ""
  var file_problem: Text? = none
  live attempt = if @file_problem is some(problem) {
    Attempt.unreadable(problem)
  } else {
    attempt_to_read(earlier, @text)
  }

  action open_file(file: File) {
    restart if running

    name = Files.name(file)
    if Files.size(file) > max_file_bytes {
      @file_problem = "{name} is too large to be a production sheet."
    } else if await Files.read_text(file) is some(contents) {
      (@text, @file_problem) = (contents, none)
      await on.file_read(name)
    } else {
      @file_problem = "{name} isn't plain text. Save it as “CSV UTF-8”, or paste its cells here."
    }
  }

  fn open_first(files: [File]) {
    if files.first() is some(file) { open_file(file) }
  }

  fn accept() {
    :ready(reading) = @attempt else return
    on.accept(Cells { text: @text, reading })
  }

  <uploads.DropZone class="sheet-form" on.files={open_first(value)}>
    <div class="about">
      <p>about()</p>
      <div class="row">
        <uploads.FileButton accept=".csv,.tsv,.txt" multiple={false} on.files={open_first(value)}>
          <Icon name={icons.file_up}/>"Open a CSV file"
        </uploads.FileButton>
        links()
      </div>
    </div>
    <form on.submit={accept()}>
      <label>
        "Or paste the cells from a spreadsheet"
        // A spreadsheet also copies a picture of its cells, which the drop zone would take as a
        // file.
        <textarea
          value={edit @text}
          placeholder={placeholder}
          spellcheck="false"
          autofocus={autofocus}
          on.paste={event.stop_propagation()}
          on.input={@file_problem = none}
        ></textarea>
      </label>
      <p role="status" class="outcome">
        match @attempt {
          :blank => {}
          :unreadable(problem) => <span class="danger">{problem}</span>
          :ready(reading) => {
            "Found "
            extent(reading.cartons)
            " and {describe_results(reading)}{unused_note(reading.unused_columns)}"
          }
        }
      </p>
      if @attempt is :ready(reading) { warnings(reading.cartons) }
      finish(not open_file.running and @attempt is :ready(_))
    </form>
  </uploads.DropZone>
}

fn describe_results(reading: Reading) -> Text {
  results = reading.samples.size.with_noun("result", "results")
  "{results}.{returns_note(reading.samples.count(sample => sample.is_return()))}"
}

fn unused_note(columns: [Text]) -> Text {
  if columns.is_empty() { "" } else { " Not used: {columns.join(", ")}." }
}

table returns_note(count: Size) -> Text {
  0    => ""
  1    => " 1 result is a return, with no number tested. It holds its carton, but doesn't steer the questions."
  else => " {count.with_commas()} results are returns, with no number tested. They hold their cartons, but don't steer the questions."
}
