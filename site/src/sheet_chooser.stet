// Takes a sheet as a file or as pasted cells, and offers a blank one.
import icons { Icon }
import uploads
import ../../share/sheet_layout { SheetKind, headings_of, max_bytes, max_rows }

pub view SheetChooser(kind: SheetKind, edit pasted: Text, on.choose: File) {
  var refusal: Text? = none

  action choose(file: File?) {
    skip if running

    @refusal = none
    await on.choose(file else return) catch e { @refusal = e.message }
  }

  <div class="stack sheet-chooser" aria-busy={choose.running}>
    <p>
      "The first row needs the headings "
      <strong>{headings_of(kind.required())}</strong>
      ", in any order, and may have {headings_of(kind.optional())}. A sheet can have {max_rows.with_commas()} rows under them, and be up to {max_bytes / 1_000_000} MB."
    </p>
    <p class="muted">{advice(kind)}</p>
    <div>
      <button on.click={download_blank(kind)}>
        <Icon name={icons.download}/>"Download a blank sheet"
      </button>
    </div>
    if @refusal is some(reason) { <p class="alert danger" role="alert">{reason}</p> }
    <uploads.DropZone class="empty" on.files={choose(value.first())}>
      <uploads.FileButton accept=".csv,.tsv,.txt" multiple={false} on.files={choose(value.first())}>
        "Choose a CSV file"
      </uploads.FileButton>
      if choose.running { "Reading the sheet…" } else { "or drop one here" }
    </uploads.DropZone>

    // The cells may have shelves, so they aren't kept on the device.
    <form data-never-store="" on.submit={choose(csv_file("pasted", @pasted))}>
      <label>
        "Or paste the cells, with their headings"
        <textarea value={edit @pasted} wrap="off" spellcheck="false" required></textarea>
      </label>
      <footer><button class="primary" disabled={choose.running}>"Preview"</button></footer>
    </form>
  </div>
}

table advice(kind: SheetKind) -> Str {
  :boxes => "The first row with a new site code needs its Excavation and Region. A box that's already listed takes the row's contents and shelf, unless they're blank."
  :finds => "Each box has to be listed already. A year with no “BC” is taken as AD. Other dates for a group that's already here are offered as a second dating, which needs a Reason."
}

fn csv_file(name: Str, text: Str) -> File { Files.from_bytes("{name}.csv", "text/csv", text) }

// The byte order mark has Excel save it as UTF-8 again.
fn download_blank(kind: SheetKind) {
  headings = kind.columns().map(it => it.heading).join(",")
  Files.download(csv_file(kind.name, "\u{feff}{headings}\r\n"))
}
