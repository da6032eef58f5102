// Importing a sheet of boxes or of finds: choosing it, looking over its preview, and confirming.
import calls
import ../../share/sheet_layout { SheetKind, max_bytes }
import ../../src/account
import ../../src/preview { ShownPreview }
import ./import_preview { PreviewView, changes_in }
import ./layout { Shell }
import ./sheet_chooser { SheetChooser }
import ../../src/box_import
import ../../src/find_import

view ImportScreen(kind: SheetKind) at "/boxes/import/{kind}" in Shell {
  live me = await Server.account.me()
  live may_import = if kind is :boxes { @me.may_curate } else { @me.may_examine }

  <title>"Import {kind.name}"</title>
  <header>
    <hgroup>
      <h1>"Import {kind.name}"</h1>
      <p>"Nothing is saved until you've seen a preview and confirmed it."</p>
    </hgroup>
  </header>
  if @may_import {
    <Import kind={kind}/>
  } else {
    <p class="empty">
      "Only a {if kind is :boxes { "curator" } else { "specialist" }} can import {kind.name}."
    </p>
  }
}

// `is_revised` is set once a confirmation has been stopped, and `shown` has been worked out again.
data Review { file: File, shown: ShownPreview, is_revised: Bool = false }

view Import(kind: SheetKind) {
  var pasted = ""
  var review: Review? = none
  var saved: Text? = none

  fn show_preview(chosen: File) {
    @saved = none
    file = await held_copy(chosen)
    shown = await fetch_preview(kind, file)
    @review = Review { file, shown }
    Window.focus("preview")
  }

  fn confirm(seen: Review) {
    if await try_to_save(kind, seen) {
      @saved = changes_in(kind, seen.shown.preview)
      (@review, @pasted) = (none, "")
    } else {
      shown = await fetch_preview(kind, seen.file)
      @review = Review { file: seen.file, shown, is_revised: true }
    }
  }

  if @review is some(seen) {
    preview = seen.shown.preview
    if seen.is_revised {
      <p class="alert warning" role="alert">
        "The archive has changed since your preview, so nothing was saved. Here's a fresh one."
      </p>
    }
    <PreviewView key={seen.shown.fingerprint} kind={kind} preview={preview}>
      <button class="ghost" on.click={@review = none}>"Choose another sheet"</button>
      if changes_in(kind, preview) is not none {
        <button class="primary" on.click={await confirm(seen)}>"Confirm"</button>
      }
    </PreviewView>
  } else {
    if @saved is some(changes) {
      <p class="alert success" role="status">
        <span>"Saved {changes}. " <a href="/boxes">"See the boxes"</a></span>
      </p>
    }
    <SheetChooser kind={kind} pasted={edit @pasted} on.choose={await show_preview(value)}/>
  }
}

// The file on the disk may be edited before it's confirmed, so both calls send a copy.
fn held_copy(file: File) -> File {
  if Files.size(file) > max_bytes {
    fail calls.invalid(
      "That sheet is over {max_bytes / 1_000_000} MB. Split it, and import each part."
    )
  }

  bytes = await Files.read_bytes(file) else fail calls.invalid("That file couldn't be read.")
  Files.from_bytes("sheet.csv", "text/csv", bytes)
}

fn fetch_preview(kind: SheetKind, file: File) -> ShownPreview {
  match kind {
    :boxes => await Server.box_import.preview(file)
    :finds => await Server.find_import.preview(file)
  }
}

// Returns false if the preview is out of date.
fn try_to_save(kind: SheetKind, seen: Review) -> Bool {
  {
    match kind {
      :boxes => await Server.box_import.confirm(seen.file, seen.shown.fingerprint)
      :finds => await Server.find_import.confirm(seen.file, seen.shown.fingerprint)
    }
  } catch e {
    if e.code == "preview_changed" { return false }
    fail e
  }

  true
}
