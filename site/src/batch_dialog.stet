// Asks a curator before all of one author's waiting datings are accepted or declined.
import widgets/toasts
import ../../share/catalog { Note }
import ../../src/batch { Batch }
import ./forms { FormDialog }

// The author and the choice of one press.
pub data Asking { batch: Batch, is_accepted: Bool }

// This keeps the author, the choice and the figures that it opened with, and doesn't follow other
// people's changes, so what's confirmed is what has been read.
pub view BatchDialog(asking: Asking, on.decided, on.close) {
  var first = asking
  var asked: Batch? = asking.batch  // This is none if the author turns out to have none left.
  var was_stopped = false
  live verb = if @first.is_accepted { "Accept" } else { "Decline" }
  live author = @asked?.author else @first.batch.author

  fn confirm(seen: Batch, note: Note) {
    if await try_to_decide(seen, @first.is_accepted, note) {
      await on.decided()
    } else {
      @asked = await Server.batch.ask(seen.author_id)
      @was_stopped = true
      Window.focus("batch-stopped")
    }
  }

  <FormDialog title="{@verb} all of {@author}'s waiting datings?" on.close={on.close()}>
    <form on.submit={if @asked is some(seen) { await confirm(seen, form) }}>
      if @was_stopped {
        <p id="batch-stopped" class="alert warning" role="alert" tabindex="-1">
          "Nothing was decided, since those datings or their groups have changed. "
          if @asked is none { "{@author} has none waiting now." } else { "Here are fresh figures." }
        </p>
      }
      if @asked is some(seen) {
        <p>
          "{seen.author} has " <strong>{seen.datings.with_noun("dating", "datings")}</strong>
          " waiting, for " <strong>{seen.objects.with_noun("object", "objects")}</strong> ". "
          if @first.is_accepted {
            "The chart will use their dates."
          } else {
            "The chart will stay as it is."
          }
          " This can't be undone."
        </p>
      }
      <div><label>"Note on each (optional)" <textarea name="note"></textarea></label></div>
      <footer>
        <button type="button" on.click={on.close()}>
          if @asked is none { "Close" } else { "Cancel" }
        </button>

        // Fresh figures get a new button, so that a double click can't confirm them unread.
        if @asked is some(seen) {
          <button class="primary" key={seen.fingerprint}>
            "{@verb} {seen.datings.with_noun("dating", "datings")}"
          </button>
        }
      </footer>
    </form>
  </FormDialog>
}

// Returns false if the question is out of date.
fn try_to_decide(seen: Batch, is_accepted: Bool, note: Note) -> Bool {
  count = await Server.batch.decide(seen.author_id, seen.fingerprint, is_accepted, note) catch e {
    if e.code == "batch_changed" { return false }
    fail e
  }

  verb = if is_accepted { "Accepted" } else { "Declined" }
  toasts.show("{verb} {count.with_noun("dating", "datings")} by {seen.author}.")
  true
}
