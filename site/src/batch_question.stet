// "Accept all" and "Decline all", and the question that a curator is asked before either is done.
import calls
import widgets/toasts
import ../../share/catalog { Note }
import ../../src/batch { Batch }
import ./forms { FormDialog }

pub const none_waiting = "That author has nothing waiting."

// One press of either button. `batch` has its author, and the figures that the server gave for it.
pub data Press { batch: Batch, is_accepted: Bool }

// Keeps the press that's being asked about. The buttons and the dialog share one of these, since
// the dialog outlasts the buttons, which go as soon as the author has nothing waiting.
pub helper batch_question() {
  pub var open: Press? = none
  pub live is_coming = ask.running

  // Only the last press is asked about, and none replaces a question that's open.
  pub action ask(author_id: Text, is_accepted: Bool) {
    restart if running

    batch = await Server.batch.ask(author_id) else fail calls.not_found(none_waiting)
    if @open is none { @open = Press { batch, is_accepted } }
  }

  pub fn close() { @open = none }
}

pub view BatchButtons(question: batch_question, author_id: Text) {
  <div class="row end" aria-busy={question.is_coming}>
    <button on.click={question.ask(author_id, false)}>"Decline all"</button>
    <button on.click={question.ask(author_id, true)}>"Accept all"</button>
  </div>
}

pub view BatchDialog(question: batch_question, on.decided) {
  if question.open is some(press) {
    <OpenQuestion
      press={press}
      on.decided={
        question.close()
        on.decided()
      }
      on.close={question.close()}
    />
  }
}

// The figures don't follow other people's changes, so what's confirmed is what has been read. They
// are only fetched again if such a change stops the batch.
view OpenQuestion(press: Press, on.decided, on.close) {
  var figures: Batch? = press.batch  // This is none if the author turns out to have none left.
  var was_stopped = false
  live verb = if press.is_accepted { "Accept" } else { "Decline" }
  live author = @figures?.author else press.batch.author

  fn confirm(batch: Batch, note: Note) {
    if await try_to_decide(batch, press.is_accepted, note) {
      await on.decided()
    } else {
      @figures = await Server.batch.ask(batch.author_id)
      @was_stopped = true
      Window.focus("batch-stopped")
    }
  }

  <FormDialog title="{@verb} all of {@author}'s waiting datings?" on.close={on.close()}>
    <form on.submit={if @figures is some(figures) { await confirm(figures, form) }}>
      if @was_stopped {
        <p id="batch-stopped" class="alert warning" role="alert" tabindex="-1">
          "Nothing was decided, since those datings or their groups have changed. "
          if @figures is none {
            "{@author} has none waiting now."
          } else {
            "Here are fresh figures."
          }
        </p>
      }
      if @figures is some(figures) {
        <p>
          "{figures.author} has " <strong>{figures.datings.with_noun("dating", "datings")}</strong>
          " waiting, for " <strong>{figures.objects.with_noun("object", "objects")}</strong> ". "
          if press.is_accepted {
            "The chart will use their dates."
          } else {
            "The chart will stay as it is."
          }
          " This can't be undone."
        </p>
      }
      <div><label>"Note on each (optional)" <textarea name="note"></textarea></label></div>
      <footer>
        <button type="button" on.click={on.close()}>
          if @figures is none { "Close" } else { "Cancel" }
        </button>

        // Fresh figures get a new button, so that a double click can't confirm them unread.
        if @figures is some(figures) {
          <button class="primary" key={figures.fingerprint}>
            "{@verb} {figures.datings.with_noun("dating", "datings")}"
          </button>
        }
      </footer>
    </form>
  </FormDialog>
}

// Returns false if the question is out of date.
fn try_to_decide(batch: Batch, is_accepted: Bool, note: Note) -> Bool {
  count = await Server.batch.decide(batch.author_id, batch.fingerprint, is_accepted, note) catch e {
    if e.code == "batch_changed" { return false }
    fail e
  }

  verb = if is_accepted { "Accepted" } else { "Declined" }
  toasts.show("{verb} {count.with_noun("dating", "datings")} by {batch.author}.")
  true
}
