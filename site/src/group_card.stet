// One group of finds on its box's screen.
import calls
import locale
import ../../share/years { DateRange }
import ../../src/groups { ShownGroup }
import ./forms { confirm_removal }
import ./group_forms { AmendDialog, CorrectDialog }
import ./range_strip { RangeStrip }

type OpenDialog = correct | amend

pub view GroupCard(group: ShownGroup, scale: DateRange) {
  live finds = group.summary.finds
  live name = @finds.description
  live decision = calls.deciding_on(group.summary)
  var open_dialog: OpenDialog? = none

  action remove() {
    skip if running

    detail = "Its objects will leave the chart, and its datings will be lost."
    if await confirm_removal(@name, detail: detail) { await Server.groups.remove(@decision.seen) }
  }

  <article class="card stack group" tabindex="-1">
    <header class="row">
      <hgroup>
        <h2>{@name}</h2>
        <p>
          "{@finds.count.with_noun("object", "objects")} · {@finds.material.label}"
          if group.amended_by is some(curator) { " · corrected by {curator}" }
        </p>
      </hgroup>
      <div class="row end">
        if group.may_correct or group.may_amend {
          <button
            class="ghost small"
            aria-label="Correct {@name}"
            on.click={@open_dialog = if group.may_correct { :correct } else { :amend }}
          >
            "Correct"
          </button>
        }
        if group.may_remove {
          <button class="ghost small" aria-label="Remove {@name}" on.click={remove()}>
            "Remove"
          </button>
        }
      </div>
    </header>
    <div class="dating">
      <RangeStrip range={group.first.dating.range} scale={scale}/>
      <p class="note">{group.first.dating.reason}</p>
      <small class="muted">"{group.first.author}, {locale.date_time(group.first.at)}"</small>
    </div>
    if @open_dialog == :correct {
      <CorrectDialog group={group} on.close={@open_dialog = none}/>
    }
    if @open_dialog == :amend {
      <AmendDialog group={group} on.close={@open_dialog = none}/>
    }
  </article>
}
