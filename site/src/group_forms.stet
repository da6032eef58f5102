// The forms that report a group of finds, and put one right.
import editing { Draft }
import ../../share/finds { Finds, Material, Report }
import ../../src/groups { ShownGroup }
import ./forms { Field, FormButtons, FormDialog }
import ./range_fields { RangeFields }

// This stays beside the box's list, since a specialist reports one group after another.
// `on.report` is given each new group's id.
pub view ReportForm(box_id: Text, on.report: Text) {
  var draft = Draft<Report>.blank()

  <form
    class="card report-form"
    aria-label="Report a group"
    edits={edit @draft}
    key={box_id}
    on.submit={
      id = await Server.groups.add(box_id, form)
      form.reset()
      on.report(id)
      Window.focus("new-description")
    }
  >
    <h2>"Report a group"</h2>
    <ReportFields report={edit @draft} first_id="new-description"/>
    <button class="primary">"Add to the box"</button>
  </form>
}

pub view CorrectDialog(group: ShownGroup, on.close) {
  var draft = Draft.of(Report { finds: group.summary.finds, dating: group.first.dating })

  <FormDialog title="Correct your report" on.close={on.close()}>
    <form
      edits={edit @draft}
      key={group.summary.id}
      on.submit={
        await Server.groups.correct(group.summary.id, form)
        on.close()
      }
    >
      <ReportFields report={edit @draft} first_id="description"/>
      <FormButtons submit="Save" on.cancel={on.close()}/>
    </form>
  </FormDialog>
}

pub view AmendDialog(group: ShownGroup, on.close) {
  var draft = Draft.of(group.summary.finds)

  <FormDialog title="Correct this group" on.close={on.close()}>
    <form
      edits={edit @draft}
      key={group.summary.id}
      on.submit={
        await Server.groups.amend(group.summary.id, form)
        on.close()
      }
    >
      <FindsFields finds={edit @draft} first_id="description"/>
      <p class="muted">"Only a specialist can date it differently."</p>
      <FormButtons submit="Save" on.cancel={on.close()}/>
    </form>
  </FormDialog>
}

view ReportFields(edit report: Draft<Report>, first_id: HtmlName) {
  <FindsFields finds={edit @report.finds} first_id={first_id}/>
  <RangeFields range={edit @report.dating.range}/>
  <label>
    "What the dates rest on (optional)"
    <textarea value={edit @report.dating.reason}></textarea>
  </label>
}

view FindsFields(edit finds: Draft<Finds>, first_id: HtmlName) {
  <Field
    label="Description"
    id={first_id}
    placeholder="e.g. Samian bowls"
    value={edit @finds.description}
    required
  />
  <div class="field-row">
    <label>
      "Material"
      <select value={edit @finds.material}>
        for material in Material.all { <option value={material.name}>{material.label}</option> }
      </select>
    </label>
    <Field label="Count" inputmode="numeric" value={edit @finds.count} required/>
  </div>
}
