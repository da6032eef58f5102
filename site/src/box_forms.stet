// The forms that add a box and edit one.
import editing { Draft }
import ../../share/catalog { BoxDetails }
import ../../src/boxes { ShownBox }
import ./forms { Field, FormButtons, FormDialog }

// Boxes come by the shelf load, so this stays open for the next one.
pub view NewBoxDialog(excavation_id: Text, on.close) {
  var draft = Draft<BoxDetails>.blank()
  var last_added: Text? = none

  <FormDialog title="New box" on.close={on.close()}>
    <form
      edits={edit @draft}
      key={excavation_id}
      on.submit={
        @last_added = none
        _ = await Server.boxes.add(excavation_id, form)
        @last_added = @draft.label.text()
        form.reset()
        Window.focus("box-label")
      }
    >
      <BoxFields details={edit @draft}/>
      <p role="status" class="success">
        if @last_added is some(label) { "Box {label} has been added." }
      </p>
      <FormButtons submit="Add box" cancel="Done" on.cancel={on.close()}/>
    </form>
  </FormDialog>
}

pub view EditBoxDialog(box: ShownBox, on.close) {
  var draft = Draft.of(box.details)

  <FormDialog title="Edit box {box.details.label}" on.close={on.close()}>
    <form
      edits={edit @draft}
      key={box.id}
      on.submit={
        await Server.boxes.update(box.id, form)
        on.close()
      }
    >
      <BoxFields details={edit @draft}/>
      <FormButtons submit="Save" on.cancel={on.close()}/>
    </form>
  </FormDialog>
}

view BoxFields(edit details: Draft<BoxDetails>) {
  <div class="field-row">
    <Field
      label="Label"
      id="box-label"
      placeholder="e.g. 12"
      value={edit @details.label}
      required
      autofocus
    />
    <Field label="Shelf (optional)" placeholder="Hidden from readers" value={edit @details.shelf}/>
  </div>
  <Field label="Contents (optional)" value={edit @details.contents}/>
}
