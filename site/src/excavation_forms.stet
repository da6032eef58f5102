// The forms that add an excavation and edit one.
import editing { Draft }
import router
import text_search
import widgets/combobox { Combobox }
import ../../share/catalog { ExcavationDetails }
import ../../share/spelling { tidied }
import ../../src/excavations { ShownExcavation }
import ./forms { Field, FormButtons, FormDialog }

pub view NewExcavationDialog(on.close) {
  var draft = Draft<ExcavationDetails>.blank()

  <FormDialog title="New excavation" on.close={on.close()}>
    <form
      edits={edit @draft}
      key={1}
      on.submit={
        id = await Server.excavations.add(form)
        router.push("/excavations/{id}")
      }
    >
      <ExcavationFields details={edit @draft}/>
      <FormButtons submit="Add excavation" on.cancel={on.close()}/>
    </form>
  </FormDialog>
}

pub view EditExcavationDialog(excavation: ShownExcavation, on.close) {
  var draft = Draft.of(excavation.details)

  <FormDialog title="Edit {excavation.title}" on.close={on.close()}>
    <form
      edits={edit @draft}
      key={excavation.id}
      on.submit={
        await Server.excavations.update(excavation.id, form)
        on.close()
      }
    >
      <ExcavationFields details={edit @draft}/>
      <FormButtons submit="Save" on.cancel={on.close()}/>
    </form>
  </FormDialog>
}

view ExcavationFields(edit details: Draft<ExcavationDetails>) {
  live regions = Server.excavations.regions()
  live typed = @details.region.text()
  live matches =
    (@regions else []).filter(region => text_search.contains(tidied(region), tidied(@typed)))

  <Field label="Name" value={edit @details.name} required autofocus/>
  <div class="field-row">
    <Field label="Site code" value={edit @details.code} required/>
    <div>
      <label>
        "Region"
        <Combobox
          text={@typed}
          options={@matches}
          no_options=""
          form-part={edit @details.region}
          on.input={editing.enter(edit @details.region, value)}
          on.pick={editing.enter(edit @details.region, value)}
        >
          view row(region) { {region} }
        </Combobox>
      </label>
    </div>
  </div>
  <label>"Notes (optional)" <textarea value={edit @details.note}></textarea></label>
}
