// One excavation, and its boxes.
import calls
import router
import ../../src/account
import ../../src/excavations
import ../../src/boxes
import ./box_forms { NewBoxDialog }
import ./box_table { BoxTable }
import ./excavation_forms { EditExcavationDialog }
import ./forms { confirm_removal }
import ./layout { Shell }

view ExcavationScreen(id: Text) at "/excavations/{id}" in Shell {
  live me = await Server.account.me()
  live excavation = await Server.excavations.one(id)
  live rows = await Server.boxes.list(id)
  live details = @excavation.details
  live decision = calls.deciding_on(@excavation)
  var is_editing = false
  var is_adding = false

  action remove() {
    skip if running

    if not await confirm_removal(@excavation.title) { return }
    await Server.excavations.remove(@decision.seen)
    router.replace("/excavations")
  }

  <title>{@excavation.title}</title>
  <header>
    <hgroup><h1>{@details.name}</h1><p>"{@details.code} · {@details.region}"</p></hgroup>
    <a class="button ghost" href="/?excavation={id}">"See its timeline"</a>
    if @me.may_curate {
      if @rows.is_empty() {
        <button class="ghost" on.click={remove()}>"Remove excavation"</button>
      }
      <button on.click={@is_editing = true}>"Edit excavation"</button>
      <button class="primary" on.click={@is_adding = true}>"Add boxes"</button>
    }
  </header>
  if not @details.note.is_blank() { <p class="note">{@details.note}</p> }
  <BoxTable rows={@rows} shows_excavation={false} shows_shelf={@me.may_curate or @me.may_examine}/>
  if @is_adding {
    <NewBoxDialog excavation_id={id} on.close={@is_adding = false}/>
  }
  if @is_editing {
    <EditExcavationDialog excavation={@excavation} on.close={@is_editing = false}/>
  }
}
