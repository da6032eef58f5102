// One box, and the groups of finds that have been reported from it.
import calls
import router
import ../../src/account
import ../../src/boxes
import ../../src/proposals { ShownProposal }
import ./box_forms { EditBoxDialog }
import ./forms { confirm_removal }
import ../../src/groups { ShownGroup }
import ./group_card { GroupCard }
import ./group_forms { ReportForm }
import ./layout { Shell }

view BoxScreen(id: Text) at "/boxes/{id}" in Shell {
  live me = await Server.account.me()
  live box = await Server.boxes.one(id)
  live reported = await Server.groups.in_box(id)
  live offered = await Server.proposals.in_box(id)
  live details = @box.details
  live decision = calls.deciding_on(@box)
  var is_editing = false

  action remove() {
    skip if running

    if not await confirm_removal("box {@details.label}") { return }
    excavation_id = copy @box.excavation_id
    await Server.boxes.remove(@decision.seen)
    router.replace("/excavations/{excavation_id}")
  }

  <title>"Box {@details.label}, {@box.excavation}"</title>
  <header>
    <hgroup>
      <h1>"Box {@details.label}"</h1>
      <p>
        <a href="/excavations/{@box.excavation_id}">{@box.excavation}</a>
        if not @details.contents.is_blank() { " · {@details.contents}" }
        if not @details.shelf.is_blank() { " · Shelf: {@details.shelf}" }
      </p>
    </hgroup>
    if @me.may_examine {
      <button class="to-report-form" on.click={Window.focus("new-description")}>
        "Report finds"
      </button>
    }
    if @me.may_curate {
      if @reported.is_empty() {
        <button class="ghost" on.click={remove()}>"Remove box"</button>
      }
      <button on.click={@is_editing = true}>"Edit box"</button>
    }
  </header>
  <div class="workbench">
    <GroupList reported={@reported} offered={@offered}/>
    if @me.may_examine { <ReportForm box_id={id}/> }
  </div>
  if @is_editing {
    <EditBoxDialog box={@box} on.close={@is_editing = false}/>
  }
}

// Every dating in the box is drawn to the same scale.
view GroupList(reported: List<ShownGroup>, offered: List<ShownProposal>) {
  live ranges =
    reported.map(it => it.first.dating.range) + offered.map(it => it.offered.dating.range)

  <div class="stack" tabindex="-1">
    if @ranges.first()?.widened_to(@ranges) is some(scale) {
      for group in reported key group.summary.id {
        its_own = offered.filter(proposal => proposal.question.group.id == group.summary.id)
        <GroupCard group={group} offered={its_own} scale={scale}/>
      }
    } else {
      <p class="empty">"Nobody has reported on this box yet."</p>
    }
  </div>
}
