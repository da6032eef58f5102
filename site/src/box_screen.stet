// One box, and the groups of finds that have been reported from it.
import calls
import router
import ../../src/account
import ../../src/box_page { BoxPage }
import ../../src/boxes
import ./box_forms { EditBoxDialog }
import ./forms { confirm_removal }
import ./group_card { GroupCard }
import ./group_forms { ReportForm }
import ./layout { Shell }
import ./pager { Pager }

// `group` is the id of one whose page is wanted, whichever that is by now.
view BoxScreen(id: Text, edit page: Int = 1, edit group: Text? = none) at "/boxes/{id}" in Shell {
  live me = await Server.account.me()
  live box = await Server.boxes.one(id)
  live shown = await Server.box_page.show(id, @page, @group)
  live details = @box.details
  live decision = calls.deciding_on(@box)
  var is_editing = false

  // Once the group's page has come, the address keeps that, so it stays if the group is removed.
  task settle_on_page {
    restart on @shown, @group

    if @shown.groups.any(it => it.summary.id == @group) { (@page, @group) = (@shown.number, none) }
  }

  action remove() {
    skip if running

    if not await confirm_removal("box {@details.label}") { return }
    excavation_id = copy @box.excavation_id
    await Server.boxes.remove(@decision.seen)
    router.replace("/excavations/{excavation_id}")
  }

  <title>"Box {@details.label}, {@box.excavation}"</title>
  <header>
    <hgroup>
      <h1>"Box {@details.label}"</h1>
      <p>
        <a href="/excavations/{@box.excavation_id}">{@box.excavation}</a>
        if not @details.contents.is_blank() { " · {@details.contents}" }
        if not @details.shelf.is_blank() { " · Shelf: {@details.shelf}" }
      </p>
    </hgroup>
    if @me.may_examine {
      <button class="to-report-form" on.click={Window.focus("new-description")}>
        "Report finds"
      </button>
    }
    if @me.may_curate {
      if @shown.groups.is_empty() {
        <button class="ghost" on.click={remove()}>"Remove box"</button>
      }
      <button on.click={@is_editing = true}>"Edit box"</button>
    }
  </header>
  <div class="workbench">
    <GroupList shown={@shown} on.turn={(@page, @group) = (value, none)}/>
    if @me.may_examine { <ReportForm box_id={id} on.report={@group = value}/> }
  </div>
  if @is_editing {
    <EditBoxDialog box={@box} on.close={@is_editing = false}/>
  }
}

// Every dating in the box is drawn to the same scale, whichever page it's on.
view GroupList(shown: BoxPage, on.turn: Int) {
  <div class="stack" tabindex="-1">
    if shown.scale is some(scale) {
      for group in shown.groups key group.summary.id {
        its_own = shown.offered.filter(proposal => proposal.question.group.id == group.summary.id)
        <GroupCard group={group} offered={its_own} scale={scale}/>
      }
    } else {
      <p class="empty">"Nobody has reported on this box yet."</p>
    }
    <Pager
      number={shown.number}
      page_count={shown.page_count}
      label="Pages of groups"
      on.turn={on.turn(value)}
    />
  </div>
}
