// Every box in the archive. A specialist finds the next one to examine here.
import ../../src/account
import ../../src/boxes
import ./box_table { BoxTable }
import ./layout { Shell }

view BoxesScreen() at "/boxes" in Shell {
  live me = await Server.account.me()
  live rows = await Server.boxes.list(none)

  <title>"Boxes"</title>
  <header>
    <hgroup>
      <h1>"Boxes"</h1>
      <p>
        "Everything on the shelves."
        if @me.may_examine { " Open a box to report what's in it." }
        if @me.may_curate { " To add a box, open its excavation." }
      </p>
    </hgroup>
    if @me.may_curate {
      <a class="button" href="/boxes/import/boxes">"Import boxes"</a>
    }
    if @me.may_examine {
      <a class="button" href="/boxes/import/finds">"Import finds"</a>
    }
  </header>
  <BoxTable rows={@rows} shows_excavation={true} shows_shelf={@me.may_curate or @me.may_examine}/>
}
