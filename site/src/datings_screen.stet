// The second datings that are waiting for a curator, and those that have been decided.
import widgets/tabs
import ../../src/waiting
import ./decided_table { DecidedTable }
import ./layout { Shell }
import ./waiting_list { WaitingList }

table Tab | label: Str {
  waiting | "Waiting"
  decided | "Decided"
}

view DatingsScreen(
  edit show: Tab = :waiting,
  edit author: Text? = none,
  edit page: Int = 1,
) at "/datings" in Shell {
  live authors = await Server.waiting.authors()
  live shown = await Server.waiting.page(@author, @page)

  <title>"Second datings"</title>
  <header>
    <hgroup>
      <h1>"Second datings"</h1>
      <p>"A second dating changes the chart only when a curator accepts it."</p>
    </hgroup>
  </header>
  <tabs.Tabs
    id="datings"
    aria-label="Datings"
    items={Tab.all}
    selected={@show}
    on.select={@show = value}
  >
    view label(tab) { {tab.label} }
  </tabs.Tabs>
  <tabs.Panel id="datings">
    if @show is :decided { <DecidedTable/> }
    <WaitingList
      authors={@authors}
      shown={@shown}
      author={edit @author}
      page={edit @page}
      is_hidden={@show is :decided}
    />
  </tabs.Panel>
}
