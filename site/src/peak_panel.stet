// The chosen half centuries, and the boxes that contribute the most vagueness to them.
import extra/data_table { Query, column }
import ../../share/amounts { amount_text, percent_text }
import ../../src/timeline { Chosen, VagueBox }

pub view PeakPanel(chosen: Chosen, boxes: List<VagueBox>) {
  <section class="peak">
    <hgroup>
      <h2>"What blurs {chosen.span.label()}"</h2>
      <p>
        if chosen.total == 0 and chosen.span.first == chosen.span.last {
          "No finds can be from this half century."
        } else if chosen.total == 0 {
          "No finds can be from these half centuries."
        } else if boxes.is_empty() {
          "Nothing does. All of its {amount_text(chosen.total)} objects are tightly dated."
        } else {
          "{amount_text(chosen.vague)} of its {amount_text(chosen.total)} objects ({percent_text(chosen.vague, chosen.total)}) are vaguely dated. "
          "A closer look at these boxes could sharpen it."
        }
      </p>
    </hgroup>
    if not boxes.is_empty() {
      <VagueBoxes key={(chosen.span.first, chosen.span.last)} chosen={chosen} boxes={boxes}/>
    }
  </section>
}

const page_size = 10

view VagueBoxes(chosen: Chosen, boxes: List<VagueBox>) {
  var query = Query { page_size }
  live columns = [
    column("name", "Box", cell_class: "wrap"),
    column("main_cause", "Largest cause", cell_class: "wrap wide-only"),
    column("vague", "Vague objects"),
    column("share", "Share of the vagueness", has_data: false),
  ]
  live table = data_table.table(
    boxes,
    box => box.id,
    @columns,
    @query,
    default_sort: "-vague",
    on.query: @query = value,
  )

  <data_table.Table table={@table} label="Vaguest boxes">
    view cell(box, field) {
      match field {
        "name" => {
          <a class="row-link" href="/boxes/{box.id}">{box.name}</a>
          if box.has_waiting { " " <span class="badge warning">"Dating waiting"</span> }
        }
        "vague" => "{amount_text(box.vague)}"
        "share" => <ShareBar part={box.vague} whole={chosen.vague}/>
        else => "{box.main_cause}"
      }
    }
  </data_table.Table>
  if boxes.size > page_size { <data_table.Footer table={@table}/> }
}

view ShareBar(part: Int, whole: Int) {
  <div class="share">
    <div class="track">
      <div class="vague" style.width="{F64(part) * 100.0 / F64(whole)}%"></div>
    </div>
    {percent_text(part, whole)}
  </div>
}
