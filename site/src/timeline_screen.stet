// The first screen: when the chosen finds were most plentiful, and how sure anyone can be of it.
import icons { Icon }
import ../../share/amounts { amount_text, percent_text }
import ../../share/finds { Material }
import ../../share/years { Period, Span, usual_tight_years }
import ../../src/excavations
import ../../src/selection { Selection }
import ../../src/timeline { Peak, Timeline }
import ./chart { Chart }
import ./layout { Shell }
import ./peak_panel { PeakPanel }
import ./timeline_filters { MaterialFilter, PlaceFilters, TightLimit }

// The filters and the chosen half centuries are in the address, so a link shows the same chart.
// Those run from `period` to `through`, which is left out if there's only one.
view TimelineScreen(
  edit region: Text = "",
  edit excavation: Text = "",
  edit material: Material? = none,
  edit tight: Int = usual_tight_years,
  edit period: Period? = none,
  edit through: Period? = none,
) at "/" in Shell {
  live regions = await Server.excavations.regions()
  live digs = await Server.excavations.list()
  live shown = await Server.timeline.show(
    Selection {
      region: @region,
      excavation_id: @excavation,
      material: @material,
      tight_years: @tight,
    },
    picked(@period, @through),
  )
  live place = @digs.first_where(dig => dig.id == @excavation)?.title else @region

  fn choose(span: Span) {
    @period = span.first
    @through = if span.last == span.first { none } else { span.last }
  }

  <title>"Timeline"</title>
  <header>
    <hgroup>
      <h1>
        if @place == "" { "When were these places busiest?" } else { "When was {@place} busiest?" }
      </h1>
      <p>
        "Each group's count is spread evenly over its possible dates, and added up by half century."
      </p>
    </hgroup>
    if not @shown.bars.is_empty() {
      <a
        class="button ghost"
        download="timeline.csv"
        href="/timeline.csv?region={@region}&excavation_id={@excavation}&material={@material?.name else ""}&tight_years={@tight}"
      >
        <Icon name={icons.download}/>"Download the figures"
      </a>
    }
  </header>
  <div class="field-row filters">
    <PlaceFilters
      regions={@regions}
      digs={@digs}
      region={edit @region}
      excavation={edit @excavation}
    />
    <MaterialFilter material={edit @material}/>
    <TightLimit years={edit @tight}/>
  </div>
  if @shown.chosen is some(chosen) {
    <Headlines shown={@shown}/>
    <div class="card stack">
      <Chart
        bars={@shown.bars}
        chosen={chosen.span}
        tight_years={@tight}
        on.choose={choose(Span { first: value, last: value })}
      />
      <PeakButtons peaks={@shown.peaks} chosen={chosen.span} on.choose={choose(value)}/>
    </div>
    <PeakPanel chosen={chosen} boxes={@shown.vague_boxes}/>
  } else if @region == "" and @excavation == "" and @material is none {
    <p class="empty">
      <span>
        "There's nothing to chart yet. A curator lists "
        <a href="/excavations">"excavations"</a>
        " and their boxes, and then specialists report what's inside."
      </span>
    </p>
  } else {
    <p class="empty">"No finds have been reported that match those filters."</p>
  }
}

fn picked(period: Period?, through: Period?) -> Span? {
  first = try period
  last = through else first
  if first <= last { Span { first, last } } else { none }
}

view Headlines(shown: Timeline) {
  live totals = shown.totals

  <dl class="stats headlines">
    if shown.peaks.first() is some(top) {
      <div>
        <dt>
          if shown.is_tie { "Joint busiest" } else { "Busiest" }
        </dt>
        <dd>{top.range.label()}</dd>
        <dd>"{amount_text(top.height)} objects per half century"</dd>
      </div>
    }
    <div>
      <dt>"Objects"</dt>
      <dd>{@totals.objects.with_commas()}</dd>
      <dd>"in {@totals.groups.with_noun("group", "groups")}"</dd>
    </div>
    <div>
      <dt>"Tightly dated"</dt>
      <dd>{percent_text(@totals.tight_objects, @totals.objects)}</dd>
      <dd>{@totals.tight_objects.with_noun("object", "objects")}</dd>
    </div>
    <div>
      <dt>"Boxes examined"</dt>
      <dd>{@totals.examined_boxes.with_commas()}</dd>
      <dd>"of {@totals.boxes.with_commas()}"</dd>
    </div>
  </dl>
}

view PeakButtons(peaks: List<Peak>, chosen: Span, on.choose: Span) {
  <div class="row peaks" role="group" aria-label="Peaks">
    <span class="muted">"Choose any bar, or a peak:"</span>
    for peak in peaks key peak.range.start() {
      span = peak.range.span()
      <button class="small" aria-pressed={span == chosen} on.click={on.choose(span)}>
        {peak.range.label()}
      </button>
    }
  </div>
}
