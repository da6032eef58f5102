// Draws a range of years as a bar, so that several can be compared at a glance.
import ../../share/years { DateRange, usual_tight_years }

// `scale` is the years that the whole strip stands for.
pub view RangeStrip(range: DateRange, scale: DateRange) {
  live kind: Literal = if range.is_vague(usual_tight_years) { "vague" } else { "tight" }
  live left = percent(range.start() - scale.start(), scale)
  live width = percent(range.years(), scale)

  <div class="range">
    <p>
      <strong>{range.label()}</strong>
      <span class="muted">" {range.years().with_noun("year", "years")}, {@kind}"</span>
    </p>
    <div class="track" aria-hidden="true">
      <div class={@kind} style.margin-left="{@left}%" style.width="{@width}%"></div>
    </div>
  </div>
  <div class="scale muted" aria-hidden="true">
    <span>"{scale.earliest}"</span>
    <span>"{scale.latest}"</span>
  </div>
}

fn percent(years: Int, scale: DateRange) -> F64 { F64(years * 100) / F64(scale.years()) }
