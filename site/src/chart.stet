// The bar chart. Each bar is a radio button, so the arrow keys and screen readers work on it.
import widgets/range_slider { Range }
import ../../share/amounts { Amount, amount_text, one_object }
import ../../share/years { Period, Span, period_label }
import ../../src/timeline { ShownBar }
import ./axes

const most_bars_without_zoom = 24

pub view Chart(bars: List<ShownBar>, chosen: Span, tight_years: Int, on.choose: Period) {
  live first = bars.first()?.period else 0
  live last = bars.last()?.period else 0

  <div class="row legend">
    <h2>"Objects per half century"</h2>
    <span><i class="tight"></i>"Tight: within {tight_years.with_noun("year", "years")}"</span>
    <span><i class="vague"></i>"Vague: a longer range"</span>
  </div>
  if bars.size > most_bars_without_zoom {
    <ZoomedPlot
      key={(@first, @last)}
      bars={bars}
      whole={Range { low: @first, high: @last }}
      chosen={chosen}
      on.choose={on.choose(value)}
    />
  } else {
    <Plot bars={bars} chosen={chosen} on.choose={on.choose(value)}/>
  }
}

// One prehistoric flint can add a hundred bars, which squeeze the centuries with the most finds.
view ZoomedPlot(bars: List<ShownBar>, whole: Range, chosen: Span, on.choose: Period) {
  var window = whole
  live visible = bars.filter(bar => @window.low <= bar.period <= @window.high)

  <Plot bars={@visible} chosen={chosen} on.choose={on.choose(value)}/>
  <div class="zoom">
    <span class="muted">"Zoom"</span>
    <range_slider.Slider
      aria-label="Zoom"
      low_label="First half century"
      high_label="Last half century"
      min={whole.low}
      max={whole.high}
      value={edit @window}
    />
    <output class="muted">"{@visible.size} of {bars.size} bars"</output>
  </div>
}

view Plot(bars: List<ShownBar>, chosen: Span, on.choose: Period) {
  live lines = axes.gridlines(bars.map(bar => bar.total).max() else 0)
  live top = (@lines.last() else 1) * one_object
  live spacing = axes.date_spacing(bars.size)

  <div class="plot" role="radiogroup" aria-label="Half centuries">
    for objects in @lines {
      <div
        class="gridline"
        aria-hidden="true"
        style.bottom="{percent(objects * one_object, @top)}%"
      >
        <span>{objects.with_commas()}</span>
      </div>
    }
    for bar in bars {
      <label
        class="bar"
        class.chosen={chosen.has(bar.period)}
        class.first-ad={bar.period == 0}
        data-tip={describe(bar)}
      >
        // This hears a click, which the arrow keys send too, since a checked bar has no change.
        <input
          type="radio"
          name="period"
          class="sr-only"
          data-never-store=""
          aria-label={describe(bar)}
          aria-current={if chosen.has(bar.period) { "true" }}
          checked={chosen.first == bar.period == chosen.last}
          on.click={on.choose(bar.period)}
        />
        <span class="vague" style.height="{percent(bar.vague, @top)}%"></span>
        <span class="tight" style.height="{percent(bar.tight, @top)}%"></span>
        if bar.period % @spacing == 0 {
          <span
            class="edge"
            class.wide-only={bar.period % (3 * @spacing) != 0 and bars.size > 4}
            aria-hidden="true"
          >
            {axes.edge_label(bar.period)}
          </span>
        }
      </label>
    }
  </div>
}

fn percent(amount: Amount, top: Amount) -> F64 { F64(amount) * 100.0 / F64(top) }

fn describe(bar: ShownBar) -> Text {
  parts = "{amount_text(bar.tight)} tight, {amount_text(bar.vague)} vague"
  "{period_label(bar.period)}: {amount_text(bar.total)} objects ({parts})"
}
