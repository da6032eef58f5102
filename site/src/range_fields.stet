// The fields for a range of years.
import editing { Draft }
import ../../share/years { DateRange }
import ./forms { Field }

// The line under the fields says how they were read, which shows up a forgotten "BC".
pub view RangeFields(edit range: Draft<DateRange>) {
  <fieldset class="range-fields" form-part={edit @range}>
    <div class="field-row">
      <Field label="Earliest date" placeholder="e.g. 50 BC" value={edit @range.earliest} required/>
      <Field label="Latest date" placeholder="e.g. AD 120" value={edit @range.latest} required/>
    </div>
    <output class="muted">
      if @range.value() is some(typed) {
        "{typed.label()} is {typed.years().with_noun("year", "years")}"
        if typed.earliest.number < 0 < typed.latest.number { ", as there's no year zero" }
        "."
      } else {
        "Both years count. One with no “BC” is taken as AD."
      }
    </output>
  </fieldset>
}
