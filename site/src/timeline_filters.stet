// The controls that say which finds are charted, and how. A link may ask for something that they
// wouldn't offer, and each then adds it as an option, so that no filter applies unseen.
import locale
import ../../share/finds { Material }
import ../../share/spelling { name_key }
import ../../src/excavations { ExcavationRow }

pub view PlaceFilters(
  regions: List<Text>,
  digs: List<ExcavationRow>,
  edit region: Text,
  edit excavation: Text,
) {
  live region_key = name_key(@region)

  // A region may have been saved whose key is empty, and that isn't "All regions".
  live spelled =
    regions.first_where(name => @region != "" and name_key(name) == @region_key) else @region
  live offered =
    by_name(digs.filter(dig => @region == "" or dig.region == @spelled or dig.id == @excavation))

  <label>
    "Region"
    <select
      value={@spelled}
      on.change={
        @region = value
        @excavation = ""
      }
    >
      <option value="">"All regions"</option>
      for name in regions { <option value={name}>{name}</option> }
      if @region != "" and not regions.has(@spelled) {
        <option value={@spelled}>{@spelled}</option>
      }
    </select>
  </label>
  <label>
    "Excavation"
    <select value={edit @excavation}>
      <option value="">"All excavations"</option>
      for dig in @offered { <option value={dig.id}>{dig.title}</option> }
      if @excavation != "" and not digs.any(dig => dig.id == @excavation) {
        <option value={@excavation}>"One that has been removed"</option>
      }
    </select>
  </label>
}

fn by_name(take digs: List<ExcavationRow>) -> List<ExcavationRow> {
  locale.sort_by(edit digs, dig => dig.title)
  digs
}

pub view MaterialFilter(edit material: Material?) {
  <label>
    "Material"
    <select value={edit @material}>
      <option value="">"All materials"</option>
      for choice in Material.all { <option value={choice.name}>{choice.label}</option> }
    </select>
  </label>
}

const usual_limits: List<Int> = [25, 50, 100, 200, 500, 1_000]

pub view TightLimit(edit years: Int) {
  live limits = if usual_limits.has(@years) { usual_limits } else { usual_limits + [@years] }

  <label>
    "Tight means within"
    <select value={edit @years}>
      for limit in @limits {
        <option value="{limit}">"{limit.with_commas()} years"</option>
      }
    </select>
  </label>
}
