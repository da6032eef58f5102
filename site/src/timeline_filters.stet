// The controls that say which finds are charted, and how.
import locale
import unicode
import ../../share/finds { Material }
import ../../src/excavations { ExcavationRow }

// `on.move` is sent when either of these is changed.
pub view PlaceFilters(
  regions: List<Text>,
  digs: List<ExcavationRow>,
  edit region: Text,
  edit excavation: Text,
  on.move,
) {
  live region_key = unicode.name_key(@region)
  live offered =
    by_name(digs.filter(dig => @region == "" or unicode.name_key(dig.region) == @region_key))

  <label>
    "Region"
    <select
      value={edit @region}
      on.change={
        @excavation = ""
        on.move()
      }
    >
      <option value="">"All regions"</option>
      for name in regions { <option value={name}>{name}</option> }
    </select>
  </label>
  <label>
    "Excavation"
    <select value={edit @excavation} on.change={on.move()}>
      <option value="">"All excavations"</option>
      for dig in @offered { <option value={dig.id}>{dig.name}</option> }
    </select>
  </label>
}

fn by_name(take digs: List<ExcavationRow>) -> List<ExcavationRow> {
  locale.sort_by(edit digs, dig => dig.name)
  digs
}

pub view MaterialFilter(edit material: Material?) {
  <label>
    "Material"
    <select value={edit @material}>
      <option value="">"All materials"</option>
      for choice in Material.all { <option value={choice.name}>{choice.label}</option> }
    </select>
  </label>
}

pub view TightLimit(edit years: Int) {
  <label>
    "Tight means within"
    <select value={edit @years}>
      for limit in [25, 50, 100, 200, 500, 1_000] {
        <option value="{limit}">"{limit.with_commas()} years"</option>
      }
    </select>
  </label>
}
