// The columns and limits of the sheets that people import.

// Blank rows and the headings don't count.
pub const max_rows = 10_000
pub const max_bytes = 5_000_000

pub type SheetKind = boxes | finds

pub table Column | heading: Str {
  site_code      | "Site code"
  box            | "Box"
  contents       | "Contents"
  shelf          | "Shelf"
  excavation     | "Excavation"
  region         | "Region"
  description    | "Description"
  material       | "Material"
  count          | "Count"
  earliest       | "Earliest"
  latest         | "Latest"
  reason         | "Reason"
}

pub fn SheetKind.required(self) -> List<Column> {
  match self {
    :boxes => [:site_code, :box]
    :finds => [:site_code, :box, :description, :material, :count, :earliest, :latest]
  }
}

pub fn SheetKind.optional(self) -> List<Column> {
  match self {
    :boxes => [:contents, :shelf, :excavation, :region]
    :finds => [:reason]
  }
}

pub fn SheetKind.columns(self) -> List<Column> { @required() + @optional() }

pub fn headings_of(columns: [Column]) -> Text { columns.map(it => it.heading).join(", ") }
