// What a specialist says about a group of objects.
import ./catalog { Note }
import ./years { DateRange }

pub table Material | label: Str {
  pottery          | "Pottery"
  coins            | "Coins"
  metal            | "Metalwork"
  glass            | "Glass"
  bone             | "Worked bone"
  stone            | "Flint and stone"
  building         | "Brick and tile"
  other            | "Other"
}

pub type Count = Int where 1 <= it <= 100_000, "Enter a count from 1 to 100,000."

pub type Description = Text
  where not it.is_blank() and it.char_count() <= 100,
    "Describe the objects in up to 100 characters."

pub data Finds { description: Description, material: Material = :pottery, count: Count }

// `reason` is what the dates rest on, such as a maker's stamp.
pub data Dating { range: DateRange, reason: Note = "" }

pub data Report { finds: Finds, dating: Dating }
