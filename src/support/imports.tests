// Writes sheets, and previews and imports them by the calls that the page would make.
import calls { Upload }
import server/scenarios { TestClient }
import ../../share/sheet_layout { max_bytes }
import ../box_import
import ../find_import
import ../preview { ShownPreview }

pub fn file_of(bytes: [u8]) -> Upload<max_bytes> {
  Upload { client_file_name: "sheet.csv", client_content_type: "text/csv", bytes }
}

// Returns a line for each row, such as "2 Changed, Shelf: Bay 4 > Bay 9".
pub fn verdicts(shown: ShownPreview) -> List<Text> {
  shown.preview.rows.map(row => {
    problems = row.problems.map(it => ", {it.column?.heading else "row"}: {it.message}")
    differences = row.differences.map(it => ", {it.name}: {it.was} > {it.now}")
    "{row.number} {row.verdict.label}{(problems + differences).join("")}"
  })
}

// ## Boxes

pub fn preview_boxes(client: TestClient, text: Str) -> ShownPreview {
  client.send(Server.box_import.preview(file_of(text)))
}

pub fn confirm_boxes(client: TestClient, text: Str, shown: ShownPreview) {
  client.send(Server.box_import.confirm(file_of(text), shown.fingerprint))
}

pub fn import_boxes(client: TestClient, text: Str) {
  confirm_boxes(client, text, preview_boxes(client, text))
}

pub const four_boxes = """
  Site code,Box,Contents,Shelf,Excavation,Region,Weight
  ML98,1,,Bay 9,,,4
  ml98,2,"Coins, nails",Bay 9,,east  kent,1
  ,,,,,,
  Q1,1,Tile,Bay 2,Quay,Essex,9
  Q1,01,Tile,Bay 2,,,7
  """

pub const three_slips = """
  Site code,Box,Excavation,Region
  ZZ9,1,,Essex
  ML98,3,,Essex
  ML98,A 1,,
  ML98,a  1,,
  ML98,4,,
  """

// ## Finds

pub fn preview_finds(client: TestClient, text: Str) -> ShownPreview {
  client.send(Server.find_import.preview(file_of(text)))
}

pub fn confirm_finds(client: TestClient, text: Str, shown: ShownPreview) {
  client.send(Server.find_import.confirm(file_of(text), shown.fingerprint))
}

pub fn import_finds(client: TestClient, text: Str) {
  confirm_finds(client, text, preview_finds(client, text))
}

pub fn sheet_of(rows: [Text]) -> Text {
  "Site code,Box,Description,Material,Count,Earliest,Latest,Reason\n{rows.join("\n")}"
}

// A sheet with a group of 3 objects for each number.
pub fn lots(numbers: [Int], dates: Str) -> Text {
  sheet_of(numbers.map(n => "ML98,1,Lot {n},Pottery,3,{dates},Rim forms"))
}

pub const anns_file = "\u{feff}BOX;Site code;Description;Material;Count;Earliest;Latest\r\n1;ML98;Grey ware;pottery;1200;AD 1;200\r\n1;ML98;\"Denarii; worn\";Coins;50;-25;AD 25\r\n"

pub const anns_cells = "BOX\tSite code\tDescription\tMaterial\tCount\tEarliest\tLatest\n1\tML98\tGrey ware\tpottery\t1,200\tAD 1\t200\n1\tML98\tDenarii; worn\tCoins\t50\t-25\tAD 25"

pub const anns_chart: List<(Int, Int)> = [(-1, 25), (0, 325), (1, 300), (2, 300), (3, 300)]

pub const seven_slips = sheet_of([
  "ML98,1,Jars,Pottery,5,1,50,\"Rim\nforms\"",
  "ML98,8,Bowls,Pottery,5,1,50,",
  "ML98,1,Pegs,Wood,5,1,50,",
  "ML98,1,Cups,Pottery,0,1,50,",
  "ML98,1,Lamps,Pottery,5,0,50,",
  "ML98,1,Lids,Pottery,5,AD 200,AD 100,",
  "ML98,1,Flasks,Pottery,5,1,2999,",
  "ML98,1, ,Pottery,5,1,50,",
])
