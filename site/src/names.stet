// The invented places and subjects that label a table, and the names of its cells.
import random
import ./shape { Cell, Line, Shape }

const places: List<Text> = [
  "Ashwick", "Birchby", "Coldmere", "Dunmoor", "Elderfen", "Foxhithe", "Glenholt", "Hartsey",
  "Inchford", "Juniper", "Kestwell", "Larkham", "Marlpit", "Nethercot", "Otterby", "Penhollow",
  "Quarley", "Rookhope", "Saltney", "Thornlea", "Ulverne", "Vetchley", "Wrenfold", "Yarrow",
]

const districts: List<Text> = [
  "Upper Varn", "Ossmark", "Tavish Vale", "The Kelt Isles", "Drue Coast",
]

table Subject | title: Str                             | answers: Str {
  travel      | "Commuters by way of getting to work"  | "Walk Cycle Bus Train Car Ferry Tram Taxi"
  heating     | "Households by main heating fuel"      | "Gas Oil Wood Peat Solar Coal Pump None"
  language    | "Residents by language spoken at home" | "Varn Oss Kelti Miran Drue Sael Tuvi Hask"
  illness     | "Patients by long-term condition"      | "Heart Lung Sight Joints Liver Skin Blood Nerve"
  crops       | "Smallholdings by main crop"           | "Oats Flax Hops Rye Beet Plums Kale Peas"
  homes       | "Households by type of home"           | "Flat House Cabin Barge Farm Lodge Van Hostel"
  work        | "Workers by place of work"             | "Farm Port Mine Mill Shop School Clinic Home"
}

pub data Names { title: Text, district: Text, rows: List<Text>, columns: List<Text> }

pub fn Names.new(seed: u32) -> Names {
  var rng = random.new(seed)
  subject = Subject.all[rng.below(Subject.all.size)]
  Names {
    title: subject.title,
    district: districts[rng.below(districts.size)],
    rows: rng.sample(places, shape.longest_side),
    columns: subject.answers.words().list().map(word => "{word}"),
  }
}

pub fn Names.of(self, line: Line) -> Text {
  match line {
    :row(row) => "{@rows[row]} row"
    :column(column) => "{@columns[column]} column"
  }
}

// Rows are numbered and columns lettered, as in a spreadsheet.
pub fn of_line(line: Line) -> Text {
  match line {
    :row(row) => "{row + 1}"
    :column(column) => "{Char(u8(65 + column))}"
  }
}

pub fn of_cell(layout: Shape, cell: Cell) -> Text {
  of_line(layout.column_of(cell)) + of_line(layout.row_of(cell))
}
