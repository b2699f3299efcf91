// The shop's standard cabinets. cut_list.stet works out their parts.

// Where a cabinet stands, and how high it may be there.
pub table Row | lowest: Int | highest: Int | usual_height: Int | usual_depth: Int {
  base        | 600         | 900          | 720               | 560
  wall        | 350         | 1_100        | 720               | 320
  tall        | 1_800       | 2_400        | 2_040             | 560
}

pub table Design  | label: Str             | row: Row | shelves: Int {
  three_drawers   | "Three-drawer base"    | :base    | 0
  two_drawers     | "Pan-drawer base"      | :base    | 0
  drawer_and_door | "Drawer-and-door base" | :base    | 1
  door_base       | "Door base"            | :base    | 1
  sink_base       | "Sink base"            | :base    | 0
  wall_cabinet    | "Wall cabinet"         | :wall    | 2
  pantry          | "Tall pantry"          | :tall    | 4
}

pub type Width = Int where 300 <= it <= 1_200, "Enter a width from 300 to 1,200 mm."
pub type Height = Int where 350 <= it <= 2_400, "Enter a height from 350 to 2,400 mm."
pub type Depth = Int where 280 <= it <= 650, "Enter a depth from 280 to 650 mm."

// A design at a size. The size is the carcass's, without its fronts or its toe kick.
pub data Plan { design: Design, width: Width, height: Height, depth: Depth }

pub fn Plan.usual(design: Design, width: Width) -> Plan {
  Plan { design, width, height: design.row.usual_height, depth: design.row.usual_depth }
}

pub fn Plan.suits_its_row(self) -> Bool { @design.row.lowest <= @height <= @design.row.highest }

pub fn Plan.size_label(self) -> Text { "{@width} W × {@height} H × {@depth} D" }
