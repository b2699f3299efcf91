// The panels that a cabinet is made of. All lengths are in millimeters.
import unicode
import ./materials { Stock }

// A part's number is the one in its balloon on the drawing. A cabinet's first part is 1.
pub data PartId { cabinet_id: Text, number: Int }

// An index of the store takes a tuple for its key, and not a record.
pub fn PartId.as_key(self) -> (Text, Int) { (@cabinet_id, @number) }

pub type Kind =
  | door
  | drawer_front
  | left_side
  | right_side
  | top
  | bottom
  | back
  | shelf
  | drawer_left
  | drawer_right
  | drawer_back
  | drawer_bottom
  | extra  // added by the foreman, and not worked out from the design
  | sprayed_extra

// The space that a part fills. Seen from the front, x runs right from the cabinet's left side, y up
// from its bottom, and z toward you from its back.
pub data Block { x: Int, y: Int, z: Int, width: Int, height: Int, depth: Int }

// The length runs along the grain.
pub data CutSize { length: Int, width: Int }

pub fn CutSize.label(self) -> Text { "{@length} × {@width}" }

// All that the saw needs to know to make a part.
pub data Cut { size: CutSize, stock: Stock }

pub fn Cut.label(self) -> Text { "{@size.label()}, {@stock.label()}" }

pub data Part {
  name: Text,
  kind: Kind,
  block: Block,
  stock: Stock,
  size: CutSize,
  drawer: Int? = none,  // which drawer it belongs to, where the top one is 0
}

pub fn Part.cut(self) -> Cut { Cut { size: @size, stock: @stock } }

// Fronts are what the finisher sprays, and what can be grain-matched.
pub fn Part.is_front(self) -> Bool {
  // The finisher's list and its claims both call this, so only this claim would notice a mistake.
  claim result == (@kind == :door or @kind == :drawer_front or @kind == :sprayed_extra)

  @kind is :door | :drawer_front | :sprayed_extra
}

pub fn Part.is_extra(self) -> Bool { @kind is :extra | :sprayed_extra }

// What a part is called across the shop, as in "B2 top drawer front". The server gets a saved
// part's from `access.part_label`, and the page gets a kitchen's from part_labels.stet.
pub fn label(cabinet_code: Str, name: Str) -> Text { "{cabinet_code} {unicode.lower(name)}" }

// A part as an entry of the log shows it.
pub data EntryPart {
  key id: PartId,
  cabinet_code: Text,
  name: Text,
  size: CutSize,
  corrected_from: Cut?,  // what it was when the entry began, if it's owed at something else now
  is_spoiled: Bool,      // If not, it's called back with its set.
}

pub fn EntryPart.label(self) -> Text { label(@cabinet_code, @name) }
