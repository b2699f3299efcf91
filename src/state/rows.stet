// The rows that say what the shop is building. The log's rows are in entry.stet.
part of state

// A form shows the message that follows each `where`.
pub type UserName = Text
  where not it.is_blank() and it.char_count() <= 100, "Enter a name of up to 100 characters."

pub type KitchenName = Text
  where not it.is_blank() and it.char_count() <= 60, "Enter a name of up to 60 characters."

pub type CabinetCode = Text
  where not it.is_blank() and it.char_count() <= 6, "Enter a short code, such as B3."

pub data Kitchen { name: KitchenName, finish: Finish, is_delivered: Bool = false }

// A change to the size or the sheet of the part that has this number.
pub data Correction { number: Int, was: Cut, now: Cut, made: Signature }

// The parts are saved, so that a later change to a design can't alter what was built. A part's
// number is its place in the list, so an extra that's removed stays there.
pub data Cabinet {
  kitchen_id: Text,
  code: CabinetCode,
  plan: Plan,
  parts: List<Part>,                   // as they're to be cut now
  removed: List<Int> = [],             // the numbers of those extras
  corrections: List<Correction> = [],  // with the oldest first
}

// The parts that haven't been removed, each with its number.
pub fn Cabinet.numbered_parts(self) -> List<(Int, Part)> {
  gone = Set.of(@removed)
  List
    .filled_by(@parts.size, i => (i + 1, copy @parts[i]))
    .filter(((number, _)) => not gone.has(number))
}

pub fn Cabinet.times_corrected(self, number: Int) -> Int {
  @corrections.count(it => it.number == number)
}

pub fn Cabinet.has_front(self, number: Int) -> Bool {
  1 <= number <= @parts.size and @parts[number - 1].is_front() and not @removed.has(number)
}

// Gives a part another size or sheet, and records that.
pub fn Cabinet.correct(edit self, number: Int, now: Cut, made: Signature) {
  edit part = @parts[number - 1]
  @corrections.push(Correction { number, was: part.cut(), now, made })
  (part.size, part.stock) = (now.size, now.stock)
}

// Fronts that are cut in this order from one sheet, so that the grain runs across them.
pub data GrainSet { kitchen_id: Text, part_ids: List<PartId> }
