// An entry in the log is one trip to the saw, for one part or for one whole grain-matched set.
// Every report on those parts joins it while it's owed, which is why a part is owed only once.
import ../share/causes { Cause }
import ../share/parts { Cut, PartId }

pub type Note = Text where it.char_count() <= 300, "Keep the note to 300 characters."

pub data Signature { user_id: Text, at: Moment }

pub data Report {
  part_id: PartId,
  cause: Cause,
  note: Note,
  made: Signature,
  withdrawn: Signature? = none,
}

pub fn Report.stands(self) -> Bool { @withdrawn is none }

// Reports are only ever added at the end, so a report is known by its position.
pub data Entry {
  part_ids: List<PartId>,
  reports: List<Report>,
  recut: Signature? = none,

  // Each part's size and sheet when the entry began, and when it was recut or released. A list is
  // empty if that happened before parts could be corrected.
  began_with: List<Cut> = [],
  closed_with: List<Cut> = [],
}

pub table Status | label: Str {
  owed           | "Owed"
  recut          | "Recut"
  released       | "Released"
}

pub fn Entry.status(self) -> Status {
  // The rules and the mutations both call this, so only these claims would notice a mistake in it.
  claim (result is :recut) == (@recut is not none)
  claim (result is :owed)
    == (@recut is none and any report in @reports { report.withdrawn is none })

  if @recut is not none { return :recut }
  if @reports.any(report => report.stands()) { :owed } else { :released }
}

pub fn Entry.is_owed(self) -> Bool {
  claim result == (@recut is none and any report in @reports { report.withdrawn is none })

  @status() is :owed
}

// Whether the part itself is ruined, and not just called back with its neighbors.
pub fn Entry.has_spoiled(self, id: PartId) -> Bool {
  @reports.any(report => report.stands() and report.part_id == id)
}

// When the entry was recut or released.
pub fn Entry.closed_at(self) -> Moment? {
  match @status() {
    :owed => none
    :recut => @recut?.at
    :released => @reports.filter_map(report => report.withdrawn?.at).max()
  }
}

pub fn Entry.withdraw(edit self, position: Int, signature: Signature) {
  require @is_owed() and 0 <= position < @reports.size

  // The parts are still owed exactly when some other report needs them.
  claim @is_owed() == any i in 0..@reports.size { i != position and (old @reports)[i].stands() }
  claim @part_ids == old @part_ids

  // A part that someone else says is ruined never passes for a good one.
  claim every i, report in old @reports {
    if i != position and report.withdrawn is none { @is_owed() and @has_spoiled(report.part_id) }
  }

  @reports[position].withdrawn = signature
}
