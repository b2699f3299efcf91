// The usual ways to spoil a part.

pub table Cause  | label: Str {
  chipped        | "Chipped edge"
  scratched      | "Scratch or dent"
  wrong_size     | "Cut to the wrong size"
  misdrilled     | "Drilled wrong"
  sanded_through | "Sanded through"
  finish_flaw    | "Flaw in the finish"
  bad_material   | "Warped or bad sheet"
  missing        | "Can't be found"
  other          | "Something else"
}
