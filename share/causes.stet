// The usual ways to spoil a part.

pub table Cause  | label: Str {
  chipped        | "Chipped edge"
  scratched      | "Scratch or dent"
  wrong_size     | "Wrong size"
  wrong_grain    | "Grain the wrong way"
  misdrilled     | "Drilled wrong"
  sanded_through | "Sanded through"
  finish_flaw    | "Flaw in the finish"
  bad_material   | "Warped or bad sheet"
  missing        | "Can't be found"
  other          | "Something else"
}
