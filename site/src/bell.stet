// The bells of the tower, from the largest to the smallest. `letter` stands for a bell in a written
// puzzle, `mark` is painted on it, and `semitones` is its pitch above the tower's C.
pub table Bell | letter: Str | mark: Str | spoken: Str | semitones: Int | color: Literal {
  low_g        | "g"         | "g"       | "low G"     | -5             | "#a9b8d0"
  low_a        | "a"         | "a"       | "low A"     | -3             | "#cfa98a"
  low_b        | "b"         | "b"       | "low B"     | -1             | "#5fd9c6"
  c            | "C"         | "C"       | "C"         | 0              | "#ff7b72"
  d            | "D"         | "D"       | "D"         | 2              | "#ffab54"
  e            | "E"         | "E"       | "E"         | 4              | "#f5e06a"
  f            | "F"         | "F"       | "F"         | 5              | "#8fdc7e"
  g            | "G"         | "G"       | "G"         | 7              | "#62c3f7"
  a            | "A"         | "A"       | "A"         | 9              | "#b79cff"
  b            | "B"         | "B"       | "B"         | 11             | "#fa9ad6"
  high_c       | "c"         | "C′"      | "high C"    | 12             | "#fdf3ea"
}
