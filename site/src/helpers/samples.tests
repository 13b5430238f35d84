// Puzzles and strikes that several files of tests use.
import ../drum { Lever }
import ../notation { Written }
import ../puzzle { Puzzle }

// The address of a puzzle with 48 notes, 32 notches and 33 levers.
pub const longest_peal = "/#E1F1B2E3b1c1A3D3b3B1a1F2F2D1B2c3g3c2B2D2C3b3D3G1b2a2B3F4B4c2E4b3c4A1b2E4B4a3F1D3A1B2c2g1c2B2D3C4"
  + "/FB.EbcA.b.Ba..FDBcgcBDC.DG..b..B"
  + "/g1g7g9a2a4a9b2b3b7C4C8C9D3D6D8E2E7E8F1F8F9G1G5G8A3A7A8B3B5B8c4c6c9"
  + "/The%20Longest%20Peal%20That%20the%20Tower%20Has%20Rung"

// The address of a puzzle of long notes, whose strikes are slow to play out.
pub const slow_bells = "/#C8D8E8C8D8E8/............/C9D9E9/Slow%20Bells"

// Writes "CDE" as "C2D2E2".
pub fn even_tune(letters: Str) -> Text { letters.bytes.map(letter => "{Char(letter)}2").join("") }

pub fn puzzle_of(tune: Str, drum: Str, levers: Str) -> Puzzle {
  notation.parse(Written { tune, drum, levers }) else panic("the sample is miswritten")
}

pub fn strikes_of(text: Str) -> List<Lever> {
  notation.parse_levers(text) else panic("the strikes are miswritten")
}
