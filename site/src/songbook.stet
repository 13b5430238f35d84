// The tunes that come with the page, from the easiest to the hardest. All are traditional or long
// out of copyright. The first was pinned by hand, and the rest were picked from the pinsmith's
// work, except the eighth. That came from a search for a machine on which greed never reaches par.
import ./notation { Written }
import ./puzzle { Puzzle }

pub data Song { title: Text, tip: Text, puzzle: Puzzle }

fn song(title: Str, tip: Str, tune: Str, drum: Str, levers: Str) -> Song {
  puzzle = notation.parse(Written { tune, drum, levers }) else panic("a song is miswritten")
  Song { title, tip, puzzle }
}

pub const songs: List<Song> = [
  song(
    "Hot Cross Buns",
    "A lever rings its bell, then turns the drum by its number. Six notes need only two strikes.",
    "E2D2C4 E2D2C4",
    "D.C.....",
    "C1 C2 D1 D4 E3 E8",
  ),
  song(
    "Three Blind Mice",
    "Count clockwise from the reader to see which pins a lever will bring past it.",
    "E3D3C6 E3D3C6 G3F2F1E6 G3F2F1E6",
    ".CEDGF.FEFFE",
    "C1 C5 D3 D5 E1 E3 F1 F4 G1 G3",
  ),
  song(
    "Westminster Quarters",
    "The drum goes round, so one pin can serve several phrases.",
    "C3E3D3g6 C3D3E3C6 E3C3D3g6 g3D3E3C6",
    ".D..gDE.C...",
    "g1 g5 C1 C4 D1 D4 E1 E4",
  ),
  song(
    "Au Clair de la Lune",
    "A short turn now may line the drum up for a long run later.",
    "C2C2C2D2 E4D4 C2E2D2D2 C8 C2C2C2D2 E4D4 C2E2D2D2 C8",
    "CC.DE.C..DD.",
    "C1 C5 D1 D3 E1 E4",
  ),
  song(
    "London Bridge",
    "Bare notches make no sound, but they still have to be crossed.",
    "G3A1G2F2 E2F2G4 D2E2F4 E2F2G4 G3A1G2F2 E2F2G4 D4G4 E2C6",
    "AG.EFGD.....E...FG",
    "C1 C4 D3 D7 E1 E6 F6 F7 G1 G3 A2 A4",
  ),
  song(
    "Oranges and Lemons",
    "There are many ways through this one, and only one is par.",
    "G2E2G2 E2C2D1E1 F2D2G2 E2C4 G2E2G2 E2C2D1E1 F2D2G2 E2C4",
    "E..E.CDED......E.C",
    "C1 C2 D1 D7 E1 E4 F1 F3 G1 G7",
  ),
  song(
    "Twinkle, Twinkle",
    "Two levers can ring the same notes and leave the drum in different places.",
    "C2C2G2G2 A2A2G4 F2F2E2E2 D2D2C4 G2G2F2F2 E2E2D4 G2G2F2F2 E2E2D4",
    ".CGG........GFFE.E.D",
    "C4 C5 D1 D7 E1 E2 F1 F5 G3 G7 A6 A7",
  ),
  song(
    "Frère Jacques",
    "A crowded drum forgives little. Look for the notes that it lacks.",
    "C2D2E2C2 C2D2E2C2 E2F2G4 E2F2G4 G1A1G1F1E2C2 G1A1G1F1E2C2 C2g2C4 C2g2C4",
    "DCCDECEGEFGGEGGECC.Cg.C",
    "g1 g2 C1 C4 D2 D5 E4 E6 F1 F3 G1 G4 A1 A5",
  ),
  song(
    "Jingle Bells",
    "From here on, every bell has three levers.",
    "E2E2E4 E2E2E4 E2G2C3D1 E8 F2F2F3F1 F2E2E2E1E1 G2G2F2D2 C8",
    "EEEE.......G...D.E.FFF.F",
    "C1 C7 C8 D1 D6 D7 E3 E4 E5 F1 F8 F9 G1 G6 G7",
  ),
  song(
    "Ode to Joy",
    "Try working back from the last note.",
    "E2E2F2G2 G2F2E2D2 C2C2D2E2 E3D1D4 E2E2F2G2 G2F2E2D2 C2C2D2E2 D3C1C4",
    "EF.GFED.....CDE.....D...",
    "C1 C6 C9 D1 D6 D7 E1 E4 E7 F1 F3 F5 G5 G7 G8",
  ),
  song(
    "Carol of the Bells",
    "A slow start can pay for itself.",
    "C2b1C1a2 C2b1C1a2 E2D1E1C2 E2D1E1C2 A2A1A1G1F1 E2E1E1D1C1 D2D1D1E1D1 C2b1C1a4",
    "..C..bCaDEEECAAAFEED.DDD",
    "a1 a2 a9 b2 b6 b7 C1 C2 C3 D1 D5 D6 E1 E2 E4 F1 F3 F5 G2 G3 G9 A1 A4 A6",
  ),
  song(
    "Ding Dong Merrily",
    "Forty notes, and the whole town is listening.",
    "G3F1E1F1G1E1 F3E1D1E1F1D1 E3D1C1D1E1C1 D3C1b1C1D1b1 C3b1a1b1C1a1 b3a1g2g2 a2C2C2b2 C4C4",
    "FFGFEEDECDECDCCDCbbCb.gaCbCC",
    "g2 g3 g6 a1 a2 a8 b1 b2 b4 C1 C4 C7 D1 D5 D6 E2 E5 E6 F1 F2 F5 G1 G3 G9",
  ),
]
