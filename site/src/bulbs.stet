// The marquee's alphabet. Each character is five bulbs wide and seven high.

pub const columns = 5
pub const rows = 7

// The rows from top to bottom, with # for a bulb.
table pattern(char: Char) -> Str {
  'A'  => ".###. #...# #...# ##### #...# #...# #...#"
  'B'  => "####. #...# #...# ####. #...# #...# ####."
  'C'  => ".###. #...# #.... #.... #.... #...# .###."
  'D'  => "####. #...# #...# #...# #...# #...# ####."
  'E'  => "##### #.... #.... ####. #.... #.... #####"
  'F'  => "##### #.... #.... ####. #.... #.... #...."
  'G'  => ".###. #...# #.... #.### #...# #...# .###."
  'H'  => "#...# #...# #...# ##### #...# #...# #...#"
  'I'  => ".###. ..#.. ..#.. ..#.. ..#.. ..#.. .###."
  'J'  => "..### ...#. ...#. ...#. ...#. #..#. .##.."
  'K'  => "#...# #..#. #.#.. ##... #.#.. #..#. #...#"
  'L'  => "#.... #.... #.... #.... #.... #.... #####"
  'M'  => "#...# ##.## #.#.# #.#.# #...# #...# #...#"
  'N'  => "#...# ##..# ##..# #.#.# #..## #..## #...#"
  'O'  => ".###. #...# #...# #...# #...# #...# .###."
  'P'  => "####. #...# #...# ####. #.... #.... #...."
  'Q'  => ".###. #...# #...# #...# #.#.# #..#. .##.#"
  'R'  => "####. #...# #...# ####. #.#.. #..#. #...#"
  'S'  => ".#### #.... #.... .###. ....# ....# ####."
  'T'  => "##### ..#.. ..#.. ..#.. ..#.. ..#.. ..#.."
  'U'  => "#...# #...# #...# #...# #...# #...# .###."
  'V'  => "#...# #...# #...# #...# .#.#. .#.#. ..#.."
  'W'  => "#...# #...# #...# #.#.# #.#.# ##.## #...#"
  'X'  => "#...# #...# .#.#. ..#.. .#.#. #...# #...#"
  'Y'  => "#...# #...# .#.#. ..#.. ..#.. ..#.. ..#.."
  'Z'  => "##### ....# ...#. ..#.. .#... #.... #####"
  '?'  => ".###. #...# ....# ...#. ..#.. ..... ..#.."
  else => ""
}

// An SVG path with a point at each bulb. A stroke with round ends then draws them all.
pub fn path(char: Char) -> Text {
  var points = ""
  for y, row in pattern(char).words().list() {
    for x, mark in row.bytes {
      if mark == '#' { points.add("M{x} {y}h0") }
    }
  }

  points
}

expect path('T') == "M0 0h0M1 0h0M2 0h0M3 0h0M4 0h0M2 1h0M2 2h0M2 3h0M2 4h0M2 5h0M2 6h0"
expect path(' ') == ""

test "every letter fills its grid, and no two look alike" {
  var seen = Set<Text>()
  for char in "ABCDEFGHIJKLMNOPQRSTUVWXYZ?".chars {
    expect pattern(char).words().list().map(row => row.size) == List.filled(rows, columns)
    seen.add(path(char))
  }

  expect seen.size == 27
}
