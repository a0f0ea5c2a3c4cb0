// Pictures and words for tests.
import ./geometry { Rect }
import ./picture { Picture }

pub type Shot =
  | landscape
  | portrait
  | square
  | close_up     // one large face in the middle, which can't cross the fold
  | long_group   // faces so far apart that only a frame across the fold holds them
  | whole_party  // faces at both ends and in the middle, which no frame holds

fn face(x: Int, y: Int, side: Int) -> Rect { Rect { x, y, width: side, height: side } }

pub fn sample(name: Str, shot: Shot, outfit: Str = "hanbok") -> Picture {
  (width, height, faces): (Int, Int, List<Rect>) = match shot {
    :landscape => (6000, 4000, [face(2200, 1000, 500), face(3300, 1100, 500)])
    :portrait => (4000, 6000, [face(1600, 1200, 800)])
    :square => (4000, 4000, [])
    :close_up => (6000, 4000, [face(1500, 500, 3000)])
    :long_group => (9000, 3000, [face(100, 900, 400), face(8500, 900, 400)])
    :whole_party => (9000, 3000, [face(0, 900, 400), face(4300, 900, 400), face(8600, 900, 400)])
  }

  Picture { name, width, height, outfit, faces }
}

// A picture for each letter of `names`.
pub fn lettered(names: Str, shot: Shot = :portrait) -> List<Picture> {
  names.char_list().map(name => sample("{name}", shot))
}

// The pictures are named 0, 1, 2 and so on.
pub fn numbered(shots: [Shot]) -> List<Picture> {
  List.filled_by(shots.size, at => sample("{at}", shots[at]))
}

// A keyboard types Hangul as whole syllables, and a Mac's file names have its separate letters.
pub data Hangul { typed: Text, from_mac: Text, half_composed: Text }

pub fn Hangul.spellings(self) -> List<Text> { [@typed, @from_mac, @half_composed] }

// 궁
pub const palace: Hangul = Hangul {
  typed: "\u{ad81}",
  from_mac: "\u{1100}\u{116e}\u{11bc}",
  half_composed: "\u{ad6c}\u{11bc}",
}

// 한복
pub const hanbok: Hangul = Hangul {
  typed: "\u{d55c}\u{bcf5}",
  from_mac: "\u{1112}\u{1161}\u{11ab}\u{1107}\u{1169}\u{11a8}",
  half_composed: "\u{d558}\u{11ab}\u{bcf4}\u{11a8}",
}

// 양복
pub const suit: Hangul = Hangul {
  typed: "\u{c591}\u{bcf5}",
  from_mac: "\u{110b}\u{1163}\u{11bc}\u{1107}\u{1169}\u{11a8}",
  half_composed: "\u{c57c}\u{11bc}\u{bcf4}\u{11a8}",
}
