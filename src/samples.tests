// Pictures for tests.
import ./geometry { Rect }
import ./picture { Picture }

pub type Shot =
  | landscape
  | portrait
  | square
  | close_up     // one large face in the middle, which can't cross the fold
  | long_group   // faces so far apart that only a frame across the fold holds them
  | whole_party  // faces at both ends and in the middle, which no frame holds

fn face(x: Int, y: Int, side: Int) -> Rect { Rect { x, y, width: side, height: side } }

pub fn sample(name: Str, shot: Shot, outfit: Str = "hanbok") -> Picture {
  (width, height, faces): (Int, Int, List<Rect>) = match shot {
    :landscape => (6000, 4000, [face(2200, 1000, 500), face(3300, 1100, 500)])
    :portrait => (4000, 6000, [face(1600, 1200, 800)])
    :square => (4000, 4000, [])
    :close_up => (6000, 4000, [face(1500, 500, 3000)])
    :long_group => (9000, 3000, [face(100, 900, 400), face(8500, 900, 400)])
    :whole_party => (9000, 3000, [face(0, 900, 400), face(4300, 900, 400), face(8600, 900, 400)])
  }

  Picture { name, width, height, outfit, faces }
}
