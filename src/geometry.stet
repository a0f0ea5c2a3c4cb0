// Rectangles, in a picture's pixels or a spread's millimeters. The origin is at the top left.

pub const max_length = 100_000

pub type Offset = Int where 0 <= it <= max_length
pub type Length = Int where 1 <= it <= max_length

pub data Rect { x: Offset, y: Offset, width: Length, height: Length }

pub fn Rect.right(self) -> Int { @x + @width }
pub fn Rect.bottom(self) -> Int { @y + @height }

// The form that the protocol uses, as in "300x400+20+10".
pub fn Rect.notation(self) -> Text { "{@width}x{@height}+{@x}+{@y}" }
