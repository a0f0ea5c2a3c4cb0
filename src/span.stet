// Slides a crop along one side of a picture: where it may start so as to include the faces, and how
// near to the paper's edges those are then printed.
import ./geometry { Length, Offset }

// The printer trims the paper, so a face should be this many millimeters from its edges.
const full_margin = 5

// The picture, the crop and the faces are in pixels, and the frame and the paper in millimeters.
pub data Span {
  picture_length: Length,
  crop_length: Length,
  frame_start: Offset,
  frame_length: Length,
  paper_length: Length,
  faces: (Offset, Offset)? = none,  // where the first starts and the last ends
}

pub fn Span.include(edit self, start: Offset, end: Offset) {
  (first, last) = @faces else (start, end)
  @faces = (min(first, start), max(last, end))
}

// The earliest start and the latest.
fn Span.limits(self) -> (Int, Int) {
  cut_off = @picture_length - @crop_length
  (first, last) = @faces else return (0, cut_off)
  (max(last - @crop_length, 0), min(first, cut_off))
}

pub fn Span.allows(self, start: Int) -> Bool {
  (earliest, latest) = @limits()
  earliest <= start <= latest
}

// The start that puts the middle of the faces nearest to `focus_percent` of the way along the crop.
pub fn Span.best_start(self, focus_percent: Int) -> Int? {
  (earliest, latest) = @limits()
  (first, last) = @faces else return latest / 2
  if earliest > latest { return none }
  ((first + last) / 2 - @crop_length * focus_percent / 100).clamp(earliest, latest)
}

// How much paper is left before the faces, and after them. These are millimeters times the crop's
// length, so sliding the crop by a pixel changes each by `frame_length`.
fn Span.gaps(self, start: Offset) -> (Int, Int)? {
  (first, last) = try @faces
  (
    @frame_start * @crop_length + (first - start) * @frame_length,
    (@paper_length - @frame_start) * @crop_length - (last - start) * @frame_length,
  )
}

fn Span.full_gap(self) -> Int { full_margin * @crop_length }

// The smaller gap. One that's more than full is no better.
pub fn Span.margin(self, start: Offset) -> Int {
  (before, after) = @gaps(start) else return @full_gap()
  min(min(before, after), @full_gap())
}

// Of the allowed starts that have the most margin, the nearest to `start`.
pub fn Span.away_from_edges(self, start: Offset) -> Offset {
  require @allows(start)
  claim @allows(result)
  claim every other: Offset {
    if @allows(other) { @margin(result) >= @margin(other) }
  }

  (before, after) = @gaps(start) else return start
  slide = if before < after {
    -@pixels_to_widen(before, after)
  } else {
    @pixels_to_widen(after, before)
  }

  prove every other: Offset {
    @margin(other) == @margin_after(before, after, start - other)
      and @margin(other) == @margin_after(after, before, other - start)
  }

  (earliest, latest) = @limits()
  (start + slide).clamp(earliest, latest)
}

// How far to slide until the narrow gap is full, or the two are as even as they can be.
fn Span.pixels_to_widen(self, narrow: Int, wide: Int) -> Int {
  require narrow <= wide
  claim every pixels: Int {
    @margin_after(narrow, wide, result) >= @margin_after(narrow, wide, pixels)
  }

  to_full = max(@full_gap() - narrow, 0).ceil_div(@frame_length)
  to_even = (wide - narrow).ceil_div(@frame_length) / 2
  min(to_full, to_even)
}

// The margin once a slide of this many pixels has widened one gap, and narrowed the other.
spec fn Span.margin_after(self, one: Int, other: Int, pixels: Int) -> Int {
  min(min(one + pixels * @frame_length, other - pixels * @frame_length), @full_gap())
}

pub proof fn margin_has_no_dip(span: Span, one: Offset, between: Offset, other: Offset) {
  require min(one, other) <= between <= max(one, other)
  claim span.margin(between) >= min(span.margin(one), span.margin(other))
}
