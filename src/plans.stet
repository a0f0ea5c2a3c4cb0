// What a plan is, and what it means for one to be the best. Only claims use these.
import ./geometry { Rect }
import ./picture { Picture }
import ./placement { suits }
import ./planner { Proposal }
import ./templates

// A picture that's waiting for a frame, and how many partners favor it.
pub spec data Entry { picture: Picture, hearts: Int }

// A favor counts for more than the 800 pictures that the largest album holds.
pub spec fn merit_for(hearts: Int) -> Int { 1_000 * hearts + 1 }

// No plan of up to `spread_count` spreads places pictures of more merit than this.
pub spec fn is_unbeaten(run: [Entry], spread_count: Int, merit: Int) -> Bool {
  opaque
  every rival: List<Proposal> {
    if rival.size <= spread_count and is_plan(run, 0, rival) { merit_of(run, 0, rival) <= merit }
  }
}

// Each spread has one of the templates, and fills it with pictures from `start` on, in their order.
pub spec fn is_plan(run: [Entry], start: Int, spreads: [Proposal]) -> Bool {
  decreases spreads.size

  if spreads.is_empty() { return true }
  templates.all.has(spreads[0].template)
    and fills(run, start, spreads[0].template.frames, spreads[0].skips)
    and is_plan(run, end_of(start, spreads[0].skips), spreads[1..])
}

pub spec fn fills(run: [Entry], start: Int, frames: [Rect], skips: [Size]) -> Bool {
  decreases skips.size

  if skips.is_empty() or frames.is_empty() { return skips.size == frames.size }
  at = start + skips[0]
  0 <= at < run.size
    and suits(run[at].picture, frames[0])
    and fills(run, at + 1, frames[1..], skips[1..])
}

// The position after a spread's last picture.
pub spec fn end_of(start: Int, skips: [Size]) -> Int { start + skips.sum() + skips.size }

pub spec fn merit_of(run: [Entry], start: Int, spreads: [Proposal]) -> Int {
  decreases spreads.size

  if spreads.is_empty() { return 0 }
  merit_on(run, start, spreads[0].skips)
    + merit_of(run, end_of(start, spreads[0].skips), spreads[1..])
}

pub spec fn merit_on(run: [Entry], start: Int, skips: [Size]) -> Int {
  decreases skips.size

  if skips.is_empty() { return 0 }
  at = start + skips[0]
  merit_for(run.get(at)?.hearts else 0) + merit_on(run, at + 1, skips[1..])
}
