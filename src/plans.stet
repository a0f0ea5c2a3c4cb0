// What a plan is, and what it means for one to be the best. Only claims use these.
import ./geometry { Rect }
import ./picture { Picture }
import ./placement { suits }
import ./planner { Proposal }
import ./templates

// A picture that's waiting for a frame, and how many partners favor it.
pub spec data Entry { picture: Picture, hearts: Int }

// A favor counts for more than the 800 pictures that the largest album holds.
pub spec fn merit_for(hearts: Int) -> Int { 1_000 * hearts + 1 }

// No plan of up to `spread_count` spreads places pictures of more merit than this.
pub spec fn is_unbeaten(run: [Entry], spread_count: Int, merit: Int) -> Bool {
  opaque
  every rival: List<Proposal> {
    if rival.size <= spread_count and is_plan(run, 0, rival) { merit_of(run, 0, rival) <= merit }
  }
}

// Each spread has one of the templates, and fills it with pictures from `start` on, in their order.
pub spec fn is_plan(run: [Entry], start: Int, spreads: [Proposal]) -> Bool {
  decreases spreads.size

  if spreads.is_empty() { return true }
  templates.all.has(spreads[0].template)
    and fills(run, start, spreads[0].template.frames, spreads[0].skips)
    and is_plan(run, end_of(start, spreads[0].skips), spreads[1..])
}

pub spec fn fills(run: [Entry], start: Int, frames: [Rect], skips: [Size]) -> Bool {
  decreases skips.size

  if skips.is_empty() or frames.is_empty() { return skips.size == frames.size }
  at = start + skips[0]
  0 <= at < run.size
    and suits(run[at].picture, frames[0])
    and fills(run, at + 1, frames[1..], skips[1..])
}

// The position after a spread's last picture.
pub spec fn end_of(start: Int, skips: [Size]) -> Int { start + skips.sum() + skips.size }

pub spec fn merit_of(run: [Entry], start: Int, spreads: [Proposal]) -> Int {
  decreases spreads.size

  if spreads.is_empty() { return 0 }
  merit_on(run, start, spreads[0].skips)
    + merit_of(run, end_of(start, spreads[0].skips), spreads[1..])
}

pub spec fn merit_on(run: [Entry], start: Int, skips: [Size]) -> Int {
  decreases skips.size

  if skips.is_empty() { return 0 }
  at = start + skips[0]
  merit_for(run.get(at)?.hearts else 0) + merit_on(run, at + 1, skips[1..])
}

pub proof fn no_pictures_have_no_merit(spread_count: Int) {
  claim is_unbeaten([], spread_count, 0)

  prove every rival: List<Proposal> {
    if is_plan([], 0, rival) { merit_of([], 0, rival) == 0 }
  } by {
    blanks_have_no_merit(rival)
  }
}

proof fn blanks_have_no_merit(spreads: [Proposal]) {
  require is_plan([], 0, spreads)
  claim merit_of([], 0, spreads) == 0
  decreases spreads.size

  if spreads.size > 0 { blanks_have_no_merit(spreads[1..]) }
}

// A check on the definitions above: given a spread for each picture, an unbeaten plan has all the
// merit of those that suit a frame, so it has left none of them out.
pub proof fn enough_spreads_hold_everything(run: [Entry], spread_count: Int, merit: Int) {
  require is_unbeaten(run, spread_count, merit), run.size <= spread_count, run.size <= 2_000
  claim merit >= run.sum(entry => merit_if_suited(entry))

  rival = one_to_a_spread(run, 0, 0)
  prove is_plan(run, 0, rival) and rival.size <= spread_count
}

spec fn merit_if_suited(entry: Entry) -> Int {
  if templates.suits_some_frame(entry.picture) { merit_for(entry.hearts) } else { 0 }
}

// Gives each picture from `at` on a spread to itself, if it suits one.
spec fn one_to_a_spread(run: [Entry], start: Int, at: Int) -> [Proposal] {
  require 0 <= start <= at <= run.size <= 2_000
  decreases run.size - at
  claim result.size <= run.size - at and is_plan(run, start, result)
  claim merit_of(run, start, result) == run[at..].sum(entry => merit_if_suited(entry))

  if at == run.size { return [] }
  prove run[at..].sum(entry => merit_if_suited(entry))
    == merit_if_suited(run[at]) + run[at + 1..].sum(entry => merit_if_suited(entry))
  proof templates.a_frame_has_a_stand_in(templates.all, run[at].picture)
  found = templates.all.find_where(each => each.frames is [alone] and suits(run[at].picture, alone))
    else return one_to_a_spread(run, start, at + 1)
  first = Proposal { template: templates.all[found], skips: [at - start] }
  rest = one_to_a_spread(run, at + 1, at + 1)
  prove templates.suits_some_frame(run[at].picture)
  prove ([first] + rest)[1..] == rest and end_of(start, first.skips) == at + 1
  prove fills(run, start, first.template.frames, first.skips)
  prove merit_on(run, start, first.skips) == merit_for(run[at].hearts)
  [first] + rest
}
