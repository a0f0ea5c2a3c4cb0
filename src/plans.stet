// What a plan is, and what it means for one to be the best. Only claims use these.
import ./design { Design }
import ./picture { Picture }
import ./placement { suits }
import ./planner { Proposal }
import ./templates { Template }

// A picture that's waiting for a frame, how many partners favor it, and its design.
pub spec data Entry { picture: Picture, hearts: Int, design: Design? }

// The largest album holds 800 pictures and 100 designs. A design counts for more than all those
// pictures, and a favor for more than both together. A design is counted at its first picture.
pub spec fn merit_for(entry: Entry) -> Int {
  opens_design = entry.design is some(design) and design.names[0] == entry.picture.name
  1_000_000 * entry.hearts + (if opens_design { 1_000 } else { 0 }) + 1
}

// No plan of up to `spread_count` spreads places pictures of more merit than this.
pub spec fn is_unbeaten(run: [Entry], spread_count: Int, merit: Int) -> Bool {
  opaque
  every rival: List<Proposal> {
    if rival.size <= spread_count and is_plan(run, 0, rival) { merit_of(run, 0, rival) <= merit }
  }
}

// Each spread has one of the templates, and fills it with pictures from `start` on, in their order.
pub spec fn is_plan(run: [Entry], start: Int, spreads: [Proposal]) -> Bool {
  decreases spreads.size

  if spreads.is_empty() { return true }
  templates.all.has(spreads[0].template)
    and fills(run, start, spreads[0].template, 0, spreads[0].skips)
    and is_plan(run, end_of(start, spreads[0].skips), spreads[1..])
}

// The skips pick a picture for each of the template's frames, from frame `index` on.
pub spec fn fills(run: [Entry], start: Int, template: Template, index: Int, skips: [Size]) -> Bool {
  decreases skips.size

  if skips.is_empty() { return index == template.frames.size }
  at = start + skips[0]
  can_take(run, start, at, template, index) and fills(run, at + 1, template, index + 1, skips[1..])
}

// Picture `at` can have frame `index`, if the frame before that has picture `start - 1`. A designed
// picture takes only its own frame, right after the one ahead of it in its design. Any other shares
// no spread with a design.
pub spec fn can_take(run: [Entry], start: Int, at: Int, template: Template, index: Int) -> Bool {
  0 <= at < run.size
    and 0 <= index < template.frames.size
    and suits(run[at].picture, template.frames[index])
    and (index == 0 or design_at(run, start - 1) == run[at].design)
    and if run[at].design is some(design) {
      design.template == template
        and design.names[index] == run[at].picture.name
        and (index == 0 or start == at)
    }
}

pub spec fn design_at(run: [Entry], at: Int) -> Design? { (try run.get(at)).design }

// The position after a spread's last picture.
pub spec fn end_of(start: Int, skips: [Size]) -> Int { start + skips.sum() + skips.size }

pub spec fn merit_of(run: [Entry], start: Int, spreads: [Proposal]) -> Int {
  decreases spreads.size

  if spreads.is_empty() { return 0 }
  merit_on(run, start, spreads[0].skips)
    + merit_of(run, end_of(start, spreads[0].skips), spreads[1..])
}

pub spec fn merit_on(run: [Entry], start: Int, skips: [Size]) -> Int {
  decreases skips.size

  if skips.is_empty() { return 0 }
  at = start + skips[0]
  (if run.get(at) is some(entry) { merit_for(entry) } else { 0 })
    + merit_on(run, at + 1, skips[1..])
}

pub proof fn no_pictures_have_no_merit(spread_count: Int) {
  claim is_unbeaten([], spread_count, 0)

  prove every rival: List<Proposal> {
    if is_plan([], 0, rival) { merit_of([], 0, rival) == 0 }
  } by {
    blanks_have_no_merit(rival)
  }
}

proof fn blanks_have_no_merit(spreads: [Proposal]) {
  require is_plan([], 0, spreads)
  claim merit_of([], 0, spreads) == 0
  decreases spreads.size

  if spreads.size > 0 { blanks_have_no_merit(spreads[1..]) }
}

// A check on the definitions above: given a spread for each picture, an unbeaten plan has all the
// merit of those that suit a frame, so it has left none of them out.
pub proof fn enough_spreads_hold_everything(run: [Entry], spread_count: Int, merit: Int) {
  require is_unbeaten(run, spread_count, merit), run.size <= spread_count, run.size <= 2_000
  claim merit >= run.sum(entry => merit_if_suited(entry))

  rival = one_to_a_spread(run, 0, 0)
  prove is_plan(run, 0, rival) and rival.size <= spread_count
}

spec fn merit_if_suited(entry: Entry) -> Int {
  if templates.suits_some_frame(entry.picture) { merit_for(entry) } else { 0 }
}

// Gives each picture from `at` on a spread to itself, if it suits one.
spec fn one_to_a_spread(run: [Entry], start: Int, at: Int) -> [Proposal] {
  require 0 <= start <= at <= run.size <= 2_000
  decreases run.size - at
  claim result.size <= run.size - at and is_plan(run, start, result)
  claim merit_of(run, start, result) == run[at..].sum(entry => merit_if_suited(entry))

  if at == run.size { return [] }
  prove run[at..].sum(entry => merit_if_suited(entry))
    == merit_if_suited(run[at]) + run[at + 1..].sum(entry => merit_if_suited(entry))
  proof templates.a_frame_has_a_stand_in(templates.all, run[at].picture)
  found = templates.all.find_where(each => each.frames is [alone] and suits(run[at].picture, alone))
    else return one_to_a_spread(run, start, at + 1)
  first = Proposal { template: templates.all[found], skips: [at - start] }
  rest = one_to_a_spread(run, at + 1, at + 1)
  prove templates.suits_some_frame(run[at].picture)
  prove ([first] + rest)[1..] == rest and end_of(start, first.skips) == at + 1
  prove fills(run, start, first.template, 0, first.skips)
  prove merit_on(run, start, first.skips) == merit_for(run[at])
  [first] + rest
}
