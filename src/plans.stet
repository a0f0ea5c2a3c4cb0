// What a plan is, and what it means for one to be the best. Only claims use these.
import ./crops { suits }
import ./design { Design }
import ./picture { Picture }
import ./planner { Proposal }
import ./templates { Template }

// A picture that's waiting for a frame, how many partners favor it, and its design.
pub spec data Entry { picture: Picture, favors: Int, design: Design? }

// The largest album holds 800 pictures and 100 designs. A design counts for more than all those
// pictures, and a favor for more than both together. A design is counted at its first picture.
pub spec fn merit_for(entry: Entry) -> Int {
  opens_design = entry.design is some(design) and design.names[0] == entry.picture.name
  1_000_000 * entry.favors + (if opens_design { 1_000 } else { 0 }) + 1
}

// No plan of up to `spread_count` spreads places pictures of more merit than this.
pub spec fn is_unbeaten(run: [Entry], spread_count: Int, merit: Int) -> Bool {
  opaque
  every rival: List<Proposal> {
    if rival.size <= spread_count and is_plan(run, 0, rival) { merit_of(run, 0, rival) <= merit }
  }
}

// Each spread has one of the templates, and fills it with pictures from `start` on, in their order.
pub spec fn is_plan(run: [Entry], start: Int, spreads: [Proposal]) -> Bool {
  decreases spreads.size

  if spreads.is_empty() { return true }
  templates.all.has(spreads[0].template)
    and fills(run, start, spreads[0].template, 0, spreads[0].skips)
    and is_plan(run, end_of(start, spreads[0].skips), spreads[1..])
}

// The skips pick a picture for each of the template's frames, from frame `index` on.
pub spec fn fills(run: [Entry], start: Int, template: Template, index: Int, skips: [Size]) -> Bool {
  decreases skips.size

  if skips.is_empty() { return index == template.frames.size }
  at = start + skips[0]
  can_take(run, start, at, template, index) and fills(run, at + 1, template, index + 1, skips[1..])
}

// Picture `at` can have frame `index`, if the frame before that has picture `start - 1`. A designed
// picture takes only its own frame, right after the one ahead of it in its design. Any other shares
// no spread with a design.
pub spec fn can_take(run: [Entry], start: Int, at: Int, template: Template, index: Int) -> Bool {
  0 <= at < run.size
    and 0 <= index < template.frames.size
    and suits(run[at].picture, template.frames[index])
    and (index == 0 or design_at(run, start - 1) == run[at].design)
    and if run[at].design is some(design) {
      design.template == template
        and design.names[index] == run[at].picture.name
        and (index == 0 or start == at)
    }
}

pub spec fn design_at(run: [Entry], at: Int) -> Design? { (try run.get(at)).design }

// The position after a spread's last picture.
pub spec fn end_of(start: Int, skips: [Size]) -> Int { start + skips.sum() + skips.size }

pub spec fn merit_of(run: [Entry], start: Int, spreads: [Proposal]) -> Int {
  decreases spreads.size

  if spreads.is_empty() { return 0 }
  merit_on(run, start, spreads[0].skips)
    + merit_of(run, end_of(start, spreads[0].skips), spreads[1..])
}

pub spec fn merit_on(run: [Entry], start: Int, skips: [Size]) -> Int {
  decreases skips.size

  if skips.is_empty() { return 0 }
  at = start + skips[0]
  (if run.get(at) is some(entry) { merit_for(entry) } else { 0 })
    + merit_on(run, at + 1, skips[1..])
}

pub proof fn no_pictures_have_no_merit(spread_count: Int) {
  claim is_unbeaten([], spread_count, 0)

  prove every rival: List<Proposal> {
    if is_plan([], 0, rival) { merit_of([], 0, rival) == 0 }
  } by {
    blanks_have_no_merit(rival)
  }
}

proof fn blanks_have_no_merit(spreads: [Proposal]) {
  require is_plan([], 0, spreads)
  claim merit_of([], 0, spreads) == 0
  decreases spreads.size

  if spreads.size > 0 { blanks_have_no_merit(spreads[1..]) }
}

// A check on the definitions above: given a spread for each picture, an unbeaten plan has all the
// merit of those that suit a frame, so it has left none of them out, and no design either.
pub proof fn enough_spreads_hold_everything(run: [Entry], spread_count: Int, merit: Int) {
  require is_unbeaten(run, spread_count, merit), run.size <= spread_count, run.size <= 2_000
  require has_whole_designs(run, 0)
  claim merit >= run.sum(entry => merit_if_suited(entry))

  rival = one_to_a_spread(run, 0, 0)
  prove is_plan(run, 0, rival) and rival.size <= spread_count
}

spec fn merit_if_suited(entry: Entry) -> Int {
  if templates.suits_some_frame(entry.picture) { merit_for(entry) } else { 0 }
}

// From `at` on, each design has its pictures together, and they suit their frames.
spec fn has_whole_designs(run: [Entry], at: Int) -> Bool {
  require at >= 0
  decreases max(run.size - at, 0)

  if at >= run.size { return true }
  design = run[at].design else return has_whole_designs(run, at + 1)
  is_design_at(run, at, design) and has_whole_designs(run, at + design.names.size)
}

spec fn is_design_at(run: [Entry], first: Int, design: Design) -> Bool {
  templates.all.has(design.template)
    and 0 <= first <= run.size - design.names.size
    and every at in first..first + design.names.size {
      run[at].design == design
        and run[at].picture.name == design.names[at - first]
        and suits(run[at].picture, design.template.frames[at - first])
    }
}

// The skips that put a design's pictures in its frames, from frame `index` on.
spec fn skips_for(run: [Entry], first: Int, design: Design, index: Int, start: Int) -> [Size] {
  require is_design_at(run, first, design), run.size <= 2_000, 0 <= index <= design.names.size
  require 0 <= start <= first + index, index == 0 or start == first + index
  decreases design.names.size - index

  spec end = first + design.names.size
  claim result.size == design.names.size - index
  claim fills(run, start, design.template, index, result) and end_of(start, result) == end
  claim merit_on(run, start, result) == run[first + index..end].sum(entry => merit_if_suited(entry))

  if index == design.names.size { return [] }
  at = first + index
  skip: Size = at - start
  rest = skips_for(run, first, design, index + 1, at + 1)
  prove ([skip] + rest)[1..] == rest
  prove templates.suits_some_frame(run[at].picture)
  prove run[at..end].sum(entry => merit_if_suited(entry))
    == merit_if_suited(run[at]) + run[at + 1..end].sum(entry => merit_if_suited(entry))
  [skip] + rest
}

// Gives each design from `at` on a spread, and each other picture one to itself if it suits one.
spec fn one_to_a_spread(run: [Entry], start: Int, at: Int) -> [Proposal] {
  require 0 <= start <= at <= run.size <= 2_000, has_whole_designs(run, at)
  decreases run.size - at
  claim result.size <= run.size - at and is_plan(run, start, result)
  claim merit_of(run, start, result) == run[at..].sum(entry => merit_if_suited(entry))

  if at == run.size { return [] }
  if run[at].design is some(design) {
    end = at + design.names.size
    designed = Proposal { template: design.template, skips: skips_for(run, at, design, 0, start) }
    later = one_to_a_spread(run, end, end)
    prove ([designed] + later)[1..] == later
    prove run[at..].sum(entry => merit_if_suited(entry))
      == run[at..end].sum(entry => merit_if_suited(entry))
        + run[end..].sum(entry => merit_if_suited(entry))
    return [designed] + later
  }

  prove run[at..].sum(entry => merit_if_suited(entry))
    == merit_if_suited(run[at]) + run[at + 1..].sum(entry => merit_if_suited(entry))
  proof templates.a_frame_has_a_stand_in(templates.all, run[at].picture)
  found = templates.all.find_where(each => each.frames is [alone] and suits(run[at].picture, alone))
    else return one_to_a_spread(run, start, at + 1)
  first = Proposal { template: templates.all[found], skips: [at - start] }
  rest = one_to_a_spread(run, at + 1, at + 1)
  prove templates.suits_some_frame(run[at].picture)
  prove ([first] + rest)[1..] == rest and end_of(start, first.skips) == at + 1
  prove fills(run, start, first.template, 0, first.skips)
  prove merit_on(run, start, first.skips) == merit_for(run[at])
  [first] + rest
}
