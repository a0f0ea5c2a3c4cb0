// Lays the chosen pictures out again, around the locked spreads. Those keep their pages, and the
// other pictures flow through the pages that are left. A spread that just one partner has approved
// is spared where it can be.
import ./crops { keeps_margins }
import ./design { Design, honors_designs }
import ./fullness {
  entry_for, entry_of, flowing_merit, holds_the_most, locked_count, merit_among,
  same_locks_leave_the_same, waiting,
}
import ./ordering { candidates_follow, follows_order, is_ordered, layouts_follow, precedes, rank }
import ./placement { place, Placement }
import ./planner { Candidate, Choice, Crossings, Opening, Proposal, run_of }
import ./plans { design_at, end_of, fills, is_plan, merit_of, merit_on }
import ./promises { are_arranged_alike, changes_crops_safely }
import ./selection { Selection }
import ./spread {
  appearances, Layout, locked_appearances, locked_extent, locked_pictures, Spread, times_among,
}
import ./templates { Template }

pub spec fn is_offered(layout: Layout, selection: Selection) -> Bool {
  every placement in layout.placements { selection.offers(placement.picture) }
}

pub spec fn keeps_locked(before: [Spread], after: [Spread]) -> Bool {
  every at, spread in before {
    if spread.is_locked() { at < after.size and after[at] == spread }
  }
}

// A spread whose layout is the same is exactly as it was. Any other is new, and has no approvals.
pub spec fn renews(before: [Spread], after: [Spread], revision: Int) -> Bool {
  every at, spread in after {
    if at < before.size and before[at].layout == spread.layout {
      spread == before[at]
    } else {
      spread.version == revision and not spread.partner1_approves and not spread.partner2_approves
    }
  }
}

spec fn comes_from(placements: [Placement], candidates: [Candidate]) -> Bool {
  every placement in placements {
    any candidate in candidates { candidate.picture == placement.picture }
  }
}

spec fn has_source(spread: Spread, before: [Spread], layouts: [Layout]) -> Bool {
  (spread.is_locked() and before.has(spread))
    or (any layout in layouts { are_arranged_alike(spread.layout, layout) })
    or spread.layout.placements.is_empty()
}

spec fn times_offered(candidates: [Candidate], name: Text) -> Int {
  candidates.count(candidate => candidate.picture.name == name)
}

spec fn times_laid_out(layouts: [Layout], name: Text) -> Int {
  layouts.sum(layout => times_among(layout.placements, name))
}

spec fn are_true_to(candidates: [Candidate], selection: Selection) -> Bool {
  every each in candidates { each.entry() == entry_of(each.picture, selection) }
}

// These first placements of a spread all belong to `design`, or to none, and have their own frames.
spec fn are_seated(
  placements: [Placement],
  template: Template,
  design: Design?,
  selection: Selection,
) -> Bool {
  placements.size <= template.frames.size and every at, placement in placements {
    selection.design_of(placement.picture.name) == design
      and placement.frame == template.frames[at]
      and if design is some(own) {
        own.template == template and own.names[at] == placement.picture.name
      }
  }
}

spec fn merit_laid_out(layouts: [Layout], selection: Selection) -> Int {
  layouts.sum(layout => merit_among(layout.placements, selection))
}

// Returns the spreads that replace `before`. Those that change get `revision` as their version.
pub fn reflow(selection: Selection, before: [Spread], limit: Int, revision: Int) -> List<Spread> {
  proved require every name: Text { locked_appearances(before, name) <= 1 }
  proved require every at, spread in before {
    if spread.is_locked() {
      at < limit
        and is_offered(spread.layout, selection)
        and honors_designs(spread.layout, selection.designs)
    }
  }

  proved require limit >= 0

  claim result.size <= limit
  claim every name: Text { appearances(result, name) <= 1 }
  claim every spread in result { is_offered(spread.layout, selection) }
  claim every spread in result { honors_designs(spread.layout, selection.designs) }
  claim keeps_locked(before, result) and renews(before, result, revision)
  claim follows_order(result, selection.order) and holds_the_most(result, selection, limit)
  claim changes_crops_safely(before, result, withdrawn: none)
  claim every spread in result { spread.has_approval() or spread.layout.has_margins() }

  candidates = find_candidates(selection, before)
  openings = find_openings(before, candidates, limit)
  layouts = lay_out(candidates, planner.plan(candidates, openings))
  spreads = weave(before, layouts, limit, revision)
  proof same_locks_leave_the_same(before, spreads, selection)
  spreads
}

// What the pictures on the spreads that aren't locked count for.
pub fn merit_held(spreads: [Spread], selection: Selection) -> Int {
  claim result == flowing_merit(spreads, selection)

  var total = 0
  for spread in spreads {
    if spread.is_locked() { continue }
    for placement in spread.layout.placements {
      name = placement.picture.name
      total += planner.merit(name, selection.cards[name].favors(), selection.design_of(name))
    }
  }

  total
}

fn find_candidates(selection: Selection, before: [Spread]) -> List<Candidate> {
  claim every candidate in result { selection.offers(candidate.picture) }
  claim candidates_follow(result, selection.order)
  claim run_of(result) == waiting(before, selection) and are_true_to(result, selection)
  claim every name: Text {
    times_offered(result, name) <= if locked_appearances(before, name) > 0 { 0 } else { 1 }
  }

  locked = locked_pictures(before)
  var candidates = List<Candidate>(), locks_passed = Set<Size>()
  for position, name in selection.order {
    invariant candidates_follow(candidates, selection.order) and are_true_to(candidates, selection)
    invariant run_of(candidates)
      == selection.order[..position].flat_map(each => entry_for(each, before, selection))
    invariant every candidate in candidates { rank(candidate.picture, selection.order) < position }
    invariant every other: Text {
      times_offered(candidates, other)
        <= if locked.has(other) {
          0
        } else {
          selection.order[..position].count(each => each == other)
        }
    }

    prove selection.order.find(name) == position
    card = selection.cards[name]
    if locked.get(name) is some(at) {
      locks_passed.add(at)
    } else if not card.is_vetoed() {
      crossings = count_crossings(before, locks_passed)
      candidates.push(Candidate {
        picture: card.picture,
        favors: card.favors(),
        crossings,
        design: selection.design_of(name),
      })
    }
  }

  candidates
}

// For each section, how many locked spreads a picture there would be on the wrong side of. `passed`
// has those that begin ahead of it in the order, which may not be the first ones in the book.
fn count_crossings(spreads: [Spread], passed: Set<Size>) -> List<Crossings> {
  var count = passed.size
  var counts: List<Crossings> = [count]
  for at, spread in spreads {
    if not spread.is_locked() { continue }
    count += if passed.has(at) { -1 } else { 1 }
    counts.push(count)
  }

  counts
}

fn find_openings(before: [Spread], candidates: [Candidate], limit: Int) -> List<Opening> {
  proved require limit >= 0 and every at, spread in before {
    if spread.is_locked() { at < limit }
  }

  claim result.size == limit - locked_count(before)

  extent = locked_extent(before)
  var openings = List<Opening>(), section = 0
  for at in 0..limit {
    invariant openings.size == at - locked_count(before[..min(at, before.size)])

    if at < before.size and before[at].is_locked() {
      section += 1
    } else {
      sparing = if before.get(at) is some(spread) { way_to_spare(spread, candidates) } else { none }
      openings.push(Opening { number: at + 1, section, is_ahead_of_locked: at < extent, sparing })
    }
  }

  openings
}

// Returns none if nobody has approved the spread, or if one of its pictures has been dropped,
// vetoed or given other faces. The planner won't use a choice that goes against a design.
fn way_to_spare(spread: Spread, candidates: [Candidate]) -> Choice? {
  if not spread.has_approval() { return none }
  template = try templates.all.first_where(each => each.name == spread.layout.template)
  var picks = List<Size>()
  for placement in spread.layout.placements {
    picks.push(try candidates.find_where(each => each.picture == placement.picture))
  }

  Choice { template, picks }
}

// This only moves forward through the candidates, so no plan can make it use one twice.
fn lay_out(candidates: [Candidate], proposals: [Proposal]) -> List<Layout> {
  spec run = run_of(candidates)
  proved require is_plan(run, 0, proposals)

  claim result.size == proposals.size
  claim every selection: Selection {
    if are_true_to(candidates, selection) {
      merit_laid_out(result, selection) == merit_of(run, 0, proposals)
    }
  }

  claim every name: Text {
    times_laid_out(result, name) <= times_offered(candidates, name)
  }

  claim every layout in result { comes_from(layout.placements, candidates) }
  claim every layout in result { layout.has_margins() }
  claim every selection: Selection {
    if are_true_to(candidates, selection) {
      every layout in result { honors_designs(layout, selection.designs) }
    }
  }

  claim every order: List<Text> {
    if candidates_follow(candidates, order) { layouts_follow(result, order) }
  }

  var layouts = List<Layout>(), next = 0
  for done, proposal in proposals {
    invariant layouts.size == done and is_plan(run, next, proposals[done..])
    invariant every selection: Selection {
      if are_true_to(candidates, selection) {
        merit_laid_out(layouts, selection) + merit_of(run, next, proposals[done..])
          == merit_of(run, 0, proposals)
      }
    }

    invariant every layout in layouts { comes_from(layout.placements, candidates[..next]) }
    invariant every layout in layouts { layout.has_margins() }

    invariant every selection: Selection {
      if are_true_to(candidates, selection) {
        every layout in layouts { honors_designs(layout, selection.designs) }
      }
    }

    spec start = next
    var placements = List<Placement>()
    for at, frame in proposal.template.frames {
      invariant at <= proposal.skips.size
        and fills(run, next, proposal.template, at, proposal.skips[at..])
      invariant end_of(next, proposal.skips[at..]) == end_of(start, proposal.skips)
      invariant every selection: Selection {
        if are_true_to(candidates, selection) {
          merit_among(placements, selection) + merit_on(run, next, proposal.skips[at..])
            == merit_on(run, start, proposal.skips)
        }
      }

      invariant placements.size == at and every selection: Selection {
        if are_true_to(candidates, selection) {
          are_seated(placements, proposal.template, design_at(run, next - 1), selection)
        }
      }

      invariant 0 <= next <= candidates.size and comes_from(placements, candidates[..next])
      invariant every placed in placements {
        keeps_margins(placed.crop, placed.picture, placed.frame)
      }

      invariant every order: List<Text> {
        if candidates_follow(candidates, order) {
          is_ordered(placements, order)
            and every layout in layouts { precedes(layout.placements, placements, order) }
        }
      }

      invariant every name: Text {
        times_laid_out(layouts, name) + times_among(placements, name)
          <= times_offered(candidates[..next], name)
      }

      proof taking_one_more(candidates, next, next + proposal.skips[at])
      next += proposal.skips[at]
      placement = place(candidates[next].picture, frame) else panic("the planner found a crop")
      placements.push(placement)
      next += 1
    }

    layouts.push(Layout { template: proposal.template.name, placements })
  }

  layouts
}

proof fn taking_one_more(candidates: [Candidate], next: Int, taken: Int) {
  require 0 <= next <= taken < candidates.size
  claim every name: Text {
    times_offered(candidates[..taken + 1], name)
      >= times_offered(candidates[..next], name)
        + if candidates[taken].picture.name == name { 1 } else { 0 }
  }
}

// Puts the layouts on the pages that aren't locked. If they run out before the last locked spread,
// the pages in between are blank.
fn weave(before: [Spread], layouts: [Layout], limit: Int, revision: Int) -> List<Spread> {
  proved require limit >= 0
  proved require every layout in layouts { layout.has_margins() }
  proved require every at, spread in before {
    if spread.is_locked() { at < limit }
  }

  claim result.size <= limit
  claim keeps_locked(before, result) and renews(before, result, revision)
  claim every name: Text {
    appearances(result, name) <= locked_appearances(before, name) + times_laid_out(layouts, name)
  }

  claim every selection: Selection {
    if layouts.size <= limit - locked_count(before) {
      flowing_merit(result, selection) == merit_laid_out(layouts, selection)
    }
  }

  claim changes_crops_safely(before, result, withdrawn: none)
  claim every spread in result { spread.has_approval() or spread.layout.has_margins() }
  claim every spread in result { has_source(spread, before, layouts) }
  claim every order: List<Text> {
    if layouts_follow(layouts, order) { follows_order(result, order) }
  }

  extent = locked_extent(before)
  var spreads = List<Spread>(), used = 0
  for at in 0..limit {
    invariant spreads.size == at and 0 <= used <= layouts.size
    invariant used == layouts.size or used == at - locked_count(before[..min(at, before.size)])
    invariant every selection: Selection {
      flowing_merit(spreads, selection) == merit_laid_out(layouts[..used], selection)
    }

    invariant keeps_locked(before[..min(at, before.size)], spreads)
      and renews(before, spreads, revision)
    invariant every spread in spreads { has_source(spread, before, layouts[..used]) }
    invariant every order: List<Text> {
      if layouts_follow(layouts, order) { follows_order(spreads, order) }
    }

    invariant every name: Text {
      appearances(spreads, name)
        <= locked_appearances(before[..min(at, before.size)], name)
          + times_laid_out(layouts[..used], name)
    }

    if at < before.size and before[at].is_locked() {
      spreads.push(before[at])
    } else if used < layouts.size {
      spreads.push(renew(before.get(at), layouts[used], revision))
      used += 1
    } else if at < extent {
      spreads.push(
        renew(before.get(at), Layout { template: templates.blank.name, placements: [] }, revision)
      )
    } else {
      break
    }
  }

  spreads
}

// A spread that comes out the same keeps its version, and a partner's approval of it. An approved
// one also keeps its crops, which an earlier build may have positioned differently.
fn renew(previous: Spread?, layout: Layout, revision: Int) -> Spread {
  claim result == previous
    or (result == Spread { layout, version: revision } and previous?.layout != layout)
  claim are_arranged_alike(result.layout, layout)
  claim result.layout
    == if previous is some(was) and was.has_approval() and are_arranged_alike(was.layout, layout) {
      was.layout
    } else {
      layout
    }

  claim every name: Text {
    times_among(result.layout.placements, name) == times_among(layout.placements, name)
  }

  claim every selection: Selection {
    merit_among(result.layout.placements, selection) == merit_among(layout.placements, selection)
  }

  if previous is some(spread) {
    if spread.layout == layout { return spread }
    if spread.has_approval() and spread.layout.is_arranged_like(layout) { return spread }
  }

  Spread { layout, version: revision }
}
