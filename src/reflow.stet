// Lays the chosen pictures out again, around the spreads that both partners have approved. Those
// are locked: they keep their pages, and the other pictures flow through the pages that are left.
import ./placement { place, Placement }
import ./planner { Candidate, Opening, Proposal }
import ./selection { Selection }
import ./spread { Layout, locked_extent, locked_pictures, Spread }

// Returns the spreads that replace `before`. Those that change get `revision` as their version.
pub fn reflow(selection: Selection, before: [Spread], limit: Int, revision: Int) -> List<Spread> {
  candidates = find_candidates(selection, before)
  layouts = lay_out(candidates, planner.plan(candidates, find_openings(before, limit)))
  weave(before, layouts, limit, revision)
}

fn find_candidates(selection: Selection, before: [Spread]) -> List<Candidate> {
  locked = locked_pictures(before)
  var candidates = List<Candidate>(), locks_passed = Set<Size>()
  for name in selection.order {
    card = selection.cards[name]
    if locked.get(name) is some(at) {
      locks_passed.add(at)
    } else if not card.is_vetoed() {
      section = locks_passed.size
      candidates.push(Candidate { picture: card.picture, hearts: card.hearts(), section })
    }
  }

  candidates
}

fn find_openings(before: [Spread], limit: Int) -> List<Opening> {
  extent = locked_extent(before)
  var openings = List<Opening>(), section = 0
  for at in 0..limit {
    if at < before.size and before[at].is_locked() {
      section += 1
    } else {
      openings.push(Opening { number: at + 1, section, is_ahead_of_approved: at < extent })
    }
  }

  openings
}

// This only moves forward through the candidates, so no plan can make it use one twice.
fn lay_out(candidates: [Candidate], proposals: [Proposal]) -> List<Layout> {
  var layouts = List<Layout>(), next = 0
  for proposal in proposals {
    var placements = List<Placement>()
    for at, frame in proposal.template.frames {
      next += proposal.skips[at]
      placement = place(candidates[next].picture, frame) else panic("the planner found a crop")
      placements.push(placement)
      next += 1
    }

    layouts.push(Layout { template: proposal.template.name, placements })
  }

  layouts
}

// Puts the layouts on the pages that aren't locked. If they run out before the last locked spread,
// the pages in between are blank.
fn weave(before: [Spread], layouts: [Layout], limit: Int, revision: Int) -> List<Spread> {
  extent = locked_extent(before)
  var spreads = List<Spread>(), used = 0
  for at in 0..limit {
    if at < before.size and before[at].is_locked() {
      spreads.push(before[at])
    } else if used < layouts.size {
      spreads.push(renew(before.get(at), layouts[used], revision))
      used += 1
    } else if at < extent {
      spreads.push(renew(before.get(at), Layout { template: "blank", placements: [] }, revision))
    } else {
      break
    }
  }

  spreads
}

// A spread that comes out the same keeps its version, and a partner's approval of it.
fn renew(previous: Spread?, layout: Layout, revision: Int) -> Spread {
  if previous is some(spread) and spread.layout == layout { return spread }
  Spread { layout, version: revision }
}
