// Lays the chosen pictures out again, after an edit.
import ./placement { place, Placement }
import ./planner { Candidate, Opening, Proposal }
import ./selection { Selection }
import ./spread { Layout, Spread }

// Returns the spreads that replace `before`. Those that change get `revision` as their version.
pub fn reflow(selection: Selection, before: [Spread], limit: Int, revision: Int) -> List<Spread> {
  candidates = find_candidates(selection)
  openings =
    List.filled_by(limit, at => Opening { number: at + 1, section: 0, is_ahead_of_approved: false })
  layouts = lay_out(candidates, planner.plan(candidates, openings))

  var spreads = List<Spread>()
  for at, layout in layouts {
    is_unchanged = at < before.size and before[at].layout == layout
    spreads.push(if is_unchanged { before[at] } else { Spread { layout, version: revision } })
  }

  spreads
}

fn find_candidates(selection: Selection) -> List<Candidate> {
  var candidates = List<Candidate>()
  for name in selection.order {
    card = selection.cards[name]
    if not card.is_vetoed() {
      candidates.push(Candidate { picture: card.picture, hearts: card.hearts(), section: 0 })
    }
  }

  candidates
}

// This only moves forward through the candidates, so no plan can make it use one twice.
fn lay_out(candidates: [Candidate], proposals: [Proposal]) -> List<Layout> {
  var layouts = List<Layout>(), next = 0
  for proposal in proposals {
    var placements = List<Placement>()
    for at, frame in proposal.template.frames {
      next += proposal.skips[at]
      placement = place(candidates[next].picture, frame) else panic("the planner found a crop")
      placements.push(placement)
      next += 1
    }

    layouts.push(Layout { template: proposal.template.name, placements })
  }

  layouts
}
