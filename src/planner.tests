import ./samples { sample, Shot }

fn candidate(shot: Shot, favors: Favors = 0, outfit: Str = "hanbok") -> Candidate {
  Candidate { picture: sample("shot", shot, outfit), favors, crossings: [0] }
}

// A design of these shots, which change their outfit from one to the next.
fn designed(name: Str, template_name: Str, shots: [Shot]) -> List<Candidate> {
  template = templates.all.first_where(each => each.name == template_name) else panic("no template")
  design = Design { template, names: List.filled_by(shots.size, at => "{name}{at}") }
  List.filled_by(shots.size, at => Candidate {
    picture: sample(design.names[at], shots[at], "{at}"),
    favors: 0,
    crossings: [0],
    design,
  })
}

fn empty_book(spread_count: Int) -> List<Opening> {
  List.filled_by(spread_count, at => Opening {
    number: at + 1,
    section: 0,
    is_ahead_of_locked: false,
  })
}

// The indexes of the candidates on each spread.
fn picks(proposals: [Proposal]) -> List<List<Int>> {
  var spreads = List<List<Int>>(), next = 0
  for proposal in proposals {
    var picked = List<Int>()
    for skip in proposal.skips {
      picked.push(next + skip)
      next += skip + 1
    }

    spreads.push(picked)
  }

  spreads
}

fn template_names(candidates: [Candidate]) -> Text {
  plan(candidates, empty_book(9)).map(proposal => proposal.template.name).join(" ")
}

test "pictures get frames of their own shapes" {
  expect template_names([]) == ""
  expect template_names([candidate(:portrait), candidate(:square)]) == "portrait+square"
  expect template_names([candidate(:long_group)]) == "panorama"
  expect template_names([candidate(:close_up)]) == "blank+landscape"
}

test "a change of outfit starts a new spread, unless that would leave a picture out" {
  run = [candidate(:portrait), candidate(:portrait, outfit: "dress")]
  expect picks(plan(run, empty_book(2))) == [[0], [1]]
  expect picks(plan(run, empty_book(1))) == [[0, 1]]
}

test "a picture that both partners favor gets a spread to itself" {
  var run = List.filled(7, candidate(:landscape))
  run[3].favors = 2
  expect picks(plan(run, empty_book(9))) == [[0, 1, 2], [3], [4, 5, 6]]
}

test "ordinary pictures stay off the fold, and a favorite portrait isn't cut to a strip" {
  expect template_names(List.filled(6, candidate(:landscape))) == "landscape+stack stack+landscape"
  expect template_names([candidate(:portrait, favors: 2)]) == "blank+portrait"
}

test "a picture that fits no frame doesn't part its neighbors" {
  run = [candidate(:portrait), candidate(:whole_party), candidate(:portrait)]
  expect picks(plan(run, empty_book(9))) == [[0, 2]]
}

test "a picture that fits no frame doesn't part its neighbors by its outfit" {
  run = [candidate(:portrait), candidate(:whole_party, outfit: "dress"), candidate(:portrait)]
  expect picks(plan(run, empty_book(9))) == [[0, 2]]
}

// The template of each spread, and the candidates on it.
fn spreads_for(run: [Candidate], spread_count: Int) -> List<(Text, List<Candidate>)> {
  proposals = plan(run, empty_book(spread_count))
  picked = picks(proposals)
  List.filled_by(proposals.size, at => {
    (proposals[at].template.name, picked[at].map(index => run[index]))
  })
}

test "the spreads are the same with and without the pictures that fit no frame" (
  shots: [(Shot, Favors, Bool)],
  spread_count: FewSpreads,
) {
  run = shots.first_items(12).map(((shot, favors, outfit)) => candidate(shot, favors, "{outfit}"))
  fitting = run.filter(one => templates.has_frame_for(one.picture))
  for count in [Int(spread_count), 12] {
    expect spreads_for(run, count) == spreads_for(fitting, count)
  }
}

test "a favorite keeps its place at the cost of any number of other pictures" {
  run = List.filled(8, candidate(:square)) + [candidate(:long_group, favors: 1)]
  expect picks(plan(run, empty_book(1))) == [[8]]
}

test "the score of a full album that both partners favor doesn't overflow" {
  proposals = plan(List.filled(801, candidate(:square, favors: 2)), empty_book(100))
  expect proposals.sum(proposal => proposal.skips.size) == 800
}

fn fits(template: Template, run: [Candidate]) -> Bool {
  if template.frames.size != run.size { return false }
  for at, frame in template.frames {
    if find_crop(run[at].picture, frame) is none { return false }
  }

  true
}

// Tries every way of cutting the run into spreads.
fn can_all_be_placed(run: [Candidate], spread_count: Int) -> Bool {
  if run.is_empty() { return true }
  if spread_count == 0 { return false }
  for cut in 1..=run.size {
    if templates.all.any(template => fits(template, run[..cut]))
        and can_all_be_placed(run[cut..], spread_count - 1) {
      return true
    }
  }

  false
}

type FewSpreads = Int where 0 <= it <= 3

test "no other plan has more favors, or as many and more pictures" (
  shots: [(Shot, Favors, Bool)],
  spread_count: FewSpreads,
) {
  run = shots.first_items(7).map(((shot, favors, outfit)) => candidate(shot, favors, "{outfit}"))
  var best = (0, 0)
  for subset in 0..(1 << run.size) {
    var kept = List<Candidate>()
    for at, one in run {
      if ((subset >> at) & 1) == 1 { kept.push(one) }
    }

    value: (Int, Int) = (kept.sum(one => one.favors), kept.size)
    if value > best and can_all_be_placed(kept, spread_count) { best = value }
  }

  proposals = plan(run, empty_book(spread_count))
  expect proposals.size <= spread_count
  var placed = List<Candidate>()
  for at, picked in picks(proposals) {
    on_spread = picked.map(index => run[index])
    expect fits(proposals[at].template, on_spread)
    placed.extend(on_spread)
  }

  expect placed.sum(one => one.favors) == best.0 and placed.size == best.1
}

test "an approval outweighs all the changes of outfit that an album can have" {
  between = List.filled_by(1_991, at => candidate(:long_group, outfit: "{at}"))
  run = List.filled(8, candidate(:square)) + between + [candidate(:square)]
  var book = empty_book(1)
  expect picks(plan(run, book)) == [[0, 1, 2, 3, 4, 5, 6, 7]]

  approved: List<Size> = [0, 1, 2, 3, 4, 5, 6, 1_999]
  book[0].sparing = Choice { template: plan(run, book)[0].template, picks: approved }
  expect picks(plan(run, book)) == [[0, 1, 2, 3, 4, 5, 6, 1_999]]
}

test "a design has a spread to itself, with its template, whatever would look better" {
  plain = [candidate(:square)]
  run = plain + designed("a", "wide+portrait", [:portrait, :square]) + plain + plain
  expect picks(plan(run, empty_book(9))) == [[0], [1, 2], [3, 4]]
  expect template_names(run) == "blank+square wide+portrait square+square"
}

test "a design that there's no room for is passed over whole, and lends no picture to its twin" {
  var run = designed("a", "square+square", [:square, :square])
    + designed("b", "square+square", [:square, :square])
  (run[0].favors, run[3].favors) = (1, 2)
  expect picks(plan(run, empty_book(1))) == [[2, 3]]

  favorite = [candidate(:square, favors: 2)]
  expect picks(plan(favorite + run + favorite, empty_book(1))) == [[0, 5]]
}

test "a book of designs outweighs a book of pictures, but not one favorite" {
  var run = List.filled(800, candidate(:square))
  for at in 0..100 { run.extend(designed("{at}-", "bleed", [:square])) }
  expect plan(run, empty_book(100)).all(proposal => proposal.template.name == "bleed")

  run[0].favors = 1
  expect picks(plan(run, empty_book(100)))[0] == [0, 1, 2, 3, 4, 5, 6, 7]
}

test "a design isn't passed over for mixing outfits" {
  var plain = designed("a", "portrait+portrait", [:landscape, :landscape])
  for edit one in plain { one.picture = sample(one.picture.name, :square, "0") }
  mixed = designed("b", "square+square", [:square, :square])
  expect picks(plan(plain + mixed, empty_book(1))) == [[2, 3]]
}

test "each picture of a design counts as a crossing" {
  var run = designed("a", "stack+square", [:square, :square, :square]) + [candidate(:long_group)]
  for edit one in run {
    one.crossings = if one.design is none { [0, 0, 2] } else { [1, 0, 0] }
  }

  book =
    List.filled_by(3, at => Opening { number: 2 * at + 1, section: at, is_ahead_of_locked: true })
  expect picks(plan(run, book)) == [[], [0, 1, 2], [3]]
}
