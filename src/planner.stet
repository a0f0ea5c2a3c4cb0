// Divides a run of pictures among templates, keeping their order. It finds the plan with the best
// score, by dynamic programming over spreads and pictures.
import ./geometry { Rect }
import ./picture { Picture }
import ./placement { find_crop }
import ./templates { Template }

// A section is the stretch between two approved spreads, numbered from 0. A picture's comes from
// its place in the order.
pub data Candidate { picture: Picture, hearts: Int, section: Int }

// A spread that the planner may fill. One that's ahead of an approved spread is in the book even if
// it's left blank.
pub data Opening { number: Int, section: Int, is_ahead_of_approved: Bool }

// A template, and for each of its frames, how many candidates to pass over before taking one.
pub data Proposal { template: Template, skips: List<Size> }

// What placing a picture counts for. A heart outweighs the 800 pictures of a full album.
pub fn merit(hearts: Int) -> Int { 1_000 * hearts + 1 }

// What a plan scores, most important first. A point of merit outweighs everything below it in a
// full album. The rest are matters of taste, which trade against each other.
const per_merit = 1_000_000_000
const per_blank_filled = 1_000_000
const per_picture_out_of_section = -50_000
const per_outfit_change_in_spread = -5_000
const per_spread = -280
const per_picture_across_fold = -130
const per_even_spread = -40
const per_alternating_spread = 5

// Proposes a spread for each of the first few openings. The others stay empty.
pub fn plan(candidates: [Candidate], openings: [Opening]) -> List<Proposal> {
  planner = Planner(candidates)

  // `stages[n]` has the best plans of exactly n spreads.
  var stages: List<Row> = [planner.empty_row()]
  stages[0][0] = Step { score: 0, via: 0 }
  var best_score = 0, spread_count = 0, end = 0
  for at, opening in openings.first_items(candidates.size) {
    stage = planner.next_stage(stages[at], opening)
    for position, step in stage {
      if step is some(found) and found.score > best_score {
        (best_score, spread_count, end) = (found.score, at + 1, position)
      }
    }

    stages.push(stage)
  }

  var proposals = List<Proposal>()
  for at in reverse 0..spread_count {
    template = templates.all[step_at(stages[at + 1], end).via]
    var skips = List<Size>()
    for row in planner.fill(stages[at], template, openings[at]).reversed() {
      previous_end = step_at(row, end).via
      skips.insert(0, end - 1 - previous_end)
      end = previous_end
    }

    proposals.push(Proposal { template, skips })
  }

  proposals.reversed()
}

// Entry i of a row is the best partial plan whose last picture is candidate i - 1, if there is one.
// In a stage, `via` is the index of its last template. In a frame's row, it's the entry of the row
// before that it continues.
type Row = List<Step?>
data Step { score: Int, via: Size }

fn step_at(row: Row, position: Int) -> Step {
  row[position] else panic("a step continues one that exists")
}

type Planner {
  sections: List<Int>,
  changes_outfit: List<Bool>,     // whether each candidate's outfit differs from the one before
  worths: Map<Rect, List<Int?>>,  // each candidate's score in each frame that it fits
}

fn Planner.new(candidates: [Candidate]) -> Planner {
  var worths = Map<Rect, List<Int?>>()
  for frame in templates.all.flat_map(template => template.frames) {
    if not worths.has(frame) { worths[frame] = candidates.map(each => worth(each, frame)) }
  }

  changes_outfit = List.filled_by(candidates.size, at => {
    at > 0 and candidates[at].picture.outfit != candidates[at - 1].picture.outfit
  })

  Planner { sections: candidates.map(each => each.section), changes_outfit, worths }
}

// A picture looks better in a large frame. A trim costs it little, and a deep crop a lot. Both
// count for more in a favorite, so it's mostly favorites that are worth running across the fold.
fn worth(candidate: Candidate, frame: Rect) -> Int? {
  picture = candidate.picture
  crop = try find_crop(picture, frame)
  percent_lost = 100 - 100 * crop.width * crop.height / (picture.width * picture.height)
  looks = (frame.width * frame.height).isqrt() - percent_lost * percent_lost / 12
  fold = if frame.x < templates.page_width < frame.right() { per_picture_across_fold } else { 0 }
  per_merit * merit(candidate.hearts) + looks * (1 + candidate.hearts) + fold
}

fn Planner.empty_row(self) -> Row { List.filled(@sections.size + 1, none) }

// Extends the plans in `stage` by one spread.
fn Planner.next_stage(self, stage: Row, opening: Opening) -> Row {
  var next = @empty_row()
  for index, template in templates.all {
    bonus = spread_score(template, opening)
    rows = @fill(stage, template, opening)
    for position, step in rows[rows.size - 1] {
      score = (step else continue).score + bonus
      if beats(score, next[position]) { next[position] = Step { score, via: index } }
    }
  }

  next
}

// Returns a row for each of the template's frames.
fn Planner.fill(self, stage: Row, template: Template, opening: Opening) -> List<Row> {
  var rows = List<Row>()
  for at, frame in template.frames {
    rows.push(
      if at == 0 {
        @fill_frame(stage, frame, opening, per_outfit_change: 0)
      } else {
        @fill_frame(rows[at - 1], frame, opening, per_outfit_change_in_spread)
      }
    )
  }

  rows
}

// Extends the plans in `before` by one picture, which goes in `frame`.
fn Planner.fill_frame(
  self,
  before: Row,
  frame: Rect,
  opening: Opening,
  per_outfit_change: Int,
) -> Row {
  var row = @empty_row(), best: Step? = none
  for at, fit in @worths[frame] {
    if before[at] is some(step) and beats(step.score, best) {
      best = Step { score: step.score, via: at }
    }

    edit leader = best else continue
    if @changes_outfit[at] { leader.score += per_outfit_change }
    stray = if @sections[at] == opening.section { 0 } else { per_picture_out_of_section }
    row[at + 1] = Step { score: leader.score + (fit else continue) + stray, via: leader.via }
  }

  row
}

fn beats(score: Int, rival: Step?) -> Bool { score > (rival else return true).score }

// To give the book a rhythm, this prefers a busy page facing a calm one, on alternate sides.
fn spread_score(template: Template, opening: Opening) -> Int {
  on_left = template.frames.count(frame => frame.right() <= templates.page_width)
  on_right = template.frames.count(frame => frame.x >= templates.page_width)
  rhythm = if on_left == on_right and on_left > 0 {
    per_even_spread
  } else if (on_left > on_right) == (opening.number % 2 == 0) {
    per_alternating_spread
  } else {
    0
  }

  per_spread + rhythm + if opening.is_ahead_of_approved { per_blank_filled } else { 0 }
}
