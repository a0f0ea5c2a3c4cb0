// Divides a run of pictures among templates, keeping their order. It finds the plan with the best
// score, by dynamic programming over spreads and pictures.
part proofs/planner

import ./crops { suits }
import ./design { Design }
import ./geometry { Rect }
import ./picture { Picture }
import ./placement { find_crop }
import ./plans {
  can_take, design_at, end_of, Entry, fills, is_plan, is_unbeaten, merit_for, merit_of, merit_on,
}
import ./spelling
import ./templates { Template }

pub type Favors = Int where 0 <= it <= 2

// How many locked spreads a picture is on the wrong side of.
pub type Crossings = Int where 0 <= it <= 100

// A section is the stretch between two locked spreads, numbered from 0. `crossings` has what the
// picture's would be in each section.
pub data Candidate {
  picture: Picture,
  favors: Favors,
  crossings: List<Crossings>,
  design: Design? = none,
}

pub spec fn Candidate.entry(self) -> Entry {
  Entry { picture: @picture, favors: @favors, design: @design }
}

pub spec fn run_of(candidates: [Candidate]) -> [Entry] { candidates.map(each => each.entry()) }

// A way to fill a spread. If it has `picks`, each frame has to take the candidate with that index.
pub data Choice { template: Template, picks: List<Size>? = none } where templates.all.has(template)

// A spread that the planner may fill. One that's ahead of a locked spread is in the book even if
// it's left blank. If one partner has approved it, `sparing` leaves it as it is.
pub data Opening { number: Int, section: Int, is_ahead_of_locked: Bool, sparing: Choice? = none }
  where 1 <= number <= max_openings

fn Opening.choices(self) -> List<Choice> {
  claim every template in templates.all {
    any choice in result { choice.template == template and choice.picks is none }
  }

  var choices = templates.all.map(template => Choice { template })
  if @sparing is some(choice) { choices.push(choice) }
  choices
}

// A template, and for each of its frames, how many candidates to pass over before taking one.
pub data Proposal { template: Template, skips: List<Size> }

// What placing a picture counts for. A design outweighs the 800 pictures of a full album, and a
// favor outweighs those and its 100 designs.
pub fn merit(name: Str, favors: Int, design: Design?) -> Int {
  opens_design = design is some(own) and own.names[0] == name
  1_000_000 * favors + 1_000 * Int(opens_design) + 1
}

// With more than these, the rest of a score could add up to more than the merit of one picture.
const max_candidates = 2_000
const max_openings = 100

type Score = i128

// What a plan scores, most important first. Each of these four outweighs everything below it in a
// full album, which has at most 100 spreads and 20,000 crossings.
const per_merit: Score = 100_000_000_000_000_000
const per_blank_filled = 50_000_000_000_000
const per_crossing = -2_100_000_000
const per_spread_spared = 20_000_000

// These trade against each other.
const per_outfit_change_in_spread = -5_000
const per_spread = -280
const per_picture_across_fold = -130
const per_even_spread = -40
const per_later_blank_filled = -10
const per_alternating_spread = 5

// Proposes a spread, which may be blank, for each of the first few openings. The others stay empty.
pub fn plan(candidates: [Candidate], openings: [Opening]) -> List<Proposal> {
  require candidates.size <= max_candidates, openings.size <= max_openings
  spec run = run_of(candidates)
  claim result.size <= openings.size and is_plan(run, 0, result)
  claim is_unbeaten(run, openings.size, merit_of(run, 0, result))

  planner = Planner(candidates)

  // `stages[n]` has the best plans of exactly n spreads.
  var stages: List<Row> = [planner.empty_row()]
  stages[0][0] = Step { score: 0, via: 0 }
  spec first = stages[0]
  var best_score: Score = 0, spread_count = 0, end = 0
  most_blanks = openings.count(opening => opening.is_ahead_of_locked)
  for at, opening in openings.first_items(candidates.size + most_blanks) {
    invariant stages.size == at + 1 and stages[0] == first and is_search(run, stages, best_score)
    invariant every done in 0..at {
      stages[done + 1] == planner.next_stage(stages[done], openings[done])
    }

    stage = planner.next_stage(stages[at], opening)
    spec earlier_best = best_score
    for position, step in stage {
      invariant best_score >= earlier_best and is_at_most(stage[..position], best_score)

      if step is some(found) and found.score > best_score {
        (best_score, spread_count, end) = (found.score, at + 1, position)
      }
    }

    stages.push(stage)
  }

  var proposals = List<Proposal>()
  for at in reverse 0..spread_count {
    invariant proposals.size == spread_count - at
      and 0 <= end <= run.size
      and is_plan(run, end, proposals)
    invariant reaches(
      stages[at],
      end,
      best_score
        - per_merit * merit_of(run, end, proposals)
        - slack_per_candidate * (run.size - end)
        - slack_per_spread * proposals.size,
    )

    spec later = proposals
    choice = openings[at].choices()[step_at(stages[at + 1], end).via]
    template = choice.template
    rows = planner.fill(stages[at], choice, openings[at])
    skips =
      trace_back(rows, edit end, proof_only(run), proof_only(stages[at]), proof_only(template))
    proposals.insert(0, Proposal { template, skips })
    prove proposals[1..] == later
  }

  proof best_is_unbeaten(run, stages, best_score, openings.size, merit_of(run, 0, proposals))
  proposals
}

// Returns the skips of the spread that ends at `end`, and moves `end` to the end of the one before.
fn trace_back(
  rows: [Row],
  edit end: Int,
  run: ProofOnly<List<Entry>>,
  stage: ProofOnly<Row>,
  template: ProofOnly<Template>,
) -> List<Size> {
  proved require traces_frames(run, stage, template, rows)
  proved require score_at(last_row(stage, rows), end) is not none
  spec score = score_at(last_row(stage, rows), old end) else 0
  claim 0 <= end <= old end
    and fills(run, end, template, 0, result)
    and end_of(end, result) == old end
  claim reaches(
    stage,
    end,
    score - per_merit * merit_on(run, end, result) - slack_per_candidate * (old end - end),
  )

  var skips = List<Size>()
  for at in reverse 0..rows.size {
    invariant end <= old end
      and fills(run, end, template, at, skips)
      and end_of(end, skips) == old end
    invariant at == rows.size
      or reaches(
        if at == 0 { stage } else { rows[at - 1] },
        end,
        score - per_merit * merit_on(run, end, skips) - slack_per_candidate * (old end - end),
      )

    previous_end = step_at(rows[at], end).via
    skips.insert(0, end - 1 - previous_end)
    end = previous_end
  }

  skips
}

// Entry i of a row is the best partial plan whose last picture is candidate i - 1, if there is one.
// In a stage, `via` is the index of its last choice. In a frame's row, it's the entry of the row
// before that it continues.
type Row = List<Step?>
data Step { score: Score, via: Size }

fn step_at(row: [Step?], position: Int) -> Step {
  row[position] else panic("a step continues one that exists")
}

type Planner {
  candidates: List<Candidate>,
  designed: List<Size>,              // the candidates that are in a design
  crossings: List<List<Crossings>>,  // each candidate's, by section
  changes_outfit: List<Bool>,        // whether each candidate's outfit differs from the one before
  worths: Map<Rect, List<Score?>>,   // each candidate's score in each frame that it fits
  run: ProofOnly<List<Entry>>,
}
  claim run_of(@candidates) == @run
  claim every at: Size { @designed.has(at) == (design_at(@run, at) is not none) }
  claim every frame, fits in @worths { are_worths(@run, frame, fits) }

spec fn are_worths(run: [Entry], frame: Rect, fits: [Score?]) -> Bool {
  fits.size == run.size and every at, fit in fits { is_worth(run[at], frame, fit) }
}

fn Planner.new(candidates: [Candidate]) -> Planner {
  claim result.run == run_of(candidates)

  var worths = Map<Rect, List<Score?>>()
  for frame in templates.all.flat_map(template => template.frames) {
    if not worths.has(frame) { worths[frame] = candidates.map(each => worth(each, frame)) }
  }

  var designed = List<Size>()
  for at, each in candidates {
    if each.design is not none { designed.push(at) }
  }

  Planner {
    candidates,
    designed,
    crossings: candidates.map(each => each.crossings),
    changes_outfit: find_outfit_changes(candidates),
    worths,
    run: proof_only(run_of(candidates)),
  }
}

// A picture that fits no frame is never printed, so its outfit doesn't count.
fn find_outfit_changes(candidates: [Candidate]) -> List<Bool> {
  var changes = List<Bool>(), previous: Text? = none
  for each in candidates {
    can_be_printed = templates.has_frame_for(each.picture)
    outfit = spelling.key(each.picture.outfit)
    changes.push(can_be_printed and previous is some(last) and last != outfit)
    if can_be_printed { previous = outfit }
  }

  changes
}

// A picture looks better in a large frame. A trim costs it little, and a deep crop a lot. Both
// count for more in a favorite, so it's mostly favorites that are worth running across the fold.
fn worth(candidate: Candidate, frame: Rect) -> Score? {
  require frame.width <= 600, frame.height <= 300
  claim is_worth(candidate.entry(), frame, result)

  picture = candidate.picture
  crop = try find_crop(picture, frame)
  percent_lost = 100 - 100 * crop.width * crop.height / (picture.width * picture.height)
  looks = (frame.width * frame.height).isqrt() - percent_lost * percent_lost / 12
  fold = if frame.x < templates.page_width < frame.right() { per_picture_across_fold } else { 0 }
  per_merit * merit(picture.name, candidate.favors, candidate.design)
    + looks * (1 + candidate.favors)
    + fold
}

fn Planner.empty_row(self) -> Row { List.filled(@candidates.size + 1, none) }

// Extends the plans in `stage` by one spread.
fn Planner.next_stage(self, stage: Row, opening: Opening) -> Row {
  claim result.size == @run.size + 1 and adds_spread(@run, stage, result)
  claim every position, entry in result {
    if entry is some(step) {
      step.via < opening.choices().size
        and reaches(
          last_row(stage, @fill(stage, opening.choices()[step.via], opening)),
          position,
          step.score - slack_per_spread,
        )
    }
  }

  choices = opening.choices()
  var next = @empty_row()
  for index, choice in choices {
    spec earlier = next
    bonus = spread_score(choice, opening)
    rows = @fill(stage, choice, opening)
    for position, step in last_row(stage, rows) {
      invariant next.size == earlier.size
        and improves(earlier, next, 0)
        and improves(last_row(stage, rows)[..position], next, slack_per_spread)

      score = (step else continue).score + bonus
      if beats(score, next[position]) { next[position] = Step { score, via: index } }
    }

    prove if choice.picks is none {
      covers(@run, stage, choice.template, next, slack_per_spread)
    } by {
      last_row_covers(@run, stage, choice.template, rows)
    }

    prove every tried in choices[..index] {
      if tried.picks is none { covers(@run, stage, tried.template, next, slack_per_spread) }
    }
  }

  next
}

// The plans after a spread's last frame. A blank spread has none, and leaves them as they were.
fn last_row(stage: [Step?], rows: [Row]) -> [Step?] {
  if rows.is_empty() { stage } else { rows[rows.size - 1] }
}

// Returns a row for each frame of the choice's template.
fn Planner.fill(self, stage: Row, choice: Choice, opening: Opening) -> List<Row> {
  claim traces_frames(@run, stage, choice.template, result)
  claim if choice.picks is none { adds_frames(@run, stage, choice.template, result) }

  var rows = List<Row>()
  for index in 0..choice.template.frames.size {
    pick = choice.picks.map(picks => picks[index])
    rows.push(@fill_frame(last_row(stage, rows), choice.template, index, pick, opening))
  }

  rows
}

// Extends the plans in `before` by one picture, which goes in the template's frame `index`. If
// there's a `pick`, it has to be that one.
//
// A row is filled as if there were no designs, and then the designed pictures' entries are
// corrected. That's for speed: the pass over all the candidates can carry a single best plan along,
// and never has to look at a design.
fn Planner.fill_frame(
  self,
  before: [Step?],
  template: Template,
  index: Size,
  pick: Size?,
  opening: Opening,
) -> Row {
  require index < template.frames.size
  claim traces_frame(@run, before, template, index, result)
  claim if pick is none { adds_frame(@run, before, template, index, result) }

  if index == 0 {
    @fill_first_frame(before, template, pick, opening)
  } else {
    @fill_later_frame(before, template, index, pick, opening)
  }
}

// A design may open a spread after any plan, as other pictures may. So a designed picture's entry
// is already right, if this is its own frame.
fn Planner.fill_first_frame(
  self,
  before: [Step?],
  template: Template,
  pick: Size?,
  opening: Opening,
) -> Row {
  require template.frames.size > 0
  claim traces_frame(@run, before, template, 0, result)
  claim if pick is none { adds_frame(@run, before, template, 0, result) }

  var row = @fill_freely(before, template.frames[0], pick, opening, per_outfit_change: 0)
  spec free = row
  for done, at in @designed {
    invariant @has_corrected(done, free, row, before, template, 0, pick)

    if not @has_seat(at, template, 0) { row[at + 1] = none }
  }

  row
}

// No other picture may join a design's spread. A designed one follows only the picture just before
// it, whatever their outfits, so its entry is made afresh.
fn Planner.fill_later_frame(
  self,
  before: [Step?],
  template: Template,
  index: Size,
  pick: Size?,
  opening: Opening,
) -> Row {
  require 0 < index < template.frames.size
  claim traces_frame(@run, before, template, index, result)
  claim if pick is none { adds_frame(@run, before, template, index, result) }

  frame = template.frames[index]
  var row = if @designed.is_empty() {  // This only saves a copy of the row.
    @fill_freely(before, frame, pick, opening, per_outfit_change_in_spread)
  } else {
    @fill_freely(@without_designs(before), frame, pick, opening, per_outfit_change_in_spread)
  }

  spec free = row
  fits = @worths[frame]
  for done, at in @designed {
    invariant @has_corrected(done, free, row, before, template, index, pick)

    row[at + 1] = none
    previous = before[at] else continue
    if @has_seat(at, template, index) and (pick is none or pick == at) and fits[at] is some(fit) {
      row[at + 1] = Step { score: previous.score + fit + @crossing_score(at, opening), via: at }
    }
  }

  row
}

// The plans whose last picture is in no design, so that their spread is open to others.
fn Planner.without_designs(self, row: [Step?]) -> Row {
  claim result.size == row.size and every position, entry in result {
    entry == if design_at(@run, position - 1) is none { row[position] } else { none }
  }

  var open = copy row
  for done, at in @designed {
    invariant open.size == row.size and every position, entry in open {
      entry
        == if position > 0 and @designed[..done].has(position - 1) { none } else { row[position] }
    }

    open[at + 1] = none
  }

  open
}

// Its design puts candidate `at` in this frame, and after the candidate before it.
fn Planner.has_seat(self, at: Size, template: Template, index: Size) -> Bool {
  design = @candidates[at].design else return false
  design.template == template
    and design.names[index] == @candidates[at].picture.name
    and (index == 0 or (at > 0 and @candidates[at - 1].design == design))
}

// Fills a frame as if there were no designs. Most of a reflow's time goes here.
fn Planner.fill_freely(
  self,
  before: [Step?],
  frame: Rect,
  pick: Size?,
  opening: Opening,
  per_outfit_change: Int,
) -> Row {
  proved require per_outfit_change_in_spread <= per_outfit_change <= 0
  claim result.size == @run.size + 1 and result[0] is none
  claim every at in 0..@run.size {
    if result[at + 1] is some(step) {
      continues(@run, before, at, step) and suits(@run[at].picture, frame)
    }
  }

  claim every at in 0..@run.size {
    if pick is none and suits(@run[at].picture, frame) {
      every from in 0..before.size { is_as_good(@run, before, from, at, result[at + 1]) }
    }
  }

  var row = @empty_row(), best: Step? = none
  for at, fit in @worths[frame] {
    invariant if best is some(leader) {
      leader.via < at and reaches(before, leader.via, leader.score)
    }

    invariant every from, entry in before {
      if from < at and entry is some(step) {
        best is some(leader)
          and leader.score >= step.score + per_outfit_change_in_spread * (at - from)
      }
    }

    if before[at] is some(step) and beats(step.score, best) {
      best = Step { score: step.score, via: at }
    }

    edit leader = best else continue
    if @changes_outfit[at] { leader.score += per_outfit_change }
    if pick is some(only) and only != at { continue }
    score = leader.score + (fit else continue) + @crossing_score(at, opening)
    row[at + 1] = Step { score, via: leader.via }
  }

  row
}

fn Planner.crossing_score(self, at: Size, opening: Opening) -> Int {
  per_crossing * @crossings[at][opening.section]
}

fn beats(score: Score, rival: Step?) -> Bool { score > (rival else return true).score }

// What a spread scores, apart from its pictures.
fn spread_score(choice: Choice, opening: Opening) -> Int {
  claim -slack_per_spread <= result <= slack_per_spread

  template = choice.template

  // Any blank in the book has to leave a plan `per_blank_filled` behind. Ahead of a locked spread
  // it just misses the reward for filling, as do the openings that a plan stops short of. After the
  // last one there's no such reward, since it would stretch the book, so the blank is charged.
  // Otherwise blanks would pad the book to keep a later approved spread on its pages.
  if template.frames.is_empty() {
    return if opening.is_ahead_of_locked { 0 } else { -per_blank_filled }
  }

  // To give the book a rhythm, this prefers a busy page facing a calm one, on alternate sides.
  on_left = template.frames.count(frame => frame.right() <= templates.page_width)
  on_right = template.frames.count(frame => frame.x >= templates.page_width)
  rhythm = if on_left == on_right and on_left > 0 {
    per_even_spread
  } else if (on_left > on_right) == (opening.number % 2 == 0) {
    per_alternating_spread
  } else {
    0
  }

  // Where some have to stay blank, the earlier ones are filled, whatever the rhythm.
  filling = per_blank_filled + per_later_blank_filled * opening.number
  spared = if choice == opening.sparing { per_spread_spared } else { 0 }
  per_spread + rhythm + spared + if opening.is_ahead_of_locked { filling } else { 0 }
}
