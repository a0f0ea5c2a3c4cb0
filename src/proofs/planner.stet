// Why the best score belongs to a plan of the most merit. A score is `per_merit` times the merit,
// give or take some slack for all that ranks lower: blanks, crossings, spared approvals and taste.
// Over a whole album, the slack adds up to less than `per_merit`.
part of planner

// The most that those can add to a score or take from it, for each candidate and for each spread.
const slack_per_candidate = 211_000_000_000
const slack_per_spread = 51_000_000_000_000

spec fn reaches(row: [Step?], position: Int, score: Int) -> Bool {
  0 <= position < row.size and row[position] is some(step) and step.score >= score
}

spec fn score_at(row: [Step?], position: Int) -> Int? { (try (try row.get(position))).score }

spec fn is_worth(entry: Entry, frame: Rect, fit: Score?) -> Bool {
  (fit is not none) == suits(entry.picture, frame)
    and if fit is some(score) { -3_000 <= score - per_merit * merit_for(entry) <= 3_000 }
}

// The step that places candidate `at` continues a step in `before`.
spec fn continues(run: [Entry], before: [Step?], at: Int, step: Step) -> Bool {
  0 <= at < run.size
    and step.via <= at
    and step.via < before.size
    and before[step.via] is some(previous)
    and step.score <= previous.score + per_merit * merit_for(run[at]) + slack_per_candidate
}

// That step is as good as continuing the one at `from`, if there is one.
spec fn is_as_good(run: [Entry], before: [Step?], from: Int, at: Int, entry: Step?) -> Bool {
  if 0 <= from <= at < run.size and from < before.size and before[from] is some(previous) {
    entry is some(step)
      and step.score
        >= previous.score + per_merit * merit_for(run[at]) - slack_per_candidate * (at + 1 - from)
  }
}

// The step that puts candidate `at` in frame `index`, if there is one, is allowed.
spec fn is_traceable(
  run: [Entry],
  before: [Step?],
  template: Template,
  index: Int,
  at: Int,
  entry: Step?,
) -> Bool {
  if entry is some(step) {
    continues(run, before, at, step) and can_take(run, step.via, at, template, index)
  }
}

// And it's as good as any other that's allowed.
spec fn misses_none(
  run: [Entry],
  before: [Step?],
  template: Template,
  index: Int,
  at: Int,
  entry: Step?,
) -> Bool {
  every from in 0..before.size {
    if can_take(run, from, at, template, index) { is_as_good(run, before, from, at, entry) }
  }
}

// The entries of `row` are right, but for the designed candidates after the first `done`, which are
// still as in `free`.
spec fn Planner.has_corrected(
  self,
  done: Size,
  free: [Step?],
  row: [Step?],
  before: [Step?],
  template: Template,
  index: Int,
  pick: Size?,
) -> Bool {
  done <= @designed.size
    and free.size == row.size
    and row.size == @run.size + 1
    and row[0] is none
    and every at in 0..@run.size {
      is_right = is_traceable(@run, before, template, index, at, row[at + 1])
        and (pick is not none or misses_none(@run, before, template, index, at, row[at + 1]))
      is_right or (@designed[done..].has(at) and row[at + 1] == free[at + 1])
    }
}

spec fn traces_frame(
  run: [Entry],
  before: [Step?],
  template: Template,
  index: Int,
  row: [Step?],
) -> Bool {
  row.size == run.size + 1
    and row[0] is none
    and every at in 0..run.size { is_traceable(run, before, template, index, at, row[at + 1]) }
}

spec fn traces_frames(run: [Entry], stage: [Step?], template: Template, rows: [Row]) -> Bool {
  rows.size == template.frames.size and every at, row in rows {
    traces_frame(run, if at == 0 { stage } else { rows[at - 1][..] }, template, at, row)
  }
}

spec fn adds_frame(
  run: [Entry],
  before: [Step?],
  template: Template,
  index: Int,
  row: [Step?],
) -> Bool {
  row.size == run.size + 1
    and every at in 0..run.size { misses_none(run, before, template, index, at, row[at + 1]) }
}

spec fn adds_frames(run: [Entry], stage: [Step?], template: Template, rows: [Row]) -> Bool {
  rows.size == template.frames.size and every at, row in rows {
    adds_frame(run, if at == 0 { stage } else { rows[at - 1][..] }, template, at, row)
  }
}

// `next` is as good as any plan in `stage` with a spread of this template added.
spec fn covers(
  run: [Entry],
  stage: [Step?],
  template: Template,
  next: [Step?],
  slack: Int,
) -> Bool {
  every start, entry in stage {
    every skips: List<Size> {
      if entry is some(step) and fills(run, start, template, 0, skips) {
        end = end_of(start, skips)
        reaches(
          next,
          end,
          step.score
            + per_merit * merit_on(run, start, skips)
            - slack_per_candidate * (end - start)
            - slack,
        )
      }
    }
  }
}

spec fn adds_spread(run: [Entry], stage: [Step?], next: [Step?]) -> Bool {
  opaque
  every template in templates.all { covers(run, stage, template, next, slack_per_spread) }
}

spec fn is_at_most(row: [Step?], score: Int) -> Bool {
  every entry in row {
    if entry is some(step) { step.score <= score }
  }
}

spec fn improves(row: [Step?], better: [Step?], slack: Int) -> Bool {
  every position, entry in row {
    if entry is some(step) { reaches(better, position, step.score - slack) }
  }
}

proof fn last_row_covers(run: [Entry], stage: [Step?], template: Template, rows: [Row]) {
  require adds_frames(run, stage, template, rows)
  claim covers(run, stage, template, last_row(stage, rows), 0)

  prove every start, entry in stage {
    every skips: List<Size> {
      if entry is some(step) and fills(run, start, template, 0, skips) {
        end = end_of(start, skips)
        reaches(
          last_row(stage, rows),
          end,
          step.score
            + per_merit * merit_on(run, start, skips)
            - slack_per_candidate * (end - start),
        )
      }
    }
  } by {
    if template.frames.size > 0 {
      last_row_reaches(run, stage, template, rows, 0, start, entry?.score else 0, skips)
    }
  }
}

proof fn last_row_reaches(
  run: [Entry],
  stage: [Step?],
  template: Template,
  rows: [Row],
  index: Int,
  start: Int,
  score: Int,
  skips: [Size],
) {
  require adds_frames(run, stage, template, rows), 0 <= index < rows.size
  require reaches(last_row(stage, rows[..index]), start, score),
    fills(run, start, template, index, skips)
  claim reaches(
    rows[rows.size - 1],
    end_of(start, skips),
    score
      + per_merit * merit_on(run, start, skips)
      - slack_per_candidate * (end_of(start, skips) - start),
  )
  decreases skips.size

  at = start + skips[0]
  gained = score + per_merit * merit_for(run[at]) - slack_per_candidate * (at + 1 - start)
  if index + 1 < rows.size {
    last_row_reaches(run, stage, template, rows, index + 1, at + 1, gained, skips[1..])
  }
}

proof fn fills_ends_inside(
  run: [Entry],
  start: Int,
  template: Template,
  index: Int,
  skips: [Size],
) {
  require fills(run, start, template, index, skips), skips.size > 0
  claim start < end_of(start, skips) <= run.size
  decreases skips.size

  if skips.size > 1 {
    fills_ends_inside(run, start + skips[0] + 1, template, index + 1, skips[1..])
  }
}

// The stages go up a spread at a time, and no plan in them scores more than `best`.
spec fn is_search(run: [Entry], stages: [Row], best: Int) -> Bool {
  (every stage in stages { is_at_most(stage, best) })
    and every at in 1..stages.size { adds_spread(run, stages[at - 1], stages[at]) }
}

proof fn best_reaches(
  run: [Entry],
  stages: [Row],
  best: Int,
  used: Int,
  start: Int,
  score: Int,
  rival: [Proposal],
) {
  require is_search(run, stages, best),
    0 <= used,
    used + min(rival.size, run.size - start) < stages.size,
    start <= run.size
  require reaches(stages[used], start, score), is_plan(run, start, rival)
  claim best
    >= score
      + per_merit * merit_of(run, start, rival)
      - slack_per_candidate * (run.size - start)
      - slack_per_spread * rival.size
  decreases rival.size

  // A rival gains nothing by a blank spread, so each one that counts uses up a picture.
  if rival.size > 0 and rival[0].template.frames.is_empty() {
    best_reaches(run, stages, best, used, start, score, rival[1..])
  } else if rival.size > 0 {
    (template, skips) = (rival[0].template, rival[0].skips)
    end = end_of(start, skips)
    gained = score
      + per_merit * merit_on(run, start, skips)
      - slack_per_candidate * (end - start)
      - slack_per_spread
    fills_ends_inside(run, start, template, 0, skips)
    prove adds_spread(run, stages[used], stages[used + 1])
    prove covers(run, stages[used], template, stages[used + 1], slack_per_spread)
    best_reaches(run, stages, best, used + 1, end, gained, rival[1..])
  }
}

proof fn best_is_unbeaten(run: [Entry], stages: [Row], best: Int, spread_count: Int, merit: Int) {
  require run.size <= max_candidates, 0 <= spread_count <= max_openings
  require stages.size > min(spread_count, run.size),
    reaches(stages[0], 0, 0),
    is_search(run, stages, best)
  require best
    <= per_merit * merit + slack_per_candidate * run.size + slack_per_spread * spread_count
  claim is_unbeaten(run, spread_count, merit)

  prove every rival: List<Proposal> {
    if rival.size <= spread_count and is_plan(run, 0, rival) { merit_of(run, 0, rival) <= merit }
  } by {
    best_reaches(run, stages, best, 0, 0, 0, rival)
  }
}
