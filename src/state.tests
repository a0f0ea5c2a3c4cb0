// These break each rule on purpose. No command does, so nothing else would notice a weaker rule.
import ./samples { sample }
import ./selection { Opinion }

fn after_all(commands: [Command], take state: State = State {}) -> State {
  for command in commands { state.apply(command) }
  state
}

// a, b and c each have a spread, whose versions are 2, 4 and 6. Both partners approve the first,
// and partner1 the second. partner1 has vetoed d.
fn sample_state() -> State {
  var commands = List<Command>()
  for name in ["a", "b", "c"] {
    commands.extend([:select(:add(sample(name, :long_group))), :select(:choose([name]))])
  }

  after_all(
    commands + [
      :approve(:partner1, 1, 2),
      :approve(:partner2, 1, 2),
      :approve(:partner1, 2, 4),
      :select(:add(sample("d", :portrait))),
      judge_d(:partner1, :veto),
    ]
  )
}

fn judge_d(partner: Partner, opinion: Opinion) -> Command { :select(:judge("d", partner, opinion)) }

fn broken_rule(before: State, after: State) -> Text? {
  var tx = saved_state.fake_tx("", Moment.epoch())
  saved_state.run_rules(before, after, edit tx)
  "{(try tx.broken_rule).text()}"
}

// The rule that's broken by a change that does `done`, when what was asked for is `asked`.
fn broken_by(done: [Command], asked: Command) -> Text? {
  before = sample_state()
  broken_rule(before, State { album: after_all(done, before).album, last_command: asked })
}

test "a command that's carried out as asked breaks no rule" {
  command = each(
    Command.approve(:partner2, 2, 4),
    Command.withdraw(:partner1, 1),
    Command.withdraw(:partner1, 2),
    Command.select(:drop("b")),
    Command.limit(1),
    judge_d(:partner1, :neutral),
  )
  expect broken_by([command], command) is none
}

test "a fresh or an earlier album can't take the saved one's place" {
  saved = sample_state()
  later = after_all([:limit(50)], saved)
  expect broken_rule(saved, State {}) == "a change has a command"
  expect broken_rule(saved, State { ..saved, album: Album() }) == "no version is used again"
  expect broken_rule(later, saved) == "no version is used again"
}

test "a spread can't change under a version that isn't the new revision" {
  expect broken_by([:select(:drop("b")), :limit(50)], :limit(50)) == "no version is used again"
}

test "a locked spread changes only by a withdrawal from that spread" {
  asked = each(Command.limit(50), Command.withdraw(:partner1, 2))
  expect broken_by([:withdraw(:partner1, 1)], asked) == "a locked spread stays"
}

test "an approval comes and goes only by its partner's command for that spread" {
  (done, asked): (List<Command>, Command) = each(
    ([:approve(:partner2, 3, 6)], :approve(:partner1, 3, 6)),
    ([:approve(:partner2, 3, 6)], :approve(:partner2, 3, 5)),
    ([:approve(:partner2, 3, 6)], :approve(:partner2, 2, 6)),
    ([:withdraw(:partner1, 2)], :limit(50)),
    ([:withdraw(:partner1, 2)], :withdraw(:partner2, 2)),
    ([:withdraw(:partner1, 1), :withdraw(:partner2, 1)], :withdraw(:partner1, 1)),
  )
  expect broken_by(done, asked) == "only a partner can give or withdraw their approval"
}

test "an opinion changes only by its partner's command" {
  lift = judge_d(:partner1, :neutral)
  (done, asked): (List<Command>, Command) = each(
    ([lift], judge_d(:partner2, :neutral)),
    ([lift], judge_d(:partner1, :favor)),
    ([lift, :select(:remove("d"))], :select(:remove("d"))),
    ([judge_d(:partner2, :favor)], :limit(50)),
  )
  expect broken_by(done, asked) == "only a partner can change their opinion"
}
