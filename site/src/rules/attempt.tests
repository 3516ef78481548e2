import ./facts { hours }
import ./generate { generate }
import ./problem { Topic }
import ./samples { drip, liquid, strength, tubing, weight }

fn working(text: Str) -> Working { arithmetic.read_working(text) else panic("it's unreadable") }
fn answer(text: Str) -> Answer { writing.read_answer(text) else panic("it's unreadable") }
fn marks(attempt: Attempt) -> List<Mark> { Stage.all.map(stage => attempt.effort(stage).mark) }

fn past_setup() -> Attempt {
  var attempt = Attempt(liquid(), [:mostly_worked, :alone, :alone])
  attempt.add_tile(strength)
  attempt.flip_tile(2)
  _ = attempt.check_setup()
  attempt
}

test "each step of help lays fewer tiles" {
  expect Help.all.map(help => Int(Attempt(drip(), [help, :alone, :alone]).chain.size))
    == [4, 2, 0, 0]
}

test "a later near miss, and then the right answer, don't soften a tenfold error" {
  var attempt = past_setup()
  _ = attempt.check_arithmetic(working("2.47"))
  for text in ["25 mL", "25 mL", "2.4 mL", "2.5 mL"] { _ = attempt.check_writing(answer(text)) }
  expect attempt.is_finished() and marks(attempt) == [:clean, :clean, :dangerous]
  expect attempt.effort(:writing).slips == [:tenfold, :misrounded]
}

test "giving the rounded answer too soon costs nothing" {
  var attempt = past_setup()
  _ = attempt.check_arithmetic(working("2.5"))
  expect attempt == past_setup()
}

test "only the current stage can be worked on" {
  var attempt = past_setup()
  attempt.add_tile(weight)
  attempt.flip_tile(0)
  attempt.remove_tile(0)
  _ = attempt.check_setup()
  _ = attempt.check_writing(answer("2.5 mL"))
  expect attempt == past_setup()
}

test "asking for help keeps her right tiles, and ends in showing the chain" {
  var attempt = Attempt(drip(), [:hints, :alone, :alone])
  for fact in [weight, tubing, hours] { attempt.add_tile(fact) }
  attempt.ask_for_help()
  expect attempt.chain == drip().solution[..2] + [upright(hours), upright(tubing)]
  expect marks(attempt) == [:helped, :clean, :clean]
  attempt.ask_for_help()
  attempt.ask_for_help()
  expect attempt.stage == :arithmetic and attempt.chain == drip().solution
  expect marks(attempt) == [:shown, :clean, :clean]
}

test "whichever route she tries, the tiles that help lays cost nothing to check, once saved" (
  topic: Topic,
  seed: Int,
  help: Help,
  picks: List<u8>,
) {
  problem = generate(topic, seed)
  var attempt = Attempt(problem, [help, :alone, :alone])
  for pick in picks { attempt.add_tile(problem.facts[pick % problem.facts.size]) }
  while attempt.effort(:setup).help != :mostly_worked and not problem.is_solved_by(attempt.chain) {
    route = nearest_route(problem, attempt.chain)
    attempt.ask_for_help()

    // Help lays its tiles first, so she takes back all that come after them.
    count = tiles_given(route, attempt.effort(:setup).help)
    var bare = copy attempt
    while bare.chain.size > count { bare.remove_tile(count) }
    var reloaded = json.try_decode<Attempt>(json.encode(bare)) else panic("it's unreadable")
    _ = reloaded.check_setup()
    expect reloaded == bare
  }
}
