// One student's work on one problem, from the first tile to the written answer.
import json { Json }
import ./arithmetic { Working }
import ./chain { Tile, has_same_tiles, upright }
import ./facts { Fact }
import ./metric { is_thousandfold_slip }
import ./problem { Problem, solves, uses_only }
import ./routes { nearest_route }
import ./setup
import ./size { is_near, is_tenfold_off }
import ./slips { Mark, Slip, worse_of }
import ./support { Help, Stage }
import ./writing { Answer, is_typing_slip }

// How one stage is going. Its mark is the worst thing that's happened in it, so putting a slip
// right doesn't wipe it out. A slip's mark can hide that the stage was shown, so that's kept too.
pub type Effort {
  pub readonly help: Help,
  pub readonly mark: Mark = :clean,
  pub readonly slips: List<Slip> = [],
  pub readonly was_shown: Bool = false,
}
  claim not @was_shown or Int(Mark.shown) <= Int(@mark)
  claim every slip in @slips { Int(slip.mark) <= Int(@mark) }

pub Effort is Json

fn Effort.lower_to(edit self, mark: Mark) {
  if Int(mark) > Int(@mark) { @mark = mark }
}

fn Effort.note(edit self, slip: Slip) {
  @lower_to(slip.mark)
  if not @slips.has(slip) { @slips.push(slip) }
}

// `stage` is the one that she's working on, or none once the problem is finished. `help_tiles` are
// those that "More help" laid at her present step, if it did. They follow the route that she was
// on, which her chain may no longer show.
pub type Attempt {
  pub readonly problem: Problem,
  pub readonly stage: Stage?,
  pub readonly chain: List<Tile>,
  efforts: [Effort; 3],
  help_tiles: List<Tile>? = none,
}
  // The next three claims are also tested when saved work is read.
  // allow(slow-guard): A problem has about ten facts.
  claim uses_only(@problem.facts, @chain)
  claim @stage == :setup or @problem.has_goal_units(@chain)
  // Asking for help leaves a mark. So an unmarked attempt has no `help_tiles` to set it apart from
  // a fresh one, and `has_work_to_lose` can't take them for her work.
  claim @help_tiles is none or @efforts[Int(Stage.setup)].mark != :clean
  // The chain that she multiplies out is one that solves the problem, even if it was laid for her.
  claim every pub method {
    if old @stage != :setup {
      @chain == old @chain
    } else {
      @stage == :setup or solves(@chain, @problem)
    }
  }
  // A stage's mark never gets better, and its slips are never forgotten.
  claim every method {
    every stage: Stage {
      (before, after) = ((old self).effort(stage), @effort(stage))
      Int(before.mark) <= Int(after.mark) and every slip in before.slips { after.slips.has(slip) }
    }
  }
  // However the marks are ranked, nothing that she does next softens a dangerous error, or turns a
  // mistake into a near miss.
  claim every method {
    every stage: Stage {
      match (old self).effort(stage).mark {
        :dangerous => @effort(stage).mark == :dangerous
        :mistake => @effort(stage).mark is :mistake | :dangerous
        else => true
      }
    }
  }
  // Only the stage that she's on can change, and it's left only for the next.
  claim every method {
    every stage: Stage {
      stage == old @stage or @effort(stage) == (old self).effort(stage)
    }
  }
  claim every method {
    match old @stage {
      some(:setup) => @stage is some(:setup | :arithmetic)
      some(:arithmetic) => @stage is some(:arithmetic | :writing)
      some(:writing) => @stage is some(:writing) | none
      none => @stage is none
    }
  }
  claim every method { @problem == old @problem }
  // Nothing but a check or a request for help passes a stage or marks it.
  claim every pub method except [check_setup, check_arithmetic, check_writing, ask_for_help] {
    @stage == old @stage and @efforts == old @efforts
  }
  // Nothing that she lays is taken for the page's work.
  claim every pub method except [ask_for_help] { @help_tiles == old @help_tiles }
  // A stage that she works herself is never taken for one that was shown.
  claim every pub method except [ask_for_help] {
    every stage: Stage {
      @effort(stage).was_shown == (old self).effort(stage).was_shown
    }
  }

pub Attempt is Json

pub fn Attempt.new(problem: Problem, helps: [Help; 3]) -> Attempt {
  claim every stage: Stage { result.effort(stage).help == helps[Int(stage)] }
  claim every stage: Stage { result.effort(stage).mark == :clean }
  claim every stage: Stage { not result.effort(stage).was_shown }
  claim result.problem == problem and result.stage == :setup

  efforts = [Effort { help: helps[0] }, Effort { help: helps[1] }, Effort { help: helps[2] }]
  chain = dealt_chain(problem, helps[Int(Stage.setup)])
  Attempt { problem, stage: :setup, chain, efforts }
}

// The tiles that a problem starts with, at this step of help.
fn dealt_chain(problem: Problem, help: Help) -> [Tile] {
  problem.solution[..tiles_given(problem.solution, help)]
}

// The claims' own version of `dealt_chain`, at her present step of help.
spec fn as_dealt(attempt: Attempt) -> [Tile] {
  solution = attempt.problem.solution
  solution[..tiles_given(solution, attempt.effort(:setup).help)]
}

fn tiles_given(route: [Tile], help: Help) -> Int {
  all_but_one = route.size - 1
  match help {
    :mostly_worked => all_but_one
    :partly_worked => all_but_one / 2
    :hints | :alone => 0
  }
}

pub fn Attempt.effort(self, stage: Stage) -> Effort { @efforts[Int(stage)] }
pub fn Attempt.is_finished(self) -> Bool { @stage is none }

pub fn Attempt.has_passed(self, stage: Stage) -> Bool {
  current = @stage else return true
  Int(stage) < Int(current)
}

// Whether it's unfinished, and she has worked on it. She can only type once she has passed a stage.
// Unlike `has_free_chain`, this minds the order of tiles. The dealt ones in another order cost
// nothing to check, but she has moved them, so a change of topic waits.
pub fn Attempt.has_work_to_lose(self) -> Bool {
  spec is_marked = any stage: Stage {
    @effort(stage).mark != :clean or @effort(stage).slips.size > 0
  }

  spec has_moved_tiles = @chain != as_dealt(self)
  claim result == (@stage is not none and (has_moved_tiles or is_marked or @has_passed(:setup)))

  // Any difference from a fresh attempt is work, so a field that's added later can't be overlooked.
  [setup, arithmetic, writing] = @efforts
  not @is_finished() and self != Attempt(@problem, [setup.help, arithmetic.help, writing.help])
}

// With this and `flip_tile`, she can lay any chain of the problem's facts.
pub fn Attempt.add_tile(edit self, fact: Fact) {
  claim if @stage == :setup and @problem.facts.has(fact) {
    @chain == old @chain + [Tile { fact, is_flipped: false }]
  }

  if @stage == :setup and @problem.facts.has(fact) { @chain.push(upright(fact)) }
}

pub fn Attempt.flip_tile(edit self, at: Size) {
  spec laid = old @chain
  claim if @stage == :setup and laid.get(at) is some(tile) {
    @chain == laid[..at] + [Tile { ..tile, is_flipped: not tile.is_flipped }] + laid[at + 1..]
  }

  if @stage == :setup and at < @chain.size { @chain[at].is_flipped = not @chain[at].is_flipped }
}

pub fn Attempt.remove_tile(edit self, at: Size) {
  spec laid = old @chain
  claim if @stage == :setup and at < laid.size { @chain == laid[..at] + laid[at + 1..] }

  if @stage == :setup and at < @chain.size { _ = @chain.remove(at) }
}

// What a check does: with no slip it passes the stage at no cost, and otherwise the slip reaches
// the stage's mark. A check that's out of turn does nothing.
spec fn records(before: Attempt, after: Attempt, stage: Stage, slip: Slip?) -> Bool {
  if before.stage != stage { return after == before }
  (was, now) = (before.effort(stage), after.effort(stage))
  made = slip else return after.stage != stage and after.has_passed(stage) and now == was
  after.stage == stage and now.mark == worse_of(was.mark, made.mark) and now.slips.has(made)
}

// Whether the chain is empty, or has just the tiles that the page lays at her present step of help.
spec fn is_pages_chain(attempt: Attempt) -> Bool {
  chain = attempt.chain
  chain.size == 0
    or is_permutation(chain, as_dealt(attempt))
    or (attempt.help_tiles is some(tiles) and is_permutation(chain, tiles))
}

// A chain is free to check if it's empty, or has all of the page's tiles and no others, in any
// order. One that she has only cut short is hers.
fn Attempt.has_free_chain(self) -> Bool {
  @chain.is_empty()
    or has_same_tiles(@chain, dealt_chain(@problem, @effort(:setup).help))
    or (@help_tiles is some(tiles) and has_same_tiles(@chain, tiles))
}

pub fn Attempt.check_setup(edit self) -> setup.Verdict {
  claim match result {
    :right => records(old self, self, :setup, none)
    :wrong(found) => records(old self, self, :setup, found.slip)
    :unfinished => self == old self
  }

  claim (result == :unfinished) == (is_pages_chain(old self) and not solves(@chain, @problem))
  claim if result is :wrong(found) { found.slip.mark is :mistake | :dangerous }
  claim if old @stage == :setup { @has_passed(:setup) == @problem.is_solved_by(@chain) }
  claim if old @stage == :setup and (old self).effort(:setup).mark != :dangerous {
    (@effort(:setup).mark == :dangerous)
      == (is_thousandfold_slip(@chain, @problem) and not is_pages_chain(old self))
  }

  // If she has done nothing to a problem, checking it can't count against her.
  claim if old @stage == :setup and not (old self).has_work_to_lose() {
    @effort(:setup).mark == :clean
  }

  // The chain that's judged is the one that she laid.
  claim @chain == old @chain

  verdict = setup.judge(@problem, @chain, is_free: @has_free_chain())
  match verdict {
    :right => @record(:setup, none)
    :wrong(found) => @record(:setup, found.slip)
    :unfinished => {}
  }

  verdict
}

pub fn Attempt.check_arithmetic(edit self, working: Working) -> arithmetic.Verdict {
  claim match result {
    :right => records(old self, self, :arithmetic, none)
    :wrong(slip) => records(old self, self, :arithmetic, slip)
    :already_rounded | :undivided => self == old self
  }

  claim (result == :right) == arithmetic.is_right(working, @problem.exact(), @problem.topic.places)
  claim (result == :undivided)
    == (working.form is :fraction and working.number.equals(@problem.exact()))
  claim is_near(working.amount(), @problem.exact())
    or (result is :wrong(slip) and slip.mark is :mistake | :dangerous)
  claim if old @stage == :arithmetic and is_tenfold_off(working.amount(), @problem.exact()) {
    @stage == :arithmetic and @effort(:arithmetic).mark == :dangerous
  }

  // She never gets past the arithmetic without doing the dividing.
  claim if working.form is not :decimal(_) { @stage == old @stage }

  verdict = arithmetic.judge(working, @problem.exact(), @problem.topic.places)
  match verdict {
    :right => @record(:arithmetic, none)
    :wrong(slip) => @record(:arithmetic, slip)
    :already_rounded | :undivided => {}
  }

  verdict
}

// A mostly worked answer has its unit written already.
pub fn Attempt.is_unit_given(self) -> Bool { @effort(:writing).help == :mostly_worked }

pub fn Attempt.check_writing(edit self, answer: Answer) -> writing.Verdict {
  claim match result {
    :right => records(old self, self, :writing, none)
    :wrong(slip) => records(old self, self, :writing, slip)
    :typing_slip => self == old self
  }

  spec asked = old @problem
  spec has_right_unit = not answer.says_cc
    and if answer.unit is none {
      (old self).effort(:writing).help == :mostly_worked
    } else {
      answer.unit == asked.topic.goal.unit and answer.per == asked.topic.goal.per
    }

  spec is_right = has_right_unit
    and answer.numeral.notation == :plain
    and answer.numeral.value.equals(asked.rounded())
  claim if result == :right { is_right }
  claim if is_right and answer.numeral.value.top.value() > 0 { result == :right }
  claim (result == :typing_slip)
    == (has_right_unit and is_typing_slip(answer.numeral, asked.exact(), asked.topic.places))
  claim if result is :wrong(slip) and slip.mark == :near_miss {
    has_right_unit and is_near(answer.numeral.value, asked.exact())
  }

  claim if old @stage == :writing
      and is_tenfold_off(answer.amount_in(@problem.topic.goal), @problem.exact()) {
    @stage == :writing and @effort(:writing).mark == :dangerous
  }

  goal = @problem.topic.goal
  as_shown = if @is_unit_given() and answer.unit is none {
    Answer { ..answer, unit: goal.unit, per: goal.per }
  } else {
    answer
  }

  verdict = writing.judge(as_shown, @problem.exact(), goal, @problem.topic.places)
  match verdict {
    :right => @record(:writing, none)
    :wrong(slip) => @record(:writing, slip)
    :typing_slip => {}
  }

  verdict
}

// A check of any stage but the current one is ignored, since another tab may have moved on.
fn Attempt.record(edit self, stage: Stage, slip: Slip?) {
  proved require stage != :setup or slip is not none or @problem.is_solved_by(@chain)

  if @stage != stage { return }
  if slip is some(made) { @efforts[Int(stage)].note(made) } else { @stage = stage_after(stage) }
}

table stage_after(stage: Stage) -> Stage? {
  :setup      => :arithmetic
  :arithmetic => :writing
  :writing    => none
}

// Gives one more step of help, for this problem only. The step after the last is to do the stage.
pub fn Attempt.ask_for_help(edit self) {
  claim if old @stage is some(asked) {
    (was, now) = ((old self).effort(asked), @effort(asked))
    if was.help == :mostly_worked {
      @has_passed(asked) and now.mark == worse_of(was.mark, :shown) and now.was_shown
    } else {
      @stage == asked
        and now.mark == worse_of(was.mark, :helped)
        and Int(now.help) == Int(was.help) - 1
        and now.was_shown == was.was_shown
    }
  }

  // Help leaves a right chain as it is, and keeps every tile that's right for the route she's on.
  spec laid = old @chain
  spec her_route = nearest_route(old @problem, laid)
  claim if solves(laid, @problem) { @chain == laid }
  claim every tile in laid { @chain.has(tile) or not her_route.has(tile) }

  // She's never blamed for a chain in which help laid every tile, and only those tiles are let off.
  claim if @stage == :setup and every tile in @chain { not laid.has(tile) } { is_pages_chain(self) }
  claim if @stage == :setup and @help_tiles is some(tiles) {
    tiles == her_route[..tiles_given(her_route, @effort(:setup).help)]
  }

  stage = @stage else return
  needs_tiles = stage == :setup and not @problem.is_solved_by(@chain)
  edit effort = @efforts[Int(stage)]
  if effort.help == :mostly_worked {
    effort.lower_to(:shown)
    effort.was_shown = true
    if needs_tiles { @chain = nearest_route(@problem, @chain) }
    @stage = stage_after(stage)
    return
  }

  help = effort.help.more()
  effort.help = help
  effort.lower_to(:helped)
  @help_tiles = none
  if needs_tiles { @give_tiles(help) }
}

// Lays the first tiles of the route that she's on, and keeps any of its others that she had placed.
fn Attempt.give_tiles(edit self, help: Help) {
  proved require @stage == :setup and @effort(:setup).mark != :clean

  route = nearest_route(@problem, @chain)
  count = tiles_given(route, help)
  if count == 0 { return }
  placed = route[count..].filter(tile => @chain.has(tile))
  @chain = route[..count] + placed
  @help_tiles = route[..count]
}
