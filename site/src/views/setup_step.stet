// The first stage, in which she builds the chain.
import ../rules/attempt { Attempt }
import ../rules/chain { units_left }
import ../rules/support { Help }
import ../session
import ./step { Step }
import ./tiles { Chain }

pub view SetupStep(attempt: Attempt) {
  live help = attempt.effort(:setup).help
  live has_hints = attempt.stage == :setup and @help != :alone

  <Step
    stage={:setup}
    title="Set up the chain"
    check_label="Check the chain"
    on.check={session.check_setup()}
  >
    if @has_hints {
      <p class="prompt">{prompt(@help, not session.gaps.is_empty())}</p>
    }
    <Chain shows_canceling={@has_hints}/>
    if @has_hints {
      <p class="tally" class.matched={attempt.problem.has_goal_units(attempt.chain)} role="status">
        <span>"Units left " <b>{units_left(attempt.chain)}</b></span>
        <span>"You want " <b>{attempt.problem.topic.goal.written()}</b></span>
      </p>
    }
  </Step>
}

table prompt(help: Help, has_gaps: Bool) -> Str {
  :hints         | _     => "Pick facts, and flip them until every unwanted unit is struck out."
  :mostly_worked | true  => "Pick the glowing fact to fill the gap, and flip it if the units don't cancel."
  _              | true  => "The outlines show the units that you need. Find a fact for each one."
  _              | false => "A unit cancels when it's both above and below the line."
}
