// The last stage, in which she rounds the result and writes it as she would on a chart.
import ../rules/attempt { Attempt }
import ../rules/feedback { rounding_rule }
import ../rules/problem { Problem }
import ../rules/worked { bracket_of }
import ../session
import ./dose_picture { DosePicture }
import ./step { Step }

pub view WritingStep(attempt: Attempt) {
  var typed = ""
  live help = attempt.effort(:writing).help

  <Step
    stage={:writing}
    title="Write the answer"
    check_label="Check the answer"
    on.check={session.check_writing(@typed)}
  >
    if attempt.is_finished() {
      <div class="outcome">
        <p class="answer">{attempt.problem.answer()}</p>
        <DosePicture problem={attempt.problem}/>
      </div>
    } else {
      <p class="prompt">
        <b>{rounding_rule(attempt.problem.topic)}</b>
        if not attempt.is_unit_given() { " Write it with its unit, as you would on a chart." }
      </p>
      if @help is :mostly_worked | :partly_worked {
        <Ruler problem={attempt.problem} gives_direction={@help == :mostly_worked}/>
      }
      <div class="entry">
        <input
          aria-label="Your answer"
          autocomplete="off"
          autocapitalize="off"
          spellcheck="false"
          maxlength="30"
          autofocus
          value={edit @typed}
        />
        if attempt.is_unit_given() {
          <span class="given-unit">{attempt.problem.topic.goal.written()}</span>
        }
        if @help != :alone { <Reminders/> }
      </div>
    }
  </Step>
}

// A number line between the two numbers that the result could round to.
view Ruler(problem: Problem, gives_direction: Bool) {
  if bracket_of(problem.exact(), problem.topic.places) is some(bracket) {
    <div class="ruler">
      <b class="pointer" style.left="{bracket.percent}%">{problem.exact().written()}</b>
      <span>{bracket.low.written()}</span>
      <small>"halfway"</small>
      <span>{bracket.high.written()}</span>
    </div>
    if gives_direction {
      <p class="prompt direction">
        if bracket.percent < 50 {
          "It's short of halfway, so it rounds down."
        } else {
          "It's halfway or beyond, so it rounds up."
        }
      </p>
    }
  } else {
    <p class="prompt direction">"It comes out exactly, so there's nothing to round."</p>
  }
}

view Reminders() {
  <ul class="reminders">
    <li>"Lead with a zero: " <b>"0.7"</b> ", never " <b class="unsafe">".7"</b></li>
    <li>"Don't trail one: " <b>"7"</b> ", never " <b class="unsafe">"7.0"</b></li>
  </ul>
}
