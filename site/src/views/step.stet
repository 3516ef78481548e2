// The frame that all three stages share: a heading, the feedback and the buttons.
import icons { Icon }
import ../rules/feedback { Feedback }
import ../rules/slips { Mark }
import ../rules/support { Help, Stage }
import ../session

pub view Step(stage: Stage, title: Str, check_label: Str, children: view(), on.check) {
  live is_current = session.attempt.stage == stage
  live has_passed = session.attempt.has_passed(stage)
  live effort = session.attempt.effort(stage)

  <form
    class="sheet step step-{stage.name}"
    class.current={@is_current}
    class.passed={@has_passed}
    aria-label={title}
    on.submit={on.check()}
  >
    <header>
      <span class="count" aria-hidden="true">
        if @has_passed { <Icon name={icons.check}/> } else { "{Int(stage) + 1}" }
      </span>
      <h2>{title}</h2>
      if @has_passed { <MarkBadge mark={@effort.mark}/> } else { <HelpGauge help={@effort.help}/> }
    </header>
    if session.drill.has_extra_help(stage) {
      <p class="reason">
        "The {stage.name} has more help because of an earlier dangerous error. That lasts, in every topic, until you pass this stage yourself without another. “Show me” doesn't end it."
      </p>
    }
    if @is_current or @has_passed { children() }
    if @has_passed and not @effort.slips.is_empty() {
      <p class="mended">
        "On the way: {@effort.slips.map(slip => slip.title.lower_ascii()).join(", ")}."
      </p>
    }
    if @is_current {
      if session.last_feedback is some(feedback) { <Note feedback={feedback}/> }
      <div class="row">
        <button class="primary">{check_label}</button>
        <button type="button" class="ghost" on.click={session.ask_for_help()}>
          <Icon name={icons.life_buoy}/>
          if @effort.help == :mostly_worked { "Show me" } else { "More help" }
        </button>
      </div>
    }
  </form>
}

view Note(feedback: Feedback) {
  task bring_into_view { Window.scroll_into_view("feedback") }

  <div id="feedback" class="note" role="alert" data-mark={feedback.slip?.mark}>
    if feedback.slip is some(slip) {
      <div class="row"><strong>{slip.title}</strong><MarkBadge mark={slip.mark}/></div>
    }
    <p>{feedback.text}</p>
  </div>
}

// The gauge has a bar for each step of help that's left.
view HelpGauge(help: Help) {
  <span class="gauge">
    {help.title}
    for level in reverse 0..Int(Help.alone) { <i class.lit={level >= Int(help)}></i> }
  </span>
}

pub view MarkBadge(mark: Mark) { <span class="badge {tone(mark)}">{mark.title}</span> }

pub table tone(mark: Mark) -> Literal {
  :clean                          => "success"
  :near_miss or :helped or :shown => "primary"
  :mistake                        => "warning"
  :dangerous                      => "danger"
}
