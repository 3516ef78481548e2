// The main screen: a question, the facts to pick from, and the three stages of the work.
import ../rules/problem { Problem, Topic }
import ../session
import ./arithmetic_step { ArithmeticStep }
import ./debrief { Debrief }
import ./setup_step { SetupStep }
import ./sources { Sources }
import ./writing_step { WritingStep }

pub view Practice() {
  <div class="practice">
    <header>
      <hgroup>
        <p class="eyebrow">
          "Problem {session.drill.number} · {session.problem.topic.title}"
          if session.drill.is_review { " · " <span class="review">"Review"</span> }
        </p>
        <h1 id="question" tabindex="-1">{question(session.problem)}</h1>
      </hgroup>
      <div class="controls">
        <TopicPicker/>
        <button disabled={session.attempt.is_finished()} on.click={next_problem()}>"Skip"</button>
        <p id="topic-notice" role="status">
          if session.drill.is_topic_waiting {
            <span>"Your chosen topic starts with the next problem."</span>
          }
        </p>
      </div>
    </header>
    <Sources problem={session.problem}/>
    <div class="steps" key={session.drill.number}>
      <SetupStep attempt={session.attempt}/>
      // These keys empty a step's field whenever its turn comes again.
      <ArithmeticStep attempt={session.attempt} key={session.attempt.has_passed(:setup)}/>
      <WritingStep attempt={session.attempt} key={session.attempt.has_passed(:arithmetic)}/>
      if session.attempt.is_finished() { <Debrief on.next={next_problem()}/> }
    </div>
  </div>
}

fn next_problem() {
  session.move_on()
  Window.focus("question")
}

view TopicPicker() {
  <select
    aria-label="Topic"
    value={Text(session.drill.chosen_topic?.name else "mix")}
    on.change={session.choose_topic(Topic.from_name(value))}
  >
    <option value="mix">"A mix of topics"</option>
    for topic in Topic.all { <option value={topic.name}>{topic.title}</option> }
  </select>
}

fn question(problem: Problem) -> Text {
  name = problem.medicine.title
  match problem.topic {
    :tablets => "How many {name} tablets make one dose?"
    :liquid => "How many mL of {name} make one dose?"
    :injection => "How many mL of {name} do you draw up for one dose?"
    :amount_given => "How many mg of {name} did the patient get?"
    :by_weight => "How many mL of {name} make one dose for this child?"
    :pump => "At how many mL/hr do you set the pump for this {name}?"
    :drip => "At how many drops a minute (gtt/min) should the {name} run?"
    :dose_rate => "How many mL/hr will deliver this dose of {name}?"
  }
}
