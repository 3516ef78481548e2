// The main screen: a question, the facts to pick from, and the three stages of the work.
import ../rules/problem { Problem }
import ../session
import ./arithmetic_step { ArithmeticStep }
import ./setup_step { SetupStep }
import ./sources { Sources }
import ./writing_step { WritingStep }

pub view Practice() {
  <div class="practice" key={session.drill.number}>
    <hgroup>
      <p class="eyebrow">"Problem {session.drill.number} · {session.problem.kind.title}"</p>
      <h1 id="question" tabindex="-1">{question(session.problem)}</h1>
    </hgroup>
    <Sources problem={session.problem}/>
    <div class="steps">
      <SetupStep attempt={session.attempt}/>
      <ArithmeticStep attempt={session.attempt}/>
      <WritingStep attempt={session.attempt}/>
    </div>
  </div>
}

fn question(problem: Problem) -> Text {
  name = problem.medicine.title
  match problem.kind {
    :tablets => "How many {name} tablets make one dose?"
    :liquid => "How many mL of {name} make one dose?"
    :injection => "How many mL of {name} do you draw up for one dose?"
    :amount_given => "How many mg of {name} did the patient get?"
    :by_weight => "How many mL of {name} make one dose for this child?"
    :pump => "At how many mL/hr do you set the pump for this {name}?"
    :drip => "At how many drops a minute (gtt/min) should the {name} run?"
    :dose_rate => "How many mL/hr will deliver this dose of {name}?"
  }
}
