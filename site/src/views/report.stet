// The progress screen: where each stage stands, which slips keep coming up, and recent problems.
import fields
import extra/data_table
import widgets/dialog
import ../rules/drill { Outcome, Progress }
import ../rules/support { Help, Stage }
import ../session
import ./debrief { outlook }

pub view Report(progress: Progress) {
  <div class="report">
    <hgroup>
      <p class="eyebrow">"{progress.finished.with_noun("problem", "problems")} finished"</p>
      <h1>{headline(progress)}</h1>
    </hgroup>
    <div class="ladders">
      for stage in Stage.all { <Ladder stage={stage} progress={progress}/> }
    </div>
    <SlipCounts progress={progress}/>
    <History outcomes={progress.history}/>
    <button on.click={start_over()}>"Start over"</button>
  </div>
}

fn headline(progress: Progress) -> Text {
  weak = Stage.all.filter(stage => progress.is_weak(stage)).map(stage => Text(stage.name))
  if not weak.is_empty() {
    return "You're getting the most help with {weak.join(" and ")}."
  }

  if progress.standing(:setup).help == :alone { return "You're working from the label alone." }
  "All three stages are level."
}

action start_over() {
  skip if running

  detail = "Your progress will be erased, and every stage will be mostly worked again."
  if await dialog.confirm(
    "Start over?",
    detail: detail,
    accept: "Erase my progress",
    is_destructive: true,
  ) {
    session.start_over()
  }
}

view Ladder(stage: Stage, progress: Progress) {
  standing = progress.standing(stage)

  <section class="sheet">
    <h2>
      {stage.title} if progress.is_weak(stage) { <span class="badge warning">"Your focus"</span> }
    </h2>
    <ol>
      for help in Help.all {
        <li
          class.reached={Int(help) <= Int(standing.help)}
          aria-current={if help == standing.help { "step" }}
        >
          {help.title}
        </li>
      }
    </ol>
    <p class="prompt">{outlook(standing)}</p>
  </section>
}

view SlipCounts(progress: Progress) {
  counts = progress.slip_counts()
  total = progress.history.size

  <section class="sheet">
    <h2>"What trips you up"</h2>
    if counts.is_empty() {
      <p class="prompt">"Nothing lately. Slips in your recent problems are counted here."</p>
    }
    for (slip, count) in counts key slip {
      <div class="slip" data-mark={slip.mark}>
        <b>{slip.title}</b>
        <div class="track"><div style.width="{100 * count / total}%"></div></div>
        <span>"in {count} of {total}"</span>
      </div>
    }
  </section>
}

data HistoryRow { number: Int, topic: Text, medicine: Text, answer: Text, slips: Text }
HistoryRow is fields.Fields

fn row_for(outcome: Outcome) -> HistoryRow {
  titles = outcome.slips.map(slip => Text(slip.title))
  HistoryRow {
    number: outcome.number,
    topic: outcome.kind.title,
    medicine: outcome.medicine.title,
    answer: outcome.answer else "Not finished",
    slips: if titles.is_empty() { "None" } else { titles.join(", ") },
  }
}

view History(outcomes: List<Outcome>) {
  live columns = [
    data_table.column("number", "Problem"),
    data_table.column("topic", "Topic"),
    data_table.column("medicine", "Medicine"),
    data_table.column("answer", "Answer", sortable: false),
    data_table.column("slips", "Slips"),
  ]
  live rows = outcomes.map(row_for)
  live table = data_table.table(@rows, row => "{row.number}", @columns)

  <section class="sheet">
    <h2>"Recent problems"</h2>
    <data_table.Table
      table={@table}
      label="Recent problems"
      empty="Finish a problem, and it will be listed here."
    />
  </section>
}
