// The progress screen: where each topic stands, which slips keep coming up, and recent problems.
import fields
import extra/data_table
import widgets/dialog
import ../rules/problem { Topic }
import ../rules/progress { Outcome, Progress }
import ../rules/support { Help, Stage }
import ../rules/topic_standing { TopicStanding }
import ../session
import ./debrief { Dangers, outlook }

pub view Report(progress: Progress, on.practice: Topic) {
  <div class="report">
    <hgroup>
      <p class="eyebrow">"{progress.finished.with_noun("problem", "problems")} finished"</p>
      <h1>{headline(progress)}</h1>
    </hgroup>
    <Topics progress={progress} on.practice={on.practice(value)}/>
    <SlipCounts progress={progress}/>
    <History outcomes={progress.history}/>
    <button on.click={start_over()}>"Start over"</button>
  </div>
}

fn headline(progress: Progress) -> Text {
  if progress.neediest() is some(topic) { return "Your top topic to review is {topic.title}." }
  count = progress.topics.count(own => own.is_from_label_alone())
  "You work {count} of {Topic.all.size} topics from the label alone."
}

action start_over() {
  skip if running

  detail = "Your progress will be erased, and every stage will be mostly worked again."
  if await dialog.confirm(
    "Start over?",
    detail: detail,
    accept: "Erase my progress",
    is_destructive: true,
  ) {
    session.start_over()
  }
}

data TopicRow { topic: Topic, title: Text }
TopicRow is fields.Fields

view Topics(progress: Progress, on.practice: Topic) {
  live stages = Stage.all.map(stage => {
    data_table.column(stage.name, stage.title, sortable: false, has_data: false)
  })

  live columns = [data_table.column("title", "Topic", sortable: false)]
    + @stages
    + [data_table.actions_column("Choose a topic", width: 110)]
  live rows = Topic.all.map(topic => TopicRow { topic, title: topic.title })
  live table = data_table.table(@rows, row => row.title, @columns)

  <section class="sheet topics">
    <h2>"Your help in each topic"</h2>
    <Dangers progress={progress}/>
    <data_table.Table table={@table} label="Topics">
      view cell(row, field) {
        own = progress.in_topic(row.topic)
        if Stage.from_name(field) is some(stage) {
          <Ladder stage={stage} own={own}/>
        } else if field == "actions" {
          <button aria-label="Practice {row.title}" on.click={on.practice(row.topic)}>
            "Practice"
          </button>
        } else {
          <div class="topic" class.due={own.is_due()}>
            <strong>{row.title}</strong>
            if own.is_due() { <span class="badge primary">"Due"</span> }
          </div>
        }
      }
    </data_table.Table>
  </section>
}

view Ladder(stage: Stage, own: TopicStanding) {
  standing = own.standing(stage)

  <div class="ladder">
    <div class="rungs">
      for help in Help.all { <i class.reached={Int(help) <= Int(standing.help)}></i> }
    </div>
    <b>{standing.help.title}</b>
    if own.is_weak(stage) { <span class="badge warning">"Your focus"</span> }
    <small class="prompt">{outlook(standing)}</small>
  </div>
}

view SlipCounts(progress: Progress) {
  counts = progress.slip_counts()
  total = progress.history.size

  <section class="sheet">
    <h2>"What trips you up"</h2>
    if counts.is_empty() {
      <p class="prompt">"Nothing lately. Slips in your recent problems are counted here."</p>
    }
    for (slip, count) in counts key slip {
      <div class="slip" data-mark={slip.mark}>
        <b>{slip.title}</b>
        <div class="track"><div style.width="{100 * count / total}%"></div></div>
        <span>"in {count} of {total}"</span>
      </div>
    }
  </section>
}

data HistoryRow { number: Int, topic: Text, medicine: Text, answer: Text, slips: Text }
HistoryRow is fields.Fields

fn row_for(outcome: Outcome) -> HistoryRow {
  titles =
    outcome.slips.map(slip => Text(slip.title)) + outcome.requests.map(mark => Text(mark.title))
  HistoryRow {
    number: outcome.number,
    topic: outcome.topic.title,
    medicine: outcome.medicine.title,
    answer: outcome.answer else "Not finished",
    slips: if titles.is_empty() { "None" } else { titles.join(", ") },
  }
}

view History(outcomes: List<Outcome>) {
  live columns = [
    data_table.column("number", "Problem"),
    data_table.column("topic", "Topic"),
    data_table.column("medicine", "Medicine"),
    data_table.column("answer", "Answer", sortable: false),
    data_table.column("slips", "Slips and help"),
  ]
  live rows = outcomes.map(row_for)
  live table = data_table.table(@rows, row => "{row.number}", @columns)

  <section class="sheet history">
    <h2>"Recent problems"</h2>
    <data_table.Table
      table={@table}
      label="Recent problems"
      empty="Finish a problem, and it will be listed here."
    />
  </section>
}
