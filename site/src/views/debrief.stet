// After a problem, this says what becomes of each stage's help in its topic.
import icons { Icon }
import ../rules/progress { Progress }
import ../rules/support { Stage, Standing, streak_to_advance }
import ../session

pub view Debrief(on.next) {
  topic = session.problem.topic

  <section class="sheet debrief" aria-labelledby="debrief-title">
    <h2 id="debrief-title">"Your help in {topic.title}"</h2>
    <dl>
      for stage in Stage.all {
        before = session.drill.before.in_topic(topic).standing(stage)
        after = session.progress.in_topic(topic).standing(stage)
        <div class.advanced={Int(after.help) > Int(before.help)}>
          <dt class="eyebrow">{stage.title}</dt>
          <dd><b>{after.help.title}</b><small>{news(before, after)}</small></dd>
        </div>
      }
    </dl>
    <Dangers progress={session.progress}/>
    <button class="primary" autofocus on.click={on.next()}>
      "Next problem"<Icon name={icons.arrow_right}/>
    </button>
  </section>
}

// A topic's own help isn't all that she'll be dealt while a dangerous error is following her.
pub view Dangers(progress: Progress) {
  for stage in Stage.all.filter(stage => progress.is_followed_by_danger(stage)) {
    <p class="following">
      "After a dangerous error, the {stage.name} is mostly worked in every topic until you pass it yourself in a later problem without another. “Show me” doesn't end that."
    </p>
  }
}

fn news(before: Standing, after: Standing) -> Text {
  if Int(after.help) > Int(before.help) { return "You need less help now" }
  if Int(after.help) < Int(before.help) { return "Help is back for a while" }
  outlook(after)
}

pub fn outlook(standing: Standing) -> Text {
  if standing.help == :alone { return "No help left to remove" }
  "{streak_to_advance - standing.streak} more right to move up"
}
