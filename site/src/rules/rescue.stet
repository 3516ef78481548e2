// Reads saved work, and rescues her progress from a save whose problem is damaged.
import json { Json }
import ./drill { Drill, next_drill }
import ./problem { Topic }
import ./progress { Progress }

// What's left of saved work without its problem.
data Remains { before: Progress, chosen_topic: Topic?, number: Int }

Remains is Json {
  is_saved = true
  chosen_topic as "topic"
}

// A saved problem that's refused is skipped, marks and all, so that it doesn't cost her the rest.
pub fn read_saved(text: Str) -> Drill? {
  if json.try_decode<Drill>(text) is some(drill) { return drill }
  Remains { before, chosen_topic, number } = try json.try_decode<Remains>(text)
  var progress = before
  if saved_topic(text) is some(topic) { progress.queue = progress.queue.with_at_back(topic) }

  // The seed is fixed, since the same text is read again when she makes her first change.
  next_drill(progress, chosen_topic, try number.checked_add(1), number)
}

// A refused problem still counts as dealt, if its topic can be read.
fn saved_topic(text: Str) -> Topic? {
  saved = json.parse(text) catch _ { return none }
  Topic.from_name(try saved.at("attempt").at("problem").at("kind").as_text())
}
