// Where a student stands in one topic.
import json { Json }
import ./support { Help, Stage, Standing }

// A due topic stays due until she has finished this many of its problems running with no mark.
pub const rights_to_settle = 2

pub type RightsOwed = Int where 0 <= it <= rights_to_settle

pub data TopicStanding is Json {
  standings: [Standing; 3] = [Standing {}, Standing {}, Standing {}],
  rights_owed: RightsOwed = 0,
}

pub fn TopicStanding.is_due(self) -> Bool { @rights_owed > 0 }
pub fn TopicStanding.standing(self, stage: Stage) -> Standing { @standings[Int(stage)] }

pub fn TopicStanding.steps_of_help(self) -> Int {
  claim result == 9 - Int(@standings[0].help) - Int(@standings[1].help) - Int(@standings[2].help)

  @standings.sum(standing => Int(Help.alone) - Int(standing.help))
}

// A stage is weak if none has more help than it does, and another has less.
pub fn TopicStanding.is_weak(self, stage: Stage) -> Bool {
  level = Int(@standing(stage).help)
  @standings.all(other => Int(other.help) >= level)
    and @standings.any(other => Int(other.help) > level)
}

pub fn TopicStanding.is_from_label_alone(self) -> Bool {
  @standings.all(standing => standing.help == :alone)
}
