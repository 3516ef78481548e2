// The drill, which is saved at every change so that a problem can be picked up after a shift.
import storage
import ./rules/drill { Drill }
import ./rules/facts { Fact }

live saved = storage.slot("drill", Drill())

pub live drill = @saved.value
pub live attempt = @drill.attempt
pub live problem = @attempt.problem

pub fn add_tile(fact: Fact) { @saved.change(it => it.attempt.add_tile(fact)) }
