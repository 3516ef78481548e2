// The drill, which is saved at every change so that a problem can be picked up after a shift.
import storage
import ./rules/chain { Tile }
import ./rules/drill { Drill }
import ./rules/facts { Fact }
import ./rules/routes { missing_from, nearest_route }

live saved = storage.slot("drill", Drill())

pub live drill = @saved.value
pub live attempt = @drill.attempt
pub live problem = @attempt.problem

// A partly worked chain outlines the tiles that it still needs.
pub live gaps: List<Tile> = if @attempt.effort(:setup).help is :mostly_worked | :partly_worked {
  missing_from(@attempt.chain, nearest_route(@problem, @attempt.chain))
} else {
  []
}

pub fn add_tile(fact: Fact) { @saved.change(it => it.attempt.add_tile(fact)) }
pub fn flip_tile(at: Size) { @saved.change(it => it.attempt.flip_tile(at)) }
pub fn remove_tile(at: Size) { @saved.change(it => it.attempt.remove_tile(at)) }
