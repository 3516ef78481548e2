// What a problem is, and which chains solve it.
import json { Json }
import ./chain { Tile, denominator, net_count, numerator, power_of, value_of }
import ./facts { Fact, conversions }
import ./fraction { Fraction, Places }
import ./medicines { Medicine }
import ./units { Unit }

// The unit that an answer is asked for in.
pub table Goal | unit: Unit | per: Unit? {
  tablets      | :tablet    | none
  volume       | :ml        | none
  mass         | :mg        | none
  pump_rate    | :ml        | some(:hour)
  drip_rate    | :drop      | some(:minute)
}

pub fn Goal.written(self, is_plural: Bool = true) -> Text {
  unit = if is_plural { @unit.plural } else { @unit.symbol }
  if @per is some(per) { "{unit}/{per.symbol}" } else { unit }
}

// How many of the goal's unit there are in one `unit` per `per`, or none if that measures something
// else.
pub fn Goal.size_of(self, unit: Unit?, per: Unit?) -> Fraction? {
  (try conversion(unit, @unit)).times(try conversion(@per, per))
}

// What `number` of `unit` per `per` comes to in the goal's unit.
pub fn Goal.amount_of(self, number: Fraction, unit: Unit?, per: Unit?) -> Fraction {
  if unit == @unit and per == @per { return number }

  // If one unit can't be turned into the other, the number is judged as it stands.
  number.times(@size_of(unit, per) else return number)
}

fn conversion(from: Unit?, to: Unit?) -> Fraction? {
  if from == to { Fraction(1) } else { (try from).in_terms_of(try to) }
}

pub fn Goal.power_of(self, unit: Unit) -> Int {
  if unit == @unit { 1 } else if unit == @per { -1 } else { 0 }
}

// Whether the goal's units are all that a chain leaves. It spells them out again, so that a slip in
// the table above is caught.
spec fn cancels_to(goal: Goal, chain: [Tile]) -> Bool {
  every unit in Unit.all {
    net_count(unit, chain) == match (goal, unit) {
      (:tablets, :tablet) | (:volume | :pump_rate, :ml) | (:mass, :mg) | (:drip_rate, :drop) => 1
      (:pump_rate, :hour) | (:drip_rate, :minute) => -1
      else => 0
    }
  }
}

fn Goal.is_left_by(self, chain: [Tile]) -> Bool {
  claim result == cancels_to(self, chain)

  Unit.all.all(unit => power_of(unit, chain) == @power_of(unit))
}

// The topics, from the easiest. An answer is rounded to `places`.
pub table Topic | title: Str        | goal: Goal | places: Places | container: Unit {
  tablets       | "Tablets"         | :tablets   | 1              | :bottle
  liquid        | "Oral liquids"    | :volume    | 1              | :bottle
  pump          | "Pump rates"      | :pump_rate | 0              | :bag
  injection     | "Injections"      | :volume    | 2              | :vial
  drip          | "Gravity drips"   | :drip_rate | 0              | :bag
  amount_given  | "Amount given"    | :mass      | 2              | :vial
  by_weight     | "Doses by weight" | :volume    | 1              | :bottle
  dose_rate     | "Dose rates"      | :pump_rate | 1              | :bag
}

pub Topic is Json

pub fn Topic.asks_for_one_dose(self) -> Bool {
  self is :tablets | :liquid | :injection | :by_weight
}

// Every one of the facts is true, and `solution` is one of the chains that solve it. A saved
// problem that breaks one of these claims can't be read, so it's never put in front of her.
pub type Problem {
  pub readonly topic: Topic,
  pub readonly medicine: Medicine,
  pub readonly facts: List<Fact>,
  pub readonly solution: List<Tile>,
}
  // allow(slow-guard): A problem has about ten facts.
  claim uses_only(@facts, @solution)
  claim @topic.goal.is_left_by(@solution)
  claim has_true_conversions(@facts)

pub Problem is Json { topic as "kind" }

pub spec fn uses_only(facts: [Fact], chain: [Tile]) -> Bool {
  every tile in chain { facts.has(tile.fact) }
}

spec fn has_true_conversions(facts: [Fact]) -> Bool {
  every fact in facts { fact.role.source != :card or conversions.has(fact) }
}

// Returns none unless `solution` really is one.
pub fn Problem.new(
  topic: Topic,
  medicine: Medicine,
  facts: List<Fact>,
  solution: List<Tile>,
) -> Problem? {
  claim (result is not none)
    == (uses_only(facts, solution)
      and cancels_to(topic.goal, solution)
      and has_true_conversions(facts))
  claim if result is some(problem) { problem.topic == topic }

  if facts.any(fact => fact.role.source == :card and not conversions.has(fact)) { return none }
  if solution.any(tile => not facts.has(tile.fact)) { return none }
  if not topic.goal.is_left_by(solution) { return none }
  Problem { topic, medicine, facts, solution }
}

// So "Show me" always has a chain to lay that would be accepted.
pub proof fn solution_solves(problem: Problem) { claim problem.is_solved_by(problem.solution) }

pub fn Problem.exact(self) -> Fraction {
  claim result.top.value() == numerator(@solution)
  claim result.bottom.value() == denominator(@solution)

  value_of(@solution)
}

pub fn Problem.rounded(self) -> Fraction {
  spec exact = @exact()
  claim result.bottom.value() == 10.power(@topic.places)
  claim -exact.bottom.value()
    < 2 * (result.against(exact) - exact.against(result))
    <= exact.bottom.value()

  @exact().rounded(@topic.places)
}

pub fn Problem.answer_unit(self) -> Text {
  @topic.goal.written(is_plural: Fraction(1).is_below(@rounded()))
}

pub fn Problem.answer(self) -> Text { "{@rounded().written()} {@answer_unit()}" }

pub spec fn solves(chain: [Tile], problem: Problem) -> Bool {
  solution = problem.solution
  has_true_facts = uses_only(problem.facts, chain)
  has_right_unit = cancels_to(problem.topic.goal, chain)
  has_right_quantity =
    numerator(chain) * denominator(solution) == numerator(solution) * denominator(chain)
  has_true_facts and has_right_unit and has_right_quantity
}

pub fn Problem.is_solved_by(self, chain: [Tile]) -> Bool {
  claim result == solves(chain, self)

  chain.all(tile => @facts.has(tile.fact))
    and @has_goal_units(chain)
    and value_of(chain).equals(@exact())
}

pub fn Problem.has_goal_units(self, chain: [Tile]) -> Bool { @topic.goal.is_left_by(chain) }
