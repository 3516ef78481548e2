// Makes up problems.
import random { Rng }
import ./chain { Tile, flipped, upright }
import ./facts { Amount, Fact, Quantity, conversions, grams, hours, kilograms, liters, milligrams }
import ./fraction { Fraction }
import ./medicines { Medicine }
import ./problem { Problem, Topic }
import ./units { Unit }

// A solution, and the facts that are printed beside it but that it doesn't use.
data Draft { solution: List<Tile>, others: List<Fact> }

pub fn generate(topic: Topic, seed: Int) -> Problem {
  claim result.topic == topic

  var rng = random.new(seed)
  medicine = pick(edit rng, Medicine.all)
  loop {
    Draft { solution, others } = draft(topic, edit rng)
    printed = solution.map(tile => tile.fact).filter(fact => fact.role.source != :card) + others

    // Sorting hides which of the facts came from the solution.
    facts = printed.sorted_by(fact => Int(fact.role)) + copy conversions
    problem = Problem(topic, medicine, facts, solution) else panic("a draft's solution solves it")
    (least, most) = plausible_answers(topic)
    if not problem.exact().is_below(least) and problem.exact().is_below(most) { return problem }
  }
}

// An answer is one that a nurse could measure, and is large enough that rounding barely changes it.
table plausible_answers(topic: Topic) -> (Fraction, Fraction) {
  :tablets              => (Fraction(1, 2), Fraction(4))
  :liquid or :by_weight => (Fraction(1), Fraction(20))
  :injection            => (Fraction(1, 5), Fraction(1))
  :amount_given         => (Fraction(1, 10), Fraction(1000))
  :pump                 => (Fraction(20), Fraction(300))
  :drip                 => (Fraction(10), Fraction(100))
  :dose_rate            => (Fraction(3), Fraction(100))
}

fn draft(topic: Topic, edit rng: Rng) -> Draft {
  match topic {
    :tablets => tablets(edit rng)
    :liquid => liquid(edit rng)
    :injection => injection(edit rng)
    :amount_given => amount_given(edit rng)
    :by_weight => by_weight(edit rng)
    :pump => timed_bag(edit rng, is_by_gravity: false)
    :drip => timed_bag(edit rng, is_by_gravity: true)
    :dose_rate => dose_rate(edit rng)
  }
}

fn tablets(edit rng: Rng) -> Draft {
  unit = pick<Unit>(edit rng, [:mg, :mcg])
  each = pick<Amount>(edit rng, [40, 50, 80, 150, 200, 250, 300, 400])
  halves = pick(edit rng, [1, 3, 4, 5, 6])
  strength = Fact(:strength, Quantity(each, unit), Quantity(1, :tablet))
  count = Quantity(pick<Amount>(edit rng, [28, 30, 60, 90]), :tablet)
  Draft {
    solution: order(edit rng, Amount.units(each.units * halves / 2), unit) + [flipped(strength)],
    others: [Fact(:contents, count, Quantity(1, :bottle)), frequency(edit rng), adult(edit rng)],
  }
}

fn liquid(edit rng: Rng) -> Draft {
  each = pick<Amount>(edit rng, [75, 120, 125, 150, 200, 250, 350, 400])
  strength = Fact(:strength, Quantity(each, :mg), Quantity(5, :ml))
  bottle = container(strength, pick(edit rng, [100, 150, 200]), :bottle)
  Draft {
    solution: order(edit rng, Amount(25 * rng.between(4, 30)), :mg) + [flipped(strength)],
    others: bottle + [frequency(edit rng), adult(edit rng)],
  }
}

fn injection(edit rng: Rng) -> Draft {
  unit = pick<Unit>(edit rng, [:mg, :mcg])
  each = pick<Amount>(edit rng, [300, 350, 400, 450, 600, 750])
  strength = Fact(:strength, Quantity(each, unit), Quantity(2, :ml))
  vial = container(strength, pick(edit rng, [4, 10, 20]), :vial)
  Draft {
    solution: order(edit rng, Amount(5 * rng.between(8, 70)), unit) + [flipped(strength)],
    others: vial + [frequency(edit rng), adult(edit rng)],
  }
}

// This topic reads the strength the other way up, so that flipping it can't become a reflex.
fn amount_given(edit rng: Rng) -> Draft {
  given = Fact(:given, Quantity(Amount.units(100 * rng.between(6, 38)), :ml))
  each = pick<Amount>(edit rng, [125, 250, 350, 400, 750])
  strength = Fact(:strength, Quantity(each, :mcg), Quantity(pick<Amount>(edit rng, [2, 5]), :ml))
  Draft {
    solution: [upright(given), upright(strength), upright(milligrams)],
    others: container(strength, pick(edit rng, [10, 20]), :vial) + [adult(edit rng)],
  }
}

fn by_weight(edit rng: Rng) -> Draft {
  per_kg = pick<Amount>(edit rng, [4, 6, 7.5, 10, 12, 15])
  dose = Fact(:dose, Quantity(per_kg, :mg), Quantity(1, :kg))
  each = pick<Amount>(edit rng, [100, 125, 160, 200, 250])
  strength = Fact(:strength, Quantity(each, :mg), Quantity(5, :ml))
  Draft {
    solution: [upright(dose)] + weigh(edit rng, 11, 38) + [flipped(strength)],
    others: container(strength, pick(edit rng, [100, 150]), :bottle) + [frequency(edit rng)],
  }
}

// The same order can run on a pump or by gravity, and only gravity needs the tubing's drop factor.
fn timed_bag(edit rng: Rng, is_by_gravity: Bool = false) -> Draft {
  volume = pick<Amount>(edit rng, [50, 100, 250, 500, 1000])
  is_in_minutes = volume <= 100
  time = if is_in_minutes {
    Quantity(pick<Amount>(edit rng, [20, 30, 40, 45, 90]), :minute)
  } else {
    Quantity(pick<Amount>(edit rng, [2, 3, 4, 6, 8, 12]), :hour)
  }

  tubing =
    Fact(:tubing, Quantity(pick<Amount>(edit rng, [10, 15, 20, 60]), :drop), Quantity(1, :ml))
  total = Fact(:total, Quantity(pick<Amount>(edit rng, [200, 400, 750]), :mg), Quantity(1, :bag))
  var solution = [upright(Fact(:infusion, Quantity(1, :bag), time))] + bag(volume)
  var others: List<Fact> = [total, adult(edit rng)]
  if is_by_gravity {
    solution.push(upright(tubing))
    if not is_in_minutes { solution.push(upright(hours)) }
  } else {
    others.push(tubing)
    if is_in_minutes { solution.push(flipped(hours)) }
  }

  Draft { solution, others }
}

fn dose_rate(edit rng: Rng) -> Draft {
  volume = Quantity(pick<Amount>(edit rng, [250, 500]), :ml)
  strength = Fact(:strength, Quantity(pick<Amount>(edit rng, [150, 200, 400, 800]), :mg), volume)
  others: List<Fact> = [Fact(:contents, volume, Quantity(1, :bag))]
  if rng.chance(0.4) {
    hourly = Fact(:dose, Quantity(Amount(rng.between(5, 40)), :mg), Quantity(1, :hour))
    return Draft {
      solution: [upright(hourly), flipped(strength)],
      others: others + [adult(edit rng)],
    }
  }

  per_kg_per_minute = Quantity { amount: 1, units: [:kg, :minute] }
  dose = Fact(:dose, Quantity(Amount(rng.between(2, 9)), :mcg), per_kg_per_minute)
  to_pump_rate: List<Tile> = [upright(milligrams), flipped(strength), flipped(hours)]
  Draft { solution: [upright(dose)] + weigh(edit rng, 50, 100) + to_pump_rate, others }
}

// The tiles that give a dose in the label's unit. More often than not, it's ordered in a larger
// one.
fn order(edit rng: Rng, amount: Amount, unit: Unit) -> List<Tile> {
  if rng.chance(0.35) { return [upright(Fact(:dose, Quantity(amount, unit)))] }
  conversion = if unit == :mg { grams } else { milligrams }
  larger = Quantity { ..conversion.top, amount: Amount.units(amount.units / 1000) }
  [upright(Fact(:dose, larger)), flipped(conversion)]
}

// The tiles that give a weight in kg. Half the time, it's charted in pounds.
fn weigh(edit rng: Rng, least_kg: Int, most_kg: Int) -> List<Tile> {
  kg = rng.between(least_kg, most_kg)
  if rng.chance(0.5) { return [upright(Fact(:weight, Quantity(Amount(kg), :kg)))] }
  [upright(Fact(:weight, Quantity(Amount(kg * 22 / 10), :lb))), upright(kilograms)]
}

// The tiles that give a bag's volume in mL.
fn bag(ml: Amount) -> List<Tile> {
  if ml != 1000 {
    return [upright(Fact(:contents, Quantity(ml, :ml), Quantity(1, :bag)))]
  }

  [upright(Fact(:contents, Quantity(1, :liter), Quantity(1, :bag))), flipped(liters)]
}

// A container's volume and total agree with its strength, so they're another route to the answer.
fn container(strength: Fact, ml: Int, unit: Unit) -> List<Fact> {
  total = Amount.units(strength.top.thousandths() * ml * 1000 / strength.bottom.thousandths())
  [
    Fact(:contents, Quantity(Amount(ml), :ml), Quantity(1, unit)),
    Fact(:total, Quantity { ..strength.top, amount: total }, Quantity(1, unit)),
  ]
}

fn frequency(edit rng: Rng) -> Fact {
  Fact(:frequency, Quantity(1, :dose), Quantity(pick<Amount>(edit rng, [4, 6, 8, 12]), :hour))
}

fn adult(edit rng: Rng) -> Fact { Fact(:weight, Quantity(Amount(rng.between(51, 99)), :kg)) }

fn pick<T: Copy>(edit rng: Rng, choices: [T]) -> T { choices[rng.below(choices.size)] }
