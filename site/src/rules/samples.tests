// Problems that were worked out by hand, for other tests to share.
import ./chain { Tile, flipped, upright }
import ./facts { Fact, Quantity, conversions, grams, hours, kilograms, liters, milligrams }
import ./problem { Problem, Topic }

pub const dose = Fact(:dose, Quantity(0.37, :g))
pub const weight = Fact(:weight, Quantity(70, :kg))
pub const strength = Fact(:strength, Quantity(150, :mg), Quantity(1, :ml))
pub const contents = Fact(:contents, Quantity(100, :ml), Quantity(1, :bottle))
pub const total = Fact(:total, Quantity(15, :g), Quantity(1, :bottle))

// 370 mg ÷ 150 mg/mL is 2.4666… mL, which rounds to 2.5.
pub fn liquid() -> Problem {
  facts = [dose, weight, strength, contents, total] + conversions
  solution = [upright(dose), flipped(grams), flipped(strength)]
  Problem(:liquid, :quibblewisp, facts, solution) else panic("that doesn't solve it")
}

// 450 mg at 350 mg per 5 mL is 45/7 mL, which rounds to 6.4.
pub fn sevenths() -> Problem {
  syrup = Fact(:strength, Quantity(350, :mg), Quantity(5, :ml))
  solved_by(:liquid, [upright(Fact(:dose, Quantity(450, :mg))), flipped(syrup)])
}

// 2.3 mL at 350 mcg per 2 mL is 0.4025 mg, which rounds to 0.4.
pub fn amount_given() -> Problem {
  given = Fact(:given, Quantity(2.3, :ml))
  ampule = Fact(:strength, Quantity(350, :mcg), Quantity(2, :ml))
  solution = [upright(given), upright(ampule), upright(milligrams)]
  Problem(:amount_given, :noodlewick, [given, ampule] + conversions, solution)
    else panic("that doesn't solve it")
}

pub const infusion = Fact(:infusion, Quantity(1, :bag), Quantity(8, :hour))
pub const tubing = Fact(:tubing, Quantity(20, :drop), Quantity(1, :ml))
pub const bag = Fact(:contents, Quantity(1, :liter), Quantity(1, :bag))

// 20,000 drops in 480 minutes is 41.666… gtt/min, which rounds to 42.
pub fn drip() -> Problem {
  facts = [infusion, tubing, bag, weight] + conversions
  solution = [upright(infusion), upright(bag), flipped(liters), upright(hours), upright(tubing)]
  Problem(:drip, :snorkelfen, facts, solution) else panic("that doesn't solve it")
}

// A liter in 8 hours is 125 mL/hr.
pub fn pump() -> Problem {
  facts = [infusion, tubing, bag, weight] + conversions
  solution = [upright(infusion), upright(bag), flipped(liters)]
  Problem(:pump, :snorkelfen, facts, solution) else panic("that doesn't solve it")
}

pub const rate = Fact(:dose, Quantity(5, :mcg), Quantity { amount: 1, units: [:kg, :minute] })
pub const pounds = Fact(:weight, Quantity(176, :lb))
const mixture = Fact(:strength, Quantity(400, :mg), Quantity(250, :ml))

// 5 mcg/kg/min for 80 kg is 24 mg/hr, and at 1.6 mg/mL that's 15 mL/hr.
pub fn dose_rate() -> Problem {
  facts = [rate, pounds, mixture] + conversions
  solution = [
    upright(rate),
    upright(pounds),
    upright(kilograms),
    upright(milligrams),
    flipped(mixture),
    flipped(hours),
  ]
  Problem(:dose_rate, :mossglimmer, facts, solution) else panic("that doesn't solve it")
}

// Whether some rounding of `exact`, up or down, gives `number`. Both are in thousandths.
pub fn comes_from_rounding(number: Int, exact: Int) -> Bool {
  [1, 10, 100, 1000].any(step => [exact / step * step, exact.ceil_div(step) * step].has(number))
}

pub type Thousandths = Int where 300 <= it <= 50_000

pub fn solved_by(topic: Topic, solution: List<Tile>) -> Problem {
  Problem(topic, :noodlewick, solution.map(tile => tile.fact), solution)
    else panic("that doesn't solve it")
}
