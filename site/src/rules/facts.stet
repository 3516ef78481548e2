// The facts that are printed on an order, a label or the conversion card.
import json { Json }
import ./fraction { Fraction }
import ./units { Unit }

// An amount is never zero, so every fact can be flipped.
pub type Amount = Decimal(3) where it > 0

// A quantity has two units if it's the "per kg per min" of a rate, and none if it's a bare 1.
pub data Quantity is Json { amount: Amount, units: List<Unit> }

pub const one = Quantity { amount: 1, units: [] }

pub fn Quantity.new(amount: Amount, unit: Unit) -> Quantity { Quantity { amount, units: [unit] } }

pub fn Quantity.thousandths(self) -> Int { @amount.units }
pub fn Quantity.value(self) -> Fraction { Fraction(@thousandths(), 1000) }

pub fn Quantity.name_of(self, unit: Unit) -> Str {
  if @amount > 1 { unit.plural } else { unit.symbol }
}

pub fn Quantity.written(self) -> Text {
  if @units.is_empty() { @value().written() } else { "{@value().written()} {@written_units("·")}" }
}

fn Quantity.written_units(self, separator: Str) -> Text {
  @units.map(unit => Text(@name_of(unit))).join(separator)
}

pub type Source = order | label | card

pub table Role | source: Source | caption: Str {
  dose         | :order         | "Dose"
  given        | :order         | "Given"
  infusion     | :order         | "Infuse"
  frequency    | :order         | "How often"
  weight       | :order         | "Weight"
  tubing       | :order         | "Tubing"
  strength     | :label         | "Strength"
  contents     | :label         | "Contents"
  total        | :label         | "Total"
  metric       | :card          | "Conversion"
  conversion   | :card          | "Conversion"
}

pub Role is Json

// A fact says that two quantities go together. `top` is above the line until its tile is flipped.
pub data Fact is Json { role: Role, top: Quantity, bottom: Quantity }

pub fn Fact.new(role: Role, top: Quantity, bottom: Quantity = one) -> Fact {
  Fact { role, top, bottom }
}

pub fn Fact.written(self) -> Text {
  (top, bottom) = (@top.written(), @bottom.written())
  match @role {
    :metric | :conversion => "{top} = {bottom}"
    :frequency => "every {bottom}"
    :infusion => "{top} over {bottom}"
    _ if @bottom == one => top
    :dose | :tubing if @bottom.amount == 1 => "{top}/{@bottom.written_units("/")}"
    _ if @bottom.amount == 1 => "{top} per {@bottom.written_units("/")}"
    else => "{top} per {bottom}"
  }
}

pub const grams = Fact(:metric, Quantity(1, :g), Quantity(1000, :mg))
pub const milligrams = Fact(:metric, Quantity(1, :mg), Quantity(1000, :mcg))
pub const liters = Fact(:metric, Quantity(1, :liter), Quantity(1000, :ml))
pub const kilograms = Fact(:conversion, Quantity(1, :kg), Quantity(2.2, :lb))
pub const hours = Fact(:conversion, Quantity(1, :hour), Quantity(60, :minute))

// Every problem comes with the whole card, so that the card gives nothing away.
pub const conversions: List<Fact> = [grams, milligrams, liters, kilograms, hours]
