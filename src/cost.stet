// What one inductor costs in parts.
import ./design { Coil }
import ./job { Core }
import ./units { Money, Price, Spacing }

// This is the most that leaves room in a Money for the other prices.
pub const max_wire_cost: Money = 100_000_000_000_000

pub type WireCost = Money where 0 <= it <= max_wire_cost

pub data TooLarge {}

// Says that the amount is the least that pays for the wire's length in whole millimeters.
pub spec fn pays_for(amount: WireCost, coil: Coil) -> Bool {
  millimeters = (coil.length_m * 1e3).ceil().to_int() else return false
  (amount.units - 1) * 1000 < coil.wire.price_per_m.units * millimeters <= amount.units * 1000
}

// The wire is charged by the whole millimeter, and its cost is rounded up.
pub fn of_wire(coil: Coil) -> WireCost {
  claim if succeeds { pays_for(result, coil) }
  claim if fails and coil.length_m >= 0.0 {
    every amount: WireCost { not pays_for(amount, coil) }
  }

  millimeters = (coil.length_m * 1e3).ceil().to_int() else fail TooLarge {}
  amount = coil.wire.price_per_m.mul_div(millimeters, 1000, :up) else fail TooLarge {}
  WireCost.of(amount) else fail TooLarge {}
}

pub data Bill { core: Price, gap: Price, wire: WireCost, is_stocked: Bool }

// Says that the bill charges for this core, this gap and this coil.
pub spec fn Bill.is_for(self, core: Core, gap: Spacing, coil: Coil) -> Bool {
  @core == core.price
    and @is_stocked == core.gap.stock_mm.has(gap)
    and (if gap > 0 and not @is_stocked { @gap == core.gap.price } else { @gap == 0 })
    and pays_for(@wire, coil)
}

pub fn Bill.new(core: Core, gap: Spacing, is_stocked: Bool, wire: WireCost) -> Bill {
  is_free = gap == 0 or is_stocked
  Bill { core: core.price, gap: if is_free { 0 } else { core.gap.price }, wire, is_stocked }
}

pub fn Bill.total(self) -> Money {
  claim result.units == @core.units + @gap.units + @wire.units

  @core + @gap + @wire
}

// The lesser is preferred: the cheaper bill, and at the same cost, the one with a stocked gap.
pub data Standing { total: Money, is_unstocked: Bool }

pub Standing is Ordered

pub fn Bill.standing(self) -> Standing {
  Standing { total: @total(), is_unstocked: not @is_stocked }
}

pub proof fn more_wire_costs_more(
  short: Coil,
  short_cost: WireCost,
  long: Coil,
  long_cost: WireCost,
) {
  require short.wire == long.wire, 0.0 <= short.length_m <= long.length_m
  require pays_for(short_cost, short), pays_for(long_cost, long)
  claim short_cost <= long_cost

  if (short.length_m * 1e3).ceil().to_int() is some(less)
      and (long.length_m * 1e3).ceil().to_int() is some(more) {
    prove less <= more
  }
}

pub proof fn less_wire_can_be_counted(short: Coil, long: Coil, long_cost: WireCost) {
  require short.wire == long.wire, 0.0 <= short.length_m <= long.length_m
  require pays_for(long_cost, long)
  claim any amount: WireCost { pays_for(amount, short) }

  if (short.length_m * 1e3).ceil().to_int() is some(less)
      and (long.length_m * 1e3).ceil().to_int() is some(more) {
    prove 0 <= less <= more
    units = (short.wire.price_per_m.units * less).ceil_div(1000)
    prove 0 <= units <= long_cost.units
    prove pays_for(Money.units(units), short)
  }
}
