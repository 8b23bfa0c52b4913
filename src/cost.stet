// What one inductor costs in parts.
import ./design { Coil }
import ./job { Core }
import ./units { Money, Price, Spacing }

// This is the most that leaves room in a Money for the other prices.
pub type WireCost = Money where 0 <= it <= 100_000_000_000_000

pub data TooLarge {}

// The wire is charged by the whole millimeter, and its cost is rounded up.
pub fn of_wire(coil: Coil) -> WireCost {
  millimeters = (coil.length_m * 1e3).ceil().to_int() else fail TooLarge {}
  amount = coil.wire.price_per_m.mul_div(millimeters, 1000, :up) else fail TooLarge {}
  WireCost.of(amount) else fail TooLarge {}
}

pub data Bill { core: Price, gap: Price, wire: WireCost }

pub fn Bill.new(core: Core, gap: Spacing, wire: WireCost) -> Bill {
  Bill { core: core.price, gap: if gap == 0 { 0 } else { core.gap.price }, wire }
}

pub fn Bill.total(self) -> Money { @core + @gap + @wire }
