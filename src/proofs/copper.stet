// Why a search can stop adding turns: a larger coil never loses less, even after rounding.
part of copper

// Each coil is given as its meters of wire and its layers.
pub proof fn more_wire_loses_more(
  wire: Conductor,
  small: (F64, Int),
  large: (F64, Int),
  peak: F64,
  ripple: F64,
) {
  require 0.0 <= small.0 <= large.0 <= 1e24, 1 <= small.1 <= large.1 <= 10_000_000
  require 0.0 <= peak <= 1e9, 0.0 <= ripple <= 1e9
  claim 0.0
    <= wire.loss_w(small.0, small.1, peak, ripple)
    <= wire.loss_w(large.0, large.1, peak, ripple)

  prove 0.0 <= wire.dc_ohms(small.0) <= wire.dc_ohms(large.0) <= 1e31
  prove 0.0 <= wire.ac_ohms(small.0, small.1) <= wire.ac_ohms(large.0, large.1) <= 1e55

  spec steady = (peak - ripple / 2.0) * (peak - ripple / 2.0)
  spec varying = ripple * ripple / 12.0
  prove 0.0 <= steady <= 1e20
  prove 0.0 <= varying <= 1e20
  sums_keep_order(
    (steady * wire.dc_ohms(small.0), varying * wire.ac_ohms(small.0, small.1)),
    (steady * wire.dc_ohms(large.0), varying * wire.ac_ohms(large.0, large.1)),
  )
}

proof fn sums_keep_order(small: (F64, F64), large: (F64, F64)) {
  require 0.0 <= small.0 <= large.0, 0.0 <= small.1 <= large.1
  claim 0.0 <= small.0 + small.1 <= large.0 + small.1 <= large.0 + large.1
}
