const priceless: [u8] = embed "../test/priceless.json"

test "a winding that's too costly refuses the job, unless a core with stock has a design" {
  entered = job.read(priceless)
  (has_stock, has_design) = (each(false, true), each(false, true))
  var core = copy entered.candidates[0].core
  if has_stock { core.gap = job.Gaps { min_mm: 1, max_mm: 1, stock_mm: [1] } }

  short = design.wind(entered.requirement, core, entered.wires[0], 9996) else panic("it fits")
  expect count(short, core, has_design) == cost.of_wire(short)

  long = design.wind(entered.requirement, core, entered.wires[0], 9997) else panic("it fits")
  if has_stock and has_design {
    expect count(long, core, has_design) is none
  } else {
    expect count(long, core, has_design) fails cost.TooLarge {}
  }
}

test "one is taken to be possible once any wire could fill the window for a tenth of the limit" {
  // The window holds 100,000 turns, and the longest would be 10.0628 m.
  entered = job.read(priceless)
  window = entered.candidates[0].core.window
  cheaper = Wire { ..entered.wires[0], price_per_m: 9_937_000 }
  dearer = Wire { ..entered.wires[0], price_per_m: 9_938_000 }
  expect not is_possible([cheaper], window) and is_possible([cheaper, dearer], window)
}
