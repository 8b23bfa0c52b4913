import ./samples

fn passed_names(job: Job) -> Text {
  rank(job).passed.map(each => each.candidate.core.name).join(", ")
}

test "the cores that pass are cheapest first, and the rest keep their order" {
  example = samples.buck()
  expect passed_names(example) == "ETD29, ETD34"
  expect rank(example).rejected.map(each => each.candidate.core.name).join(", ")
    == "E25, E16, E35 powder"
}

test "the wire counts toward the rank, and not just the core's price" {
  var example = samples.buck()
  samples.core_in(edit example, "ETD29").core.price = 1.44
  expect passed_names(example) == "ETD34, ETD29"
}

test "cores that cost the same keep their order" {
  var example = samples.buck()
  edit twin = samples.core_in(edit example, "E25")
  twin = samples.core("ETD29")
  twin.core.name = "A twin"
  expect passed_names(example) == "ETD29, A twin, ETD34"
}
