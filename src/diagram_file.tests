import ./random_cases { random_case, with_default_lines }

const heading = "desks d\nfield cargo dry wet\nstep a at d\n"

test "every kind of line is read" {
  parsed = parse(
    heading
      + "step b at d\n takes 3\n needs a\n uses cargo\n when cargo is not dry\n when cargo is wet\n"
      + "step c at d\n after a b"
  )

  expect parsed.steps[1] == Step {
    id: 1,
    name: "b",
    desk: "d",
    ticks: 3,
    branches: [Branch { from: 0, passes_skip: true }],
    next: [2],
    conditions: [
      Condition { field: "cargo", values: ["dry"], is_negated: true },
      Condition { field: "cargo", values: ["wet"], is_negated: false },
    ],
    inputs: ["cargo"],
  }

  expect parsed.steps[0].next == [1, 2] and parsed.final_step() == 2
}

test "a when keeps all of its values, and each is checked" {
  expect parse(
    heading + "when cargo is wet dry\nwhen cargo is not dry wet\nstep b at d\nafter a"
  ).steps[0].conditions
    == [
      Condition { field: "cargo", values: ["wet", "dry"], is_negated: false },
      Condition { field: "cargo", values: ["dry", "wet"], is_negated: true },
    ]

  expect complaint(heading + "when cargo is {each("", "not")} dry damp")
    == "cargo can't be damp, only dry, wet"
}

// Every way to write a list of up to `most` values, with the values that it stands for.
fn spellings(most: Int, joints: [Text]) -> Map<Text, List<Value>> {
  values: List<Value> = ["a", "OR", "not"]
  var all = Map<Text, List<Value>>()
  for value in values { all[value] = [value] }
  if most == 1 { return all }

  for start, earlier in spellings(most - 1, joints) {
    for joint in joints {
      for value in values { all["{start}{joint}{value}"] = earlier + [value] }
    }
  }

  all
}

const with_or = spellings(5, [" or "])
const with_or_without = spellings(5, [" or ", " "])

test "a when is accepted exactly if it spells a list of values, and then it means that list" {
  listed = each("", "a OR not or")
  var words = List<Text>()
  for _ in 0..each(1..=5) { words.push(each("a", "OR", "not", "or")) }

  is_negated = words[0] == "not"
  list = words[if is_negated { 1 } else { 0 }..].join(" ")
  meant = if listed.is_empty() { with_or.get(list) } else { with_or_without.get(list) }
  text = "desks d\nfield x {listed}\nstep a at d\nwhen x is {words.join(" ")}\nstep b at d\nafter a"
  parsed = parse(text) catch mistake {
    expect meant is none and mistake.line == 4
    return
  }

  expect meant is some(values)
    and parsed.steps[0].conditions == [Condition { field: "x", values, is_negated }]
}

fn complaint(text: Str) -> Text {
  _ = parse(text) catch mistake { return mistake.message }
  "accepted"
}

test "a mistake in a line is named" {
  expect parse(heading + "\nafter z") fails Mistake { line: 5, .. }
  expect complaint("takes 1") == "takes has to come below a step"
  expect complaint("desks office") == "no desk may be named office"
  expect complaint("field a=b") == "a field's name can't have = in it"
  expect complaint(heading + "desks d") == "there's already a desk d"
  expect complaint(heading + "field cargo") == "there's already a field cargo"
  expect complaint(heading + "step a at d") == "there's already a step a"
  expect complaint(heading + "step b at e") == "there's no desk e"
  expect complaint(heading + "step b") == "expected: step NAME at DESK"
  expect complaint(heading + "uses route") == "there's no field route"
  expect complaint(heading + "when cargo is damp") == "cargo can't be damp, only dry, wet"
  expect complaint(heading + "when cargo is not") == "expected: when FIELD is [not] VALUE..."
  expect complaint(heading + "takes 1\ntakes 2") == "this step already says how long it takes"
  expect complaint(heading + "takes -1")
    == "expected a number from 0 to 1,000,000,000, but found -1"
}

const three_fields = "desks d\nfield x\nfield y\nfield z\n"

test "defaults are kept in the order of their fields" {
  lines = each("default y to x\ndefault z to y\n", "default z to y\ndefault y to x\n")
  defaults = parse(three_fields + lines + "step a at d").defaults
  expect defaults.keys() == ["y", "z"] and defaults.values() == ["x", "y"]
}

test "a default describes no step, and doesn't end one" {
  start = three_fields + "step a at d\ntakes 2\n"
  expect parse(start + "default y to x\nuses y").steps == parse(start + "uses y").steps
  expect complaint(start + "default y to x\ntakes 3") == "this step already says how long it takes"
}

test "a field has one default, which is a field above it" {
  expect complaint(three_fields + "default y to {each("y", "z")}")
    == "y can only default to a field that's declared above it"
  expect complaint(three_fields + "default z to x\ndefault z to {each("x", "y")}")
    == "z already has a default"
  expect complaint(three_fields + "default {each("w to x", "z to w")}\nfield w")
    == "there's no field w"
  expect complaint(three_fields + "default {each("y", "y x", "y is x", "z to x y")}")
    == "expected: default FIELD to OTHER"
}

test "a field has to accept every value of the one that it defaults to" {
  (others, own, verdict) = each(
    ("", "", "accepted"),
    ("AU US", "", "accepted"),
    ("AU US", "US AU", "accepted"),
    ("AU US", "AU NZ US", "accepted"),
    ("", "AU US", "y lists its values, but x may be anything"),
    ("AU NZ US", "AU US", "x may be NZ, but y can't"),
  )

  expect complaint("desks d\nfield x {others}\nfield y {own}\ndefault y to x\nstep a at d")
    == verdict
}

test "cycles and repeated branches can't be written" {
  expect complaint(heading + "after a") == "a step can't wait for itself"
  expect complaint(heading + "after b\nstep b at d\nafter a") == "there's no step b above this one"
  expect complaint(heading + "step b at d\nafter a\nneeds a") == "this step already waits for a"
}

test "every step leads to the last, which is never skipped" {
  expect complaint("") == "there are no steps"
  expect complaint(heading + "step b at d") == "a doesn't lead to the last step, b"
  expect complaint(heading + "step b at d\nafter a\nwhen cargo is dry").contains("never skipped")
  expect complaint(heading + "step b at d\nneeds a").contains("never skipped")
}

test "a random diagram reads back as it was written" {
  seed = each(0..300)
  case = each(random_case(seed), with_default_lines(random_case(seed), seed))
  expect parse(case.diagram).defaults == case.defaults

  ids = List.filled_by(case.papers.size, id => StepId(id))
  expect parse(case.diagram).steps == ids.map(id => {
    paper = case.papers[id]
    Step {
      id,
      name: "s{id}",
      desk: paper.desk,
      ticks: paper.ticks,
      branches: (paper.after + paper.needs).map(from => Branch {
        from,
        passes_skip: paper.needs.has(from),
      }),
      next: ids.filter(to => (case.papers[to].after + case.papers[to].needs).has(id)),
      conditions: paper.tests.map(each => Condition {
        field: "f{each.field}",
        values: each.values.map(value => "{value}"),
        is_negated: each.is_negated,
      }),
      inputs: paper.fields.map(field => "f{field}"),
    }
  })
}
