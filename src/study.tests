import ./features { Feature }
import ./samples { design_of, pair }

test "a draft that an earlier release let have lookalike names can't be opened" {
  warranty = Feature { name: "warranty", levels: ["1 year", "1\u{a0}year", "2 years"] }
  design = Design([warranty], [], 2, 2)
  var study = Study { title: "Kettles", design, exclusions: ExclusionRules {} }
  expect study.open() fails error.Error { status: 422, .. }
}

test "a draft is opened by its own ties, and not those of the design that it replaced" {
  untied = design_of([2, 2, 3], 2, 2, [pair(0, 0, 1, 1)])
  tied = design_of([2, 2, 3], 2, 2, [pair(0, 0, 1, 1), pair(0, 1, 1, 0)])
  known = each<KnownTies?>(none, KnownTies(untied), KnownTies(tied))
  var study = Study { title: "Kettles", design: tied, exclusions: ExclusionRules {} }
  expect study.open(known) fails error.Error { status: 422, .. }

  study.design = untied
  study.open(known)
  expect study.status is :open
}
