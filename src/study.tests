import ./features { Feature }

test "a draft that an earlier release let have lookalike names can't be opened" {
  warranty = Feature { name: "warranty", levels: ["1 year", "1\u{a0}year", "2 years"] }
  design = Design([warranty], [], 2, 2)
  var study = Study { title: "Kettles", design, exclusions: ExclusionRules {} }
  expect study.open() fails error.Error { status: 422, .. }
}
