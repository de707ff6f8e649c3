type Kind = Int where 0 <= it <= 2

// The rules' own tags are negative, so one that got onto the lattice would be seen.
test "hops and swaps carry each tracer whole, and leave the others" (seed: u32, kinds: [Kind; 12]) {
  rules: List<Rule<Tracer>> = [
    Rule.hop("hop", Tracer { kind: 0, tag: -1 }, fixed(_, 1)),
    Rule.swap("mix", Tracer { kind: 1, tag: -2 }, Tracer { kind: 2, tag: -3 }, fixed(_, 1)),
    Rule.swap("stir", Tracer { kind: 1, tag: -4 }, Tracer { kind: 1, tag: -5 }, fixed(_, 1)),
  ]

  var expected = List.filled_by(12, tag => Tracer { kind: kinds[tag], tag })
  grid = Lattice.grid([:wrapped(4), :walled(3)])
  var simulation = kinetic.start_grouped(grid, expected, rules, random.new(seed), kind_of)
  for _ in 0..30 {
    :fired(event) = simulation.step() else break
    expected.swap(event.site, event.neighbor else panic("each rule is on pairs"))
    expect simulation.states().map(tracer => (tracer.kind, tracer.tag))
      == expected.map(tracer => (tracer.kind, tracer.tag))
  }
}
