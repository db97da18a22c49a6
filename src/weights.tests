type Small = Int where 0 <= it <= 40

// Tries each thing in and out.
fn could_weigh(things: [Span], wanted: Span) -> Bool {
  thing = things.first() else return wanted.low <= 0 <= wanted.high
  could_weigh(things[1..], wanted) or could_weigh(things[1..], wanted.plus(-thing.high, -thing.low))
}

test "the weights are those of every combination" (drawn: List<(Small, Small)>, low: u8) {
  things = drawn.first_items(8)
    .map(((least, spread)) => Span { low: least - 5, high: least - 5 + spread / 8 })
  var weights = Weights()
  for thing in things { weights.include(thing) }
  for high in Int(low)..Int(low) + 3 {
    wanted = Span { low, high }
    expect weights.meets(wanted) == could_weigh(things, wanted)
  }
}
