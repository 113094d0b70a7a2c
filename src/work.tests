test "the trucks move 65,000 tons a week, and loading a ship doesn't take them" {
  plot = Plot { index: 0 }
  var mine = Mine(), orders = List<Order>()
  for level in 0..=5 { orders.push(:dig(Dig { plot, level, to: :stockpile(1) })) }
  orders.push(:haul(Haul { from: :stockpile(1), to: :stockpile(2), tons: 14_000 }))
  orders.push(:haul(Haul { from: :stockpile(1), to: :ship(1), tons: 30_000 }))
  carry_out(edit mine, 3, orders, ground.unknown)
  expect mine.tons_at(:ship(1)) == 30_000

  mine = Mine()
  orders.push(:haul(Haul { from: :stockpile(1), to: :dump, tons: 1 }))
  expect carry_out(edit mine, 3, orders, ground.unknown) fails BadOrder {
    week: 3,
    number: 9,
    refusal: :trucks_are_busy,
  }
}
