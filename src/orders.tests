test "a short delivery is paid by the toy, and a whole one earns the bonus too" {
  order = Order { number: 1, customer: "The Mayor", kind: :boat, count: 10, due: 1, bonus: 50 }
  expect Delivery { order, sent: 10 }.payment() == 210
  expect Delivery { order, sent: 9 }.payment() == 144
  expect Delivery { order, sent: 0 }.payment() == 0
}

test "each day has two orders of different kinds, which add up to about its demand" (seed: u32) {
  var luck = random.new(seed)
  orders = draw_orders(edit luck)
  expect orders.is_sorted_by(order => order.due)
  expect orders.map(order => order.number) == List.filled_by(14, index => index + 1)
  for index, minutes in demand {
    due = orders.filter(order => order.due == index + 1)
    expect due.size == 2 and due[0].kind != due[1].kind
    expect due.all(order => order.count > 0 and order.bonus > 0)
    expect minutes - 80 < due.sum(order => order.count * order.kind.total_minutes()) <= minutes
  }
}
