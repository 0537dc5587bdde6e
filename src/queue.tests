fn order_for(number: Int, count: Size, kind: Kind) -> Order {
  Order { number, customer: "The Mayor", kind, count, due: 1, bonus: 10 }
}

fn open_orders() -> List<Order> {
  [order_for(1, 5, :top), order_for(2, 3, :boat), order_for(3, 4, :top), order_for(4, 2, :top)]
}

fn numbers(orders: [Order]) -> List<Int> { orders.map(order => order.number) }

fn tops(count: Size) -> Shelf {
  var shelf = Shelf()
  shelf.add(:top, count)
  shelf
}

test "the listed orders come first, and then the others by number" {
  queue = Queue(open_orders(), :only([4, 2]))
  expect numbers(queue.listed) == [4, 2] and numbers(queue.orders()) == [4, 2, 1, 3]
  expect Queue(open_orders(), :all) == Queue { listed: open_orders(), others: [] }
  expect Queue(open_orders(), :only([])) == Queue { listed: [], others: open_orders() }
}

test "each order takes what it needs of its kind from the toys that are left" {
  orders = Queue(open_orders(), :only([3])).orders()
  expect share_out(tops(0), orders).map(share => share.count) == [0, 0, 0, 0]
  expect share_out(tops(7), orders).map(share => share.count) == [4, 3, 0, 0]
  expect share_out(tops(99), orders).map(share => share.count) == [4, 5, 0, 2]
}

test "taking a share leaves the rest of its kind, and the other kinds" {
  var left = tops(19)
  left.add(:boat, 5)
  for count in [10, 9, 0] {
    expect take_share(edit left, order_for(1, 10, :top)).count == count
  }

  expect left.count(:top) == 0 and left.count(:boat) == 5
}

test "the first order that's short is the first that doesn't get all it needs" {
  orders = Queue(open_orders(), :only([3, 4, 1])).listed
  expect [0, 3, 4, 5, 6, 10, 11].list().map(count => first_short(tops(count), orders))
    == [0, 0, 1, 1, 2, 2, none]
  expect first_short(tops(0), []) is none
}
