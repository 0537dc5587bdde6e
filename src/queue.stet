// The order in which the open orders get toys, and how toys are shared out among them.
import ./orders { Delivery, Order, Shelf }
import ./plan { Fill }
import ./workshop { Kind }

// The listed orders in the list's order, and then the other open ones.
pub data Queue { listed: List<Order>, others: List<Order> }

// `open` is in number order.
pub fn Queue.new(open: [Order], fill: Fill) -> Queue {
  // Each open order is in the queue once, and no other order is.
  claim every order: Order {
    result.listed.count(each => each == order) + result.others.count(each => each == order)
      == open.count(each => each == order)
  }

  claim if fill is :only(numbers) {
    result.others == open.filter(order => not numbers.has(order.number))
      and every ahead in 0..result.listed.size, behind in ahead..result.listed.size {
        numbers.find(result.listed[ahead].number) is some(first)
          and numbers.find(result.listed[behind].number) is some(second)
          and first <= second
      }
  } else {
    result.listed == open
  }

  :only(numbers) = fill else return Queue { listed: open, others: [] }
  Queue {
    listed: open
      .filter(order => numbers.has(order.number))
      .sorted_by(order => numbers.find(order.number) else panic("the order is listed")),
    others: open.filter(order => not numbers.has(order.number)),
  }
}

pub fn Queue.orders(self) -> List<Order> {
  // The claims about the evening go by this, so it has its own.
  claim result[..@listed.size] == @listed and result[@listed.size..] == @others

  @listed + @others
}

pub spec fn sent_of(deliveries: [Delivery], kind: Kind) -> Int {
  deliveries.sum(delivery => if delivery.order.kind == kind { delivery.sent } else { 0 })
}

spec fn wanted_by(orders: [Order], kind: Kind) -> Int {
  claim result >= 0

  orders.sum(order => if order.kind == kind { order.count } else { 0 })
}

// What the order at `place` gets, once those ahead of it have had all that they need.
spec fn share_at(place: Int, orders: [Order], toys: fn(Kind) -> Int) -> Int {
  order = orders.get(place) else return 0
  min(order.count, max(toys(order.kind) - wanted_by(orders[..place], order.kind), 0))
}

pub spec fn is_shared_out(shares: [Delivery], orders: [Order], toys: fn(Kind) -> Int) -> Bool {
  shares.size == orders.size and every place, share in shares {
    share.order == orders[place] and share.sent == share_at(place, orders, toys)
  }
}

// Whether `short` is the place of the first order that gets too few, or none if no order does.
pub spec fn is_first_short(short: Size?, orders: [Order], toys: fn(Kind) -> Int) -> Bool {
  end = short else orders.size
  (short is none or (end < orders.size and share_at(end, orders, toys) < orders[end].count))
    and every place in 0..end { share_at(place, orders, toys) == orders[place].count }
}

// Whether no order has a toy that one ahead of it still needs.
pub spec fn nobody_jumps_the_queue(shares: [Delivery]) -> Bool {
  every ahead in 0..shares.size, behind in ahead + 1..shares.size {
    if shares[ahead].order.kind == shares[behind].order.kind and shares[behind].sent > 0 {
      shares[ahead].sent == shares[ahead].order.count
    }
  }
}

// Returns what each order would be sent, if each in turn took what it needs from the toys left.
pub fn share_out(toys: Shelf, orders: [Order]) -> List<Delivery> {
  claim is_shared_out(result, orders, kind => toys.count(kind))
  claim nobody_jumps_the_queue(result)

  // No toy counts toward two orders, and none is held back from an order that's short.
  claim every kind: Kind { sent_of(result, kind) <= toys.count(kind) }
  claim every share in result {
    share.sent == share.order.count
      or sent_of(result, share.order.kind) == toys.count(share.order.kind)
  }

  var left = copy toys, shares = List<Delivery>()
  for place, order in orders {
    invariant every kind: Kind {
      left.count(kind) == max(toys.count(kind) - wanted_by(orders[..place], kind), 0)
        and left.count(kind) + sent_of(shares, kind) == toys.count(kind)
    }

    invariant every share in shares {
      share.sent == share.order.count or left.count(share.order.kind) == 0
    }

    shares.push(left.deliver(order))
  }

  shares
}

// Returns the place of the first order that would be short. A shift asks this every second, so it
// builds no list of shares.
pub fn first_short(toys: Shelf, orders: [Order]) -> Size? {
  claim is_first_short(result, orders, kind => toys.count(kind))

  var left = copy toys
  for place, order in orders {
    invariant every kind: Kind {
      left.count(kind) == toys.count(kind) - wanted_by(orders[..place], kind)
    }

    if left.count(order.kind) < order.count { return place }
    left.remove(order.kind, order.count)
  }

  none
}

pub fn share_for(order: Order, shares: [Delivery]) -> Delivery {
  shares.first_where(share => share.order == order) else panic("an open order is in the queue")
}
