// The order in which the open orders get toys, and how toys are shared out among them.
import ./orders { Order, Shelf }
import ./plan { Fill }
import ./workshop { Kind }

// The listed orders in the list's order, and then the other open ones.
pub data Queue { listed: List<Order>, others: List<Order> }

// `open` is in number order.
pub fn Queue.new(open: [Order], fill: Fill) -> Queue {
  // Each open order is in the queue once, and no other order is.
  claim every order: Order {
    result.listed.count(each => each == order) + result.others.count(each => each == order)
      == open.count(each => each == order)
  }

  claim if fill is :only(numbers) {
    result.others == open.filter(order => not numbers.has(order.number))
      and every ahead in 0..result.listed.size, behind in ahead..result.listed.size {
        numbers.find(result.listed[ahead].number) is some(first)
          and numbers.find(result.listed[behind].number) is some(second)
          and first <= second
      }
  } else {
    result.listed == open
  }

  :only(numbers) = fill else return Queue { listed: open, others: [] }
  Queue {
    listed: open
      .filter(order => numbers.has(order.number))
      .sorted_by(order => numbers.find(order.number) else panic("the order is listed")),
    others: open.filter(order => not numbers.has(order.number)),
  }
}

pub fn Queue.orders(self) -> List<Order> {
  // The claims about the evening go by this, so it has its own.
  claim result[..@listed.size] == @listed and result[@listed.size..] == @others

  @listed + @others
}

// How many toys an order would get if the toys were shared out now. Nothing has been sent, and a
// new list may share them out differently.
pub data Share { order: Order, count: Size }

pub fn Share.shortfall(self) -> Int { @order.count - @count }

spec fn shared_of(shares: [Share], kind: Kind) -> Int {
  shares.sum(share => if share.order.kind == kind { share.count } else { 0 })
}

spec fn wanted_by(orders: [Order], kind: Kind) -> Int {
  claim result >= 0

  orders.sum(order => if order.kind == kind { order.count } else { 0 })
}

// What the order at `place` gets, once those ahead of it have had all that they need.
spec fn share_at(place: Int, orders: [Order], toys: fn(Kind) -> Int) -> Int {
  order = orders.get(place) else return 0
  min(order.count, max(toys(order.kind) - wanted_by(orders[..place], order.kind), 0))
}

pub spec fn is_shared_out(shares: [Share], orders: [Order], toys: fn(Kind) -> Int) -> Bool {
  shares.size == orders.size and every place, share in shares {
    share.order == orders[place] and share.count == share_at(place, orders, toys)
  }
}

// Whether `found` is the place of the first order that gets too few, or none if no order does.
pub spec fn is_first_short(found: Size?, orders: [Order], toys: fn(Kind) -> Int) -> Bool {
  end = found else orders.size
  (found is none or (end < orders.size and share_at(end, orders, toys) < orders[end].count))
    and every place in 0..end { share_at(place, orders, toys) == orders[place].count }
}

// Whether no order has a toy that one ahead of it still needs.
pub spec fn nobody_jumps_the_queue(shares: [Share]) -> Bool {
  every ahead in 0..shares.size, behind in ahead + 1..shares.size {
    if shares[ahead].order.kind == shares[behind].order.kind and shares[behind].count > 0 {
      shares[ahead].count == shares[ahead].order.count
    }
  }
}

// Returns the share that each order gets, when each in turn takes what it needs from the toys left.
pub fn share_out(toys: Shelf, orders: [Order]) -> List<Share> {
  claim is_shared_out(result, orders, kind => toys.count(kind))
  claim nobody_jumps_the_queue(result)

  // No toy counts toward two orders, and none is held back from an order that's short.
  claim every kind: Kind { shared_of(result, kind) <= toys.count(kind) }
  claim every share in result {
    share.count == share.order.count
      or shared_of(result, share.order.kind) == toys.count(share.order.kind)
  }

  var left = copy toys, shares = List<Share>()
  for place, order in orders {
    invariant every kind: Kind {
      left.count(kind) == max(toys.count(kind) - wanted_by(orders[..place], kind), 0)
        and left.count(kind) + shared_of(shares, kind) == toys.count(kind)
    }

    invariant every share in shares {
      share.count == share.order.count or left.count(share.order.kind) == 0
    }

    shares.push(take_share(edit left, order))
  }

  shares
}

// Takes as much as the order needs from the toys that are left, or all of its kind if that's fewer.
fn take_share(edit left: Shelf, order: Order) -> Share {
  claim result.order == order and result.count == min(order.count, (old left).count(order.kind))
  claim every kind: Kind {
    left.count(kind) == (old left).count(kind) - if kind == order.kind { result.count } else { 0 }
  }

  count = min(order.count, left.count(order.kind))
  left.remove(order.kind, count)
  Share { order, count }
}

// Returns the place of the first order that would be short. A shift asks this every second, so it
// builds no list of shares.
pub fn first_short(toys: Shelf, orders: [Order]) -> Size? {
  claim is_first_short(result, orders, kind => toys.count(kind))

  var left = copy toys
  for place, order in orders {
    invariant every kind: Kind {
      left.count(kind) == toys.count(kind) - wanted_by(orders[..place], kind)
    }

    if left.count(order.kind) < order.count { return place }
    left.remove(order.kind, order.count)
  }

  none
}

pub fn share_for(order: Order, shares: [Share]) -> Share {
  shares.first_where(share => share.order == order) else panic("an open order is in the queue")
}
