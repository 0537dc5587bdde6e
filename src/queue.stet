// The order in which the open orders get toys, and how toys are shared out among them.
import ./orders { Delivery, Order, Shelf }
import ./plan { Fill }
import ./workshop { Kind }

// The listed orders in the list's order, and then the other open ones.
pub data Queue { listed: List<Order>, others: List<Order> }

// `open` is in number order.
pub fn Queue.new(open: [Order], fill: Fill) -> Queue {
  :only(numbers) = fill else return Queue { listed: open, others: [] }
  Queue {
    listed: open
      .filter(order => numbers.has(order.number))
      .sorted_by(order => numbers.find(order.number) else panic("the order is listed")),
    others: open.filter(order => not numbers.has(order.number)),
  }
}

pub fn Queue.orders(self) -> List<Order> { @listed + @others }

// Returns what each order would be sent, if each in turn took what it needs from the toys left.
pub fn share_out(toys: Shelf, orders: [Order]) -> List<Delivery> {
  var left = copy toys, shares = List<Delivery>()
  for order in orders { shares.push(left.deliver(order)) }
  shares
}

// Returns the place of the first order that would be short. A shift asks this every second, so it
// builds no list of shares.
pub fn first_short(toys: Shelf, orders: [Order]) -> Size? {
  var left = copy toys
  for place, order in orders {
    if left.count(order.kind) < order.count { return place }
    left.remove(order.kind, order.count)
  }

  none
}

pub fn share_for(order: Order, shares: [Delivery]) -> Delivery {
  shares.first_where(share => share.order == order) else panic("an open order is in the queue")
}
