// The season's orders, and the shelf of good toys that they're filled from.
import random
import ./workshop { Kind, kind_count }

pub const day_count = 7
pub const days_of_notice = 2

// The minutes of work that fall due on each day. A crew has to learn to keep up with them.
const demand: [Int; day_count] = [1000, 1400, 1700, 1900, 2100, 2200, 2400]

const customers: List<Text> = [
  "Holly Lane School",
  "Pemberton's Store",
  "The Corner Toyshop",
  "The Children's Ward",
  "The Winter Market",
  "The Station Kiosk",
  "The Grand Hotel",
  "The Village Fair",
  "The Lighthouse Shop",
  "Miss Finch's Nursery",
  "The Carol Singers",
  "The Fire Brigade",
  "The Mayor",
  "A Man in a Red Coat",
]

// `number` and the day `due` count from 1. `bonus` is paid only if the whole order is delivered.
pub data Order { number: Int, customer: Text, kind: Kind, count: Size, due: Int, bonus: Size }

// An order that has gone out, and how many toys were sent.
pub data Delivery { order: Order, sent: Size }

pub fn Delivery.is_complete(self) -> Bool { @sent == @order.count }

pub fn Delivery.payment(self) -> Int {
  @sent * @order.kind.price + if @is_complete() { @order.bonus } else { 0 }
}

// Returns two orders for each day, of different kinds, numbered in the order that they're due.
pub fn draw_orders(edit luck: random.Rng) -> List<Order> {
  claim every order in result { order.count > 0 }

  var orders = List<Order>()
  for index, minutes in demand {
    first_minutes = minutes * luck.between(35, 65) / 100
    for nth, kind in luck.sample(Kind.all, 2) {
      count =
        (if nth == 0 { first_minutes } else { minutes - first_minutes }) / kind.total_minutes()
      bonus = (count * kind.price * luck.between(20, 50) / 100).round_up(10)
      orders.push(Order {
        number: orders.size + 1,
        customer: customers[orders.size],
        kind,
        count,
        due: index + 1,
        bonus,
      })
    }
  }

  orders
}

pub type Shelf { counts: [Size; kind_count] = [0; kind_count] }

pub fn Shelf.new() -> Shelf { Shelf {} }

pub fn Shelf.count(self, kind: Kind) -> Size { @counts[Int(kind)] }

pub fn Shelf.add(edit self, kind: Kind, count: Size) { @counts[Int(kind)] += count }

pub fn Shelf.remove(edit self, kind: Kind, count: Size) { @counts[Int(kind)] -= count }
