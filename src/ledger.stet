// What the claims about the shelf and the cash box are stated in. The game adds up its coins by
// order and by kind, and these count them a toy at a time.
part of season

spec fn sound_toys(shift: Shift, kind: Kind) -> Int {
  shift.line.finished.count(done => done.toy.kind == kind and done.toy.defects.is_empty())
}

spec fn sent_of(deliveries: [Delivery], kind: Kind) -> Int {
  deliveries.sum(delivery => if delivery.order.kind == kind { delivery.sent } else { 0 })
}

// Whether there's one delivery for each order, of no more than it asked for.
spec fn are_for(deliveries: [Delivery], orders: [Order]) -> Bool {
  deliveries.size == orders.size and every nth, delivery in deliveries {
    delivery.order == orders[nth] and delivery.sent <= delivery.order.count
  }
}

// Whether the order was sent just what `shares` gives it.
spec fn is_its_share(delivery: Delivery, shares: [Share]) -> Bool {
  shares.has(Share { order: delivery.order, count: delivery.sent })
}

spec fn at_list_price(count: fn(Kind) -> Int) -> Int {
  Kind.all.sum(kind => count(kind) * kind.price)
}

spec fn worth_of_toys(day: Day) -> Int { day.shift.line.finished.sum(done => worth(done)) }

// A faulty toy earns nothing. It costs its wood, and its price too if it got out.
spec fn worth(done: Finished) -> Int {
  kind = done.toy.kind
  if done.toy.defects.is_empty() {
    kind.price - kind.wood
  } else if done.fate == :scrapped {
    -kind.wood
  } else {
    -kind.price - kind.wood
  }
}

spec fn bonuses(day: Day) -> Int {
  day.deliveries.sum(delivery => if delivery.sent == delivery.order.count {
    delivery.order.bonus
  } else {
    0
  })
}

spec fn wage_bill(day: Day) -> Int { day.shift.line.posts.sum(post => post.worker.person.wage) }

spec fn exact_profit(day: Day) -> Int {
  worth_of_toys(day)
    + bonuses(day)
    - wage_bill(day)
    - at_list_price(kind => sound_toys(day.shift, kind) - sent_of(day.deliveries, kind))
}

proof fn sales_by_kind(deliveries: [Delivery]) {
  claim deliveries.sum(delivery => delivery.sent * delivery.order.kind.price)
    == at_list_price(kind => sent_of(deliveries, kind))

  if deliveries.size > 0 { sales_by_kind(deliveries[..deliveries.size - 1]) }
}

proof fn worth_by_kind(toys: [Finished]) {
  claim toys.sum(done => worth(done))
    == at_list_price(
      kind => toys.count(done => done.toy.kind == kind and done.toy.defects.is_empty())
    )
      - at_list_price(kind => toys.count(done => done.toy.kind == kind and done.fate == :returned))
      - toys.sum(done => done.toy.kind.wood)

  if toys.size > 0 { worth_by_kind(toys[..toys.size - 1]) }
}

proof fn profits_add_up(days: [Day]) {
  claim days.sum(day => exact_profit(day))
    == days.sum(day => worth_of_toys(day) + bonuses(day) - wage_bill(day)) - at_list_price(
      kind => days.sum(day => sound_toys(day.shift, kind))
        - days.sum(day => sent_of(day.deliveries, kind))
    )

  if days.size > 0 { profits_add_up(days[..days.size - 1]) }
}
