expect [499, 500, 799, 800, 1000, 1001].list().map(coins => judge(coins, 1000))
  == [:poor, :fair, :fair, :close, :close, :better]

const seeds = [1, 2, 3, 4]

// Plays each season as Marta would, apart from one change to each plan, and adds up the coins. In a
// single season a poor habit can get lucky.
fn coins_with(change: fn(Plan) -> Plan) -> Int {
  seeds.sum(seed => {
    var season = Season(seed)
    while not season.is_over() { season.work_a_day(change(martas_plan(season))) }
    season.coins()
  })
}

test "each of the player's three choices is worth getting right, and Marta can be beaten" {
  martas = seeds.sum(seed => martas_coins(seed))
  expect coins_with(plan => Plan { ..plan, lineup: plan.lineup.reversed() }) < martas
  expect coins_with(plan => Plan { ..plan, fill: :only([]) }) < martas
  expect coins_with(plan => Plan { ..plan, inspections: [] }) < martas
  expect coins_with(plan => Plan { ..plan, lineup: [:ada, :effie, :cleo, :bo] }) > martas
}
