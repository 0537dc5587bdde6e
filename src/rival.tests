expect [499, 500, 799, 800, 1000, 1001].list().map(coins => judge(coins, 1000))
  == [:poor, :fair, :fair, :close, :close, :better]

const seeds = [1, 2, 3, 4]

// Plays each season as Marta would, apart from one change to each plan, and adds up the coins. In a
// single season a poor habit can get lucky.
fn coins_with(change: fn(Plan) -> Plan) -> Int {
  seeds.sum(seed => {
    var season = Season(seed)
    while not season.is_over() { season.work_a_day(change(martas_plan())) }
    season.coins()
  })
}

fn martas_total() -> Int { seeds.sum(seed => martas_coins(seed)) }

test "Marta lines everyone up from slowest to quickest" {
  expect martas_plan().lineup == [:dev, :ada, :effie, :cleo, :bo]
}

test "Marta would earn less with her lineup reversed, with no list or with no inspection" {
  martas = martas_total()
  expect coins_with(plan => Plan { ..plan, lineup: plan.lineup.reversed() }) < martas
  expect coins_with(plan => Plan { ..plan, fill: :only([]) }) < martas
  expect coins_with(plan => Plan { ..plan, inspections: [] }) < martas
}

test "Marta can be beaten by leaving Dev at home" {
  expect coins_with(plan => Plan { ..plan, lineup: [:ada, :effie, :cleo, :bo] }) > martas_total()
}
