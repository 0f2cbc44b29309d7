test "each thread accounts for each delay in one way" {
  var ledger = Ledger.new(3)
  ledger.wake(0)
  ledger.wake(1)
  ledger.insert(0, 30)
  expect ledger.pay(0) == 0 and ledger.pay(1) == 30 and ledger.pay(1) == 0

  ledger.wake(2)
  ledger.block(0)
  ledger.insert(1, 5)
  ledger.wake(0)
  expect ledger.pay(0) == 0 and ledger.pay(2) == 5
  expect ledger.total == 35
  expect ledger.accounts == [
    Account { own: 30, sat_through: 5, is_blocked: false },
    Account { own: 5, paused: 30, is_blocked: false },
    Account { paused: 5, sat_through: 30, is_blocked: false },
  ]
}
