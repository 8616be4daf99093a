test "a collection frees what was dead when it started, and the next one frees the rest" {
  var ledger = Ledger.new()
  ledger.allocate(100)
  ledger.release(30)
  ledger.start_collection()
  ledger.allocate(50)
  ledger.release(20)
  expect ledger.used() == 150

  expect ledger.finish_collection() == 30
  expect (ledger.live, ledger.unreclaimed, ledger.freed) == (100, 20, 30)

  ledger.start_collection()
  expect ledger.finish_collection() == 20
  expect (ledger.allocated, ledger.used(), ledger.freed) == (150, 100, 50)
}
