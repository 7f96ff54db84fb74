import system { FakeStdout }

test "a large order is reviewed, and ships once it's in stock" {
  var stdout = FakeStdout.new()
  _ = with Console = edit stdout { main() }
  expect stdout.out.utf8_lossy().lines() == [
    "ship was refused in state placed: no row applies",
    "pay: now in_review, which permits [approve, cancel]",
    "approve: now paid, which permits [cancel]",
    "ship was refused in state paid: these guards failed: [in_stock]",
    "ship: now shipped, which permits []",
    "no row: [(placed, approve), (placed, ship), (in_review, pay), (in_review, ship), (paid, pay), (paid, approve)]",
    "only guarded rows: [(paid, ship)]",
  ]
}
