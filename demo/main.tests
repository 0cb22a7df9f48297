import system { FakeLog, FakeStdout }

test "the demo prints each parcel's quote" {
  var stdout = FakeStdout.new()
  code = with Console = edit stdout, Log = FakeLog.new() { main() }
  expect code == 0
  expect stdout.out.utf8_lossy().trim_end() == """
    Pillows: Heron Ground, 5 days, billed as 17000 g
      Base    $16.30
      Fuel     $2.04
      Total   $18.34
    Skis: Heron Ground, 3 days, billed as 4500 g
      Base     $6.80
      Long     $9.00  (only just)
      Fuel     $1.98
      Total   $17.78
    Cake: Otter Bike, 1 day, billed as 1500 g
      Base     $9.00
      Total    $9.00
    Canoe: no service can deliver it in time
    """
}
