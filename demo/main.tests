import system { FakeLog, FakeStdout }

test "the demo's release is refused until its rollback works" {
  var stdout = FakeStdout.new()
  code = with Console = edit stdout, Log = FakeLog.new() { main() }
  expect code == 0
  expect stdout.out.utf8_lossy().lines().first_items(4) == [
    `api-2.4 can't be promoted: api-2.4 at 10% (failed): rollback "shift traffic back" is queued`,
    "#releases: Canary verdict for api-2.4 at 10%: failed",
    "Traffic is back on the release before api-2.4",
    "api-2.4 may be promoted",
  ]
}
