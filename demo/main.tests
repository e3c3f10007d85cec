import system { FakeLog, FakeStdout }

// The estimates are part of what's expected, so this also notices any change to the hashing.
test "the demo reports on the files before and after the cleanup" {
  var stdout = FakeStdout.new()
  code = with Console = edit stdout, Log = FakeLog.new() { main() }
  expect code == 0
  expect stdout.out.utf8_lossy().trim_end() == """
    Before the cleanup: 100000 files
      p50: about 25056 (25025 to 25116)
      p90: about 3094156 (3088368 to 3098875)
      p99: about 14020551 (13984767 to 14061175)
      up to 4,096 bytes: 35160 ± 9
      a megabyte or more: exactly 17976
    After it: 78139 files
      p50: about 6822 (6809 to 6829)
      p90: about 261430 (261217 to 261627)
      p99: about 3931451 (3912709 to 3985908)
      up to 4,096 bytes: 35161 ± 6
      a megabyte or more: exactly 1861
    Deleted: 21861 files
      p50: about 2195415 (2191778 to 2199095)
      p90: about 9896206 (9883718 to 9911693)
      p99: about 16053457 (16019477 to 16089675)
      up to 4,096 bytes: 1 ± 5
      a megabyte or more: exactly 16115
    """
}
