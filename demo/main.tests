import system { FakeStdout }

test "the price starts again, and the late marker for \"bags\" is dropped" {
  var stdout = FakeStdout.new()
  with Stdout, Console = edit stdout { expect main() == 0 }
  printed = stdout.out.utf8_lossy()
  expect printed.contains("resumed message 0 from \"four\"")
  expect not printed.contains("spoken \"bags\"")
  expect printed.ends_with(
    "greenteafournine/CLOSINGSOONfourninetyninetwentybags/coffeesixfiftyground\n"
  )
}
