import system { FakeLog, FakeStdout }

test "the demo explains a good log, a bad one, a short one and a damaged one" {
  var stdout = FakeStdout.new()
  with Console = edit stdout, Log = FakeLog.new() { main() }
  expect stdout.out.utf8_lossy().lines() == [
    "Both workers followed their scripts:",
    "  connected         backup or mailer",
    "  connected         backup or mailer",
    "  copied 12 files   backup",
    "  clock adjusted    nobody",
    "  closed            backup",
    "  rendered 3 mails  mailer",
    "  sent 3 mails      mailer",
    "  closed            mailer",
    "Nothing explains line 4, \"sent 3 mails\":",
    "  backup had yet to log \"copied\"",
    "  mailer had yet to log \"rendered\"",
    "The log ends too soon:",
    "  mailer had yet to log \"sent\"",
    "The log is damaged:",
    "  connected         backup or mailer",
    "  connected         backup or mailer",
    "  sent 3 mails      mailer",
    "  closed            mailer",
    "  copied 12 files   backup",
    "  mailer lost \"rendered\"",
  ]
}
