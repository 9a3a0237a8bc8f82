import system { FakeLog, FakeStdout }

const transcript = """
  helpline may pause at instruction 1, saving []
  helpline may pause at instruction 3, saving [r0]
  helpline may pause at instruction 15, saving [r0]
  take_payment may pause at instruction 1, saving [r0]
  take_payment may pause at instruction 3, saving [r0, r1]
  read_number may pause at instruction 0, saving [r0]

  Ann and Bo ring
    Ann: ask_account []
    Bo: ask_account []
  Ann presses 7301
    Ann waits in 6 bytes
  Bo presses 88#1
    Bo: offer_menu []
    Bo: look_up_balance [88]
    Bo: say_balance [4250]
    Bo: offer_menu []
    Bo waits in 5 bytes
  Ann presses 55#2
    Ann: offer_menu []
    Ann: ask_amount []
    Ann waits in 10 bytes
  Bo presses 9
    Bo: say_goodbye []
  Ann presses 1999#
    Ann: ask_to_confirm [1999]
    Ann waits in 12 bytes
  Ann presses 19
    Ann: charge [730155, 1999]
    Ann: offer_menu []
    Ann: say_goodbye []

  """

test "Ann is charged once, and Bo hears his balance" {
  var stdout = FakeStdout.new()
  code = with Console = edit stdout, Log = FakeLog.new() { main() }
  expect code == 0
  expect stdout.out.utf8_lossy() == transcript
}

test "a caller who keys in too many digits is cut off, and the others aren't" {
  var stdout = FakeStdout.new()
  var exchange = Exchange { program: Program.load(pausable.rewrite(pausable.assemble(listing))) }
  with Console = edit stdout {
    for caller in ["Ann", "Bo"] { exchange.answer(caller) }
    for _ in 0..20 { exchange.press("Bo", 9) }
  }

  expect exchange.waiting.keys() == ["Ann"]
  expect stdout.out.utf8_lossy()
    .ends_with("Bo is cut off: append_digit, instruction 1: the result doesn't fit in 64 bits\n")
}
