// Rewrites a helpline's script, and then runs it for two callers whose keypresses are interleaved.

import pausable { Outcome, Program, Record }

const listing: Str = embed "helpline.script"

// Stops a script that loops without waiting from holding up the other callers.
const max_steps = 10_000

// In the order that keys are numbered.
const keypad = "0123456789*#"

type Exchange { program: Program, waiting: Map<Text, Record> = Map() }

fn Exchange.answer(edit self, caller: Str) {
  outcome =
    @program.start("helpline", [], (action, values) => perform(caller, action, values), max_steps)
  @keep(caller, outcome)
}

fn Exchange.press(edit self, caller: Str, key: Int) {
  record = @waiting.swap_remove(caller) else return  // Their call has ended.
  outcome = @program.resume(
    record,
    key,
    (action, values) => perform(caller, action, values),
    max_steps,
  ) catch pausable.Fault(fault) {
    Console.print("{caller} is cut off: {fault}")
    return
  }

  @keep(caller, outcome)
}

fn Exchange.keep(edit self, caller: Str, take outcome: Outcome) {
  if take outcome is :waiting(record) | :busy(record) { @waiting[caller] = record }
}

// A real host would play a prompt or reach the billing system here.
fn perform(caller: Str, action: Str, values: [Int]) -> Int {
  Console.print("  {caller}: {action} {values}")
  if action == "look_up_balance" { 4250 } else { 0 }
}

fn main() {
  blocking = pausable.assemble(listing)
  for function in pausable.survey(blocking) {
    for point in function.pause_points {
      saved = point.saved.map(register => "r{register}").join(", ")
      Console.print("{function.name} may pause at instruction {point.position}, saving [{saved}]")
    }
  }

  var exchange = Exchange { program: Program.load(pausable.rewrite(blocking)) }
  Console.print("\nAnn and Bo ring")
  exchange.answer("Ann")
  exchange.answer("Bo")

  for (caller, keys) in [
    ("Ann", "7301"),
    ("Bo", "88#1"),
    ("Ann", "55#2"),
    ("Bo", "9"),
    ("Ann", "1999#"),
    ("Ann", "19"),
  ] {
    Console.print("{caller} presses {keys}")
    for key in keys.bytes {
      exchange.press(caller, keypad.find(key) else panic("it's on the keypad"))
    }

    if exchange.waiting.get(caller) is some(record) {
      Console.print("  {caller} waits in {record.bytes.size.with_noun("byte", "bytes")}")
    }
  }
}
