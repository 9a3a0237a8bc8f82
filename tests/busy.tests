// A host that turns actions away without doing them.

import pausable { Busy, Fault, Outcome, Program, Record }
import ../src/script { Signal }
import ./hosting { bank, record_of, rewritten, send }

// `asked` has the actions that the latest call asked for, whether or not they were done.
type Host { program: Program, asked: List<Text> = [] }

fn Host.new(listing: Str) -> Host { Host { program: Program.load(rewritten(listing)) } }

fn answer(edit asked: List<Text>, busy_at: Str, action: Str, values: [Int]) -> Int {
  reply = bank(edit asked, action, values)
  if action == busy_at { fail Busy {} }
  if action == "look_up_balance" { 4250 } else { reply }
}

fn Host.start(edit self, name: Str, arguments: [Int], busy_at: Str = "") -> Outcome {
  @asked.clear()
  @program.start(name, arguments, (action, values) => answer(edit @asked, busy_at, action, values))
}

fn Host.send(edit self, take record: Record, signal: Signal, busy_at: Str = "") -> Outcome {
  @asked.clear()
  send(
    @program,
    record,
    signal,
    (action, values) => answer(edit @asked, busy_at, action, values),
    1000,
  )
}

const holding = """
  function pay 2
    r2 = act hold r0 r1
    r3 = wait catch r4 gone
    r3 = act charge r2
    return r3
  gone:
    r3 = act release r0 r2
    return r4
  """

test "busy ends a script that's just starting" {
  var host = Host(holding)
  expect host.start("pay", [730155, 1999], busy_at: "hold") fails Fault {
    function: "pay",
    position: 0,
    cause: :busy,
  }

  expect host.asked == ["hold [730155, 1999]"]
}

const helpline: Str = embed "../demo/helpline.script"
const hash = 11

fn Host.ring_and_press(edit self, keys: [Int]) -> Record {
  var record = record_of(@start("helpline", []))
  for key in keys { record = record_of(@send(record, :key(key))) }
  record
}

test "a caller who has been charged isn't put back where they'd be charged again" {
  var host = Host(helpline)
  record = host.ring_and_press([7, 3, 0, 1, 5, 5, hash, 2, 1, 9, 9, 9, hash])
  expect host.send(record, :key(1), busy_at: "offer_menu") fails Fault {
    function: "helpline",
    position: 2,
    cause: :busy,
  }

  expect host.asked == ["charge [730155, 1999]", "offer_menu []"]
}

test "busy after another action isn't caught, and gives the place of the busy one" {
  var host = Host("""
    function line 0
      r0 = wait catch r0 next
    next:
      r0 = act release r0
      r0 = call close catch r0 bad
      return r0
    bad:
      r0 = act sorry
      return r0
    function close 0
      r0 = constant 7
      r0 = act log r0
      r0 = wait
      return r0
    """)

  record = record_of(host.start("line", []))
  expect host.send(record, each(Signal.key(2), Signal.interrupt(2)), busy_at: "log") fails Fault {
    function: "close",
    position: 1,
    cause: :busy,
  }

  expect host.asked == ["release [2]", "log [7]"]
}
