// Runs the package on large inputs, checks the answers, and prints how long each part took.

import pausable { Busy, Fault, Outcome, Program, Record }

const helpline: Str = embed "../demo/helpline.script"
const hash_key = 11
const checksum_size = 3

fn main() {
  many_callers(100_000)
  long_function(100_000)
  long_chain(100_000)
  long_function_with_handlers(100_000)
  hang_up_below(100_000)
  large_bytecode(100_000)
  largest_record(catches: false)
  largest_record(catches: true)
  largest_hand_written_record()
}

// Everyone is waiting at once, and each pays a different amount from a different account.
fn many_callers(count: Size) {
  program = Program.load(pausable.rewrite(pausable.assemble(helpline)))
  var waiting = List.filled_by(count, _ => record_of(program.start("helpline", [], (_, _) => 0)))
  keys = List.filled_by(count, caller => keys_for(caller))
  var charges = 0, largest = 0

  started = Clock.monotonic()
  for turn in 0..keys[0].size {
    for caller, edit record in waiting {
      outcome = program.resume(
        replace(edit record, Record.from_bytes([])),
        keys[caller][turn],
        (action, values) => {
          if action == "charge" {
            check(values == [account_of(caller), cents_of(caller)], "the wrong charge")
            charges += 1
          }

          0
        },
      )

      record = record_of(outcome)
      largest = max(largest, record.bytes.size)
    }
  }

  nanoseconds = (Clock.monotonic() - started).micros() * 1000 / (count * keys[0].size)
  check(charges == count, "the wrong number of charges")
  check(largest == 16, "the largest record has {largest} bytes")
  Console.print("{count} callers: {nanoseconds} ns a keypress, and at most {largest} bytes each")
}

fn account_of(caller: Int) -> Int { 10_000_000 + caller }

fn cents_of(caller: Int) -> Int { 1000 + caller % 9000 }

fn keys_for(caller: Int) -> List<Int> {
  digits(account_of(caller)) + [hash_key, 2] + digits(cents_of(caller)) + [hash_key, 1]
}

fn digits(number: Int) -> List<Int> { "{number}".bytes.map(digit => Int(digit - '0')) }

// A hard case for liveness: the blocks run from last to first, against the order of the code, and
// each of the 256 registers has to be carried through all of them from a different place.
fn long_function(blocks: Size) {
  var listing = "function f 0\njump b{blocks}\nb0:\njump b{blocks}\n"
  for block in 1..=blocks {
    listing.add("b{block}:\nr0 = wait\nr0 = act say r{block % 256}\njump b{block - 1}\n")
  }

  program = Program.load(timed_rewrite("a function with {blocks} waits", listing))
  record = record_of(program.start("f", [], (_, _) => 0))

  // The pause point takes 17 bits, and then there's a zero for each register but r0.
  check(
    record.bytes.size == (17 + 255 * 3).ceil_div(8) + checksum_size,
    "the long function's record",
  )
}

// Only the last function waits, and each of the others adds 1 to what its callee returns.
fn long_chain(depth: Size) {
  var listing = ""
  for level in 0..depth {
    listing.add(
      "function f{level} 0\nr1 = constant 1\nr0 = call f{level + 1}\nr0 = add r0 r1\nreturn r0\n"
    )
  }

  listing.add("function f{depth} 0\nr0 = wait\nreturn r0\n")
  rewritten = timed_rewrite("a chain of {depth} calls", listing)
  program = Program.load(rewritten, max_depth: depth + 1)
  record = record_of(program.start("f0", [], (_, _) => 0))
  check(record.bytes.size == (17 + depth * 5).ceil_div(8) + checksum_size, "the chain's record")
  outcome = program.resume(record, 7, (_, _) => 0)
  check(outcome is :finished(total) and total == depth + 7, "the chain's result")

  _ = Program.load(rewritten, max_depth: depth).start("f0", [], (_, _) => 0) catch Fault(fault) {
    check(fault == Fault { function: "f{depth - 1}", position: 1, cause: :too_deep }, "{fault}")
    return
  }

  panic("wrong: the chain went past its limit")
}

// As above, but each block is reached only by a handler, and each call has three sets to save.
fn long_function_with_handlers(blocks: Size) {
  var listing = "function f 0\njump b{blocks}\nb0:\nraise r0\n"
  for block in 1..=blocks {
    listing.add("b{block}:\nr0 = call key catch r0 b{block - 1}\nreturn r{block % 256}\n")
  }

  listing.add("function key 0\nr0 = wait\nreturn r0\n")
  program = Program.load(timed_rewrite("a function with {blocks} handlers", listing))
  var record = record_of(program.start("f", [], (_, _) => 0))
  for _ in 1..blocks {
    record = record_of(program.interrupt(record, 2, (_, _) => 0))
  }

  _ = program.interrupt(record, 3, (_, _) => 0) catch Fault(fault) {
    check(fault == Fault { function: "f", position: 1, cause: :raised(3) }, "{fault}")
    return
  }

  panic("wrong: the last handler didn't raise")
}

// Only the first function catches, and the last never returns, so all those between are left out.
fn hang_up_below(depth: Size) {
  var listing = "function f0 1\nr1 = call f1 catch r1 gone\nreturn r1\ngone:\nreturn r0\n"
  for level in 1..depth {
    listing.add("function f{level} 0\nr0 = call f{level + 1}\nreturn r0\n")
  }

  listing.add("function f{depth} 0\ntop:\nr0 = wait\njump top\n")
  rewritten = timed_rewrite("a handler above {depth} calls", listing)
  record = record_of(Program.load(rewritten, max_depth: depth + 1).start("f0", [7], (_, _) => 0))
  check(record.bytes.size == (17 + 2 + 8 + 17).ceil_div(8) + checksum_size, "the handler's record")
  outcome = Program.load(rewritten, max_depth: 2).interrupt(record, 2, (_, _) => 0)
  check(outcome is :finished(7), "the handler's result")
}

// Reading all of the bytecode for each keypress would make it thousands of times slower.
fn large_bytecode(functions: Size) {
  (small, large) = (time_for_keys(0), time_for_keys(functions))
  Console.print("1,000 keypresses: {small}, and {large} with {functions} more functions")
  check(large < small * 10, "a keypress takes longer if the bytecode is large")
}

// It's the best of many tries, since the machine may be busy.
fn time_for_keys(spare_functions: Size) -> Duration {
  var listing = "function f 0\ntop:\nr0 = wait\njump top\n"
  for id in 0..spare_functions { listing.add("function f{id} 0\nreturn r0\n") }

  program = Program.load(pausable.rewrite(pausable.assemble(listing)))
  var record = record_of(program.start("f", [], (_, _) => 0)), best = 1h
  for _ in 0..20 {
    started = Clock.monotonic()
    for key in 0..1000 { record = record_of(program.resume(record, key, (_, _) => 0)) }
    best = min(best, Clock.monotonic() - started)
  }

  best
}

// The most that the pass saves at the default depth: 10,000 calls, each with 255 live values of 64
// bits.
fn largest_record(catches: Bool) {
  registers = List.filled_by(255, index => "r{index + 1}")
  var listing = "function f 1\nr1 = constant 1\nr0 = subtract r0 r1\n"
  for register in registers { listing.add("{register} = constant {Int.max_value()}\n") }
  listing.add("jump_if r0 deeper\nr0 = wait\nr0 = wait\njump end\ndeeper:\nr0 = call f r0")
  listing.add(if catches { " catch r0 end\n" } else { "\n" })
  listing.add("end:\nr0 = act say {registers.join(" ")}\nreturn r255\n")

  program = Program.load(pausable.rewrite(pausable.assemble(listing)))
  var record = record_of(program.start("f", [10_000], (_, _) => 0, max_steps: none))
  record = record_of(program.resume(record, 1, (_, _) => 0))
  bits = 10_000 * (2 + 255 * 67) + if catches { 9999 * 2 } else { 0 }
  check(record.bytes.size == bits.ceil_div(8) + checksum_size, "the largest record")
  record = kept_record_of(program.resume(record, 1, (_, _) => fail Busy {}))
  if catches {
    record = kept_record_of(program.interrupt(record, 2, (_, _) => fail Busy {}))
  }

  outcome = if catches {
    program.interrupt(record, 2, (_, _) => 0)
  } else {
    program.resume(record, 1, (_, _) => 0)
  }

  check(outcome is :finished(value) and value == Int.max_value(), "the largest record's result")
}

// Hand-written code can save all 256 registers of each call, which is as much as loads.
fn largest_hand_written_record() {
  all = List.filled_by(256, index => "r{index}").join(" ")
  filling = List.filled_by(255, index => "r{index + 1} = constant {Int.max_value()}").join("\n")
  program = Program.load(pausable.assemble("""
    function f 1
      r1 = constant 1
      r0 = add r0 r1
      r1 = constant {Int.max_value()}
      r1 = equal r0 r1
      jump_if r1 last
      {filling}
      r1 = start f r0 on_pause out
    last:
      {filling}
    out:
      save_by_way or or {all}
      pause 0
    back:
      r1 = receive
      return r1
      dispatch back
    """))

  record = record_of(program.start("f", [Int.max_value() - 10_000], (_, _) => 0, max_steps: none))
  check(record.bytes.size == 10_000 * (2 + 256 * 67) / 8 + checksum_size, "the hand-written record")
}

fn timed_rewrite(title: Str, listing: Str) -> List<u8> {
  blocking = pausable.assemble(listing)
  started = Clock.monotonic()
  rewritten = pausable.rewrite(blocking)
  Console.print(
    "{title}: {blocking.size} bytes became {rewritten.size} in {Clock.monotonic() - started}"
  )
  rewritten
}

fn record_of(take outcome: Outcome) -> Record {
  :waiting(record) = take outcome else panic("the script ended early")
  record
}

fn kept_record_of(take outcome: Outcome) -> Record {
  :busy(record) = take outcome else panic("the host wasn't told that it was busy")
  record
}

fn check(holds: Bool, problem: Str) {
  if not holds { panic("wrong: {problem}") }
}
