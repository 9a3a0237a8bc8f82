// Runs a script as it was written, blocking at each wait, to say what its rewritten form has to do.
// It also works out each record from the format's description, a bit at a time.

import pausable { Busy }
import ../src/script { FunctionId, Operator, Position, Register, Signal }
import ./plain_analysis { Open, Plain, catch_of }

// What can be seen of a run from outside.
pub type Event =
  | acted(Text, List<Int>)
  | asked_while_busy(Text, List<Int>)
  | waited(List<u8>)
  | kept_waiting(List<u8>)
  | finished(Int)
  | faulted(Text, Position, Int)  // With the code that a `catch` would have got.
  | raised(Text, Position, Int)
  | too_deep(Text, Position)
  | turned_away(Text, Position)
  | cut_off(Text, Position)

// The host's answer depends on the past, so an action that's repeated or skipped changes the rest.
pub fn answer(edit events: List<Event>, action: Str, arguments: [Int]) -> Int {
  events.push(:acted(action, arguments))
  events.size % 3
}

// The host is busy whenever the number of events so far is one of `busy_at`.
pub fn answer_unless_busy(
  edit events: List<Event>,
  busy_at: [Int],
  action: Str,
  arguments: [Int],
) -> Int {
  if not busy_at.has(events.size) { return answer(edit events, action, arguments) }
  events.push(:asked_while_busy(action, arguments))
  fail Busy {}
}

type Frame {
  function: FunctionId,
  position: Position,
  values: Map<Register, Int>,
  is_left_out: Bool = false,
}

fn Frame.new(function: FunctionId, arguments: [Int]) -> Frame {
  Frame {
    function,
    position: 0,
    values: Map.of_pairs(List.filled_by(arguments.size, i => (u8(i), arguments[i]))),
  }
}

fn Frame.get(self, register: Register) -> Int { @values.get(register) else 0 }

fn Frame.complete(edit self, to: Register, value: Int) {
  @values[to] = value
  @position += 1
}

// It stops when the script ends, when it waits with no signals left, or when it would run more than
// max_steps instructions since its start or its last wait. The rewritten bytecode is only for the
// records' checksums.
pub fn run_blocking(
  plain: Plain,
  rewritten: [u8],
  function: FunctionId,
  arguments: [Int],
  signals: [Signal],
  max_steps: Int,
  max_depth: Int = 10_000,
  busy_at: [Int] = [],
) -> List<Event> {
  var events = List<Event>()
  var frame = Frame.new(function, arguments)
  var outer = List<Frame>()
  var signals_used = 0
  var last_wait: (List<Frame>, Frame)? = none  // It's none if an action has been done since.
  fingerprint = crc_after(0, rewritten)
  var steps = 0
  loop {
    running = plain.source.functions[frame.function]
    if steps == max_steps { return events + [:cut_off(running.name, frame.position)] }
    steps += 1

    var uncaught: Event? = none  // What's being raised, as it would end the script.
    match running.code[frame.position] {
      :constant(to, value) => frame.complete(to, value)
      :move(to, from) => frame.complete(to, frame.get(from))
      :compute(operator, to, left, right) => if exact(operator, frame.get(left), frame.get(right))
          is some(value) {
        frame.complete(to, value)
      } else {
        by_zero = operator is :divide | :remainder and frame.get(right) == 0
        uncaught = :faulted(running.name, frame.position, if by_zero { -2 } else { -1 })
      }
      :jump(target) => frame.position = target
      :jump_if(condition, target) => frame.position = if frame.get(condition) == 0 {
        frame.position + 1
      } else {
        target
      }
      :act(to, action, from) => {
        (name, values) = (plain.source.actions[action], from.map(r => frame.get(r)))
        reply = answer_unless_busy(edit events, busy_at, name, values) catch Busy(_) {
          (outer, frame) =
            last_wait else return events + [:turned_away(running.name, frame.position)]
          steps = 0
          continue
        }

        last_wait = none
        frame.complete(to, reply)
      }
      :wait(to, _) => {
        ways = ways_back(plain, outer + [frame])
        for depth, edit call in outer { call.is_left_out = not is_kept(plain, call, ways[depth]) }
        bytes = with_checksum(fields_for(plain, outer + [frame], ways), fingerprint)
        was_busy = events.last() is some(:asked_while_busy(_, _))
        events.push(if was_busy { :kept_waiting(bytes) } else { :waited(bytes) })
        last_wait = (outer, frame)
        match signals.get(signals_used) else return events {
          :key(key) => frame.complete(to, key)
          :interrupt(code) => uncaught = :raised(running.name, frame.position, code)
        }

        signals_used += 1
        steps = 0
      }
      :call(_, callee, from, _) => {
        outer.push(frame)
        if outer.count(call => not call.is_left_out) + 1 > max_depth {
          return events + [:too_deep(running.name, frame.position)]
        }

        frame = Frame.new(callee, from.map(r => frame.get(r)))
      }
      :finish(from) => {
        value = frame.get(from)
        frame = outer.pop() else return events + [:finished(value)]
        :call(to, _, _, _) =
          plain.source.functions[frame.function].code[frame.position] else panic("it called")
        frame.complete(to, value)
      }
      :raise(from) => uncaught = :raised(running.name, frame.position, frame.get(from))
      else => panic("a blocking script has no other instruction")
    }

    if uncaught is some(event) and event is :faulted(_, _, code) | :raised(_, _, code) {
      loop {
        if catch_of(plain.source.functions[frame.function].code[frame.position]) is some(handler) {
          frame.values[handler.register] = code
          frame.position = handler.target
          break
        }

        frame = outer.pop() else return events + [event]
      }
    }
  }
}

fn exact(operator: Operator, left: i128, right: i128) -> Int? {
  Int.of(match operator {
    :add => left + right
    :subtract => left - right
    :multiply => left * right
    :divide => if right == 0 { return none } else { left / right }
    :remainder => if right == 0 { return none } else { left % right }
    :equal => if left == right { 1 } else { 0 }
    :less => if left < right { 1 } else { 0 }
  })
}

pub fn with_checksum(fields: [u8], fingerprint: u32) -> List<u8> {
  fields + crc_after(fingerprint, fields).le_bytes()[..3]
}

pub fn crc_after(earlier: u32, bytes: [u8]) -> u32 {
  var register = earlier ^ 0xff_ffff
  for byte in bytes {
    register ^= u32(byte)
    for _ in 0..8 {
      register = if register % 2 == 0 { register / 2 } else { (register / 2) ^ 0xe3_84f8 }
    }
  }

  register ^ 0xff_ffff
}

// Returns how each call may end, and last the wait, going by the paths from that wait.
fn ways_back(plain: Plain, frames: [Frame]) -> List<Open> {
  var ways = List<Open>(), open = Open {}
  for frame in reverse frames {
    ways.push(open)
    open = plain.ways_out(frame.function, frame.position, open)
  }

  ways.reversed()
}

fn is_kept(plain: Plain, frame: Frame, open: Open) -> Bool {
  open.by_return
    or (open.by_raise
      and catch_of(plain.source.functions[frame.function].code[frame.position]) is not none)
}

fn fields_for(plain: Plain, frames: [Frame], ways: [Open]) -> List<u8> {
  var bits = List<u8>()
  for depth, frame in frames {
    if frame.is_left_out { continue }
    if depth == 0 or not ways[depth - 1].by_return {
      put_choice(edit bits, frame.function, plain.might_wait.keys().sorted())
    }

    put_choice(edit bits, frame.position, plain.pause_points(frame.function))
    instruction = plain.source.functions[frame.function].code[frame.position]
    if instruction is :call(_, _, _, _) and plain.live_catch(instruction) is not none {
      bits.extend([u8(Int(ways[depth].by_raise)), u8(Int(ways[depth].by_return))])
    }

    for register in plain.saved(frame.function, frame.position, ways[depth]) {
      put_value(edit bits, frame.get(register))
    }
  }

  var bytes = List.filled(bits.size.ceil_div(8), u8(0))
  for index, bit in bits { bytes[index / 8] |= bit << (7 - index % 8) }
  bytes
}

fn put_choice(edit bits: List<u8>, chosen: Size, choices: [Size]) {
  var width = 0
  while 1 << width < choices.size { width += 1 }
  put_bits(edit bits, choices.find(chosen) else panic("it's a choice"), width)
}

fn put_value(edit bits: List<u8>, value: i128) {
  code = if value >= 0 { 2 * value } else { -2 * value - 1 }
  for class, width in [0, 2, 5, 9, 15, 21, 35, 64] {
    if code >> width == 0 {
      put_bits(edit bits, class, 3)
      put_bits(edit bits, code, width)
      return
    }
  }
}

fn put_bits(edit bits: List<u8>, number: i128, width: Int) {
  for shift in reverse 0..width { bits.push(u8((number >> shift) & 1)) }
}
