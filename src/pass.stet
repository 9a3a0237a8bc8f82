// Rewrites each function that might wait into a state machine.
//
// The function's own instructions keep their positions, so no jump has to be adjusted. Each pause
// point is replaced by one instruction, and gets two stubs after the function's code:
//
//                    r = wait         r = call f a b
//   in its place     jump out         r = start f a b on_pause out
//   out:             save LIVE        save LIVE
//                    pause N          pause N
//   back:            restore LIVE     restore LIVE
//                    r = receive      r = resume f on_pause out
//                    jump NEXT        jump NEXT
//
// Last comes the resume entry, a `dispatch` to each point's `back`. So a pause leaves the functions
// from the innermost outward, and resuming goes back in from the outermost, through stubs alone.
// None of the script's own instructions runs again.
//
// Where no path goes on from the point to a `return`, the function's callers will never read
// anything again. So its `pause` is a `pause_alone`, and the record begins with this function.

part proofs/pass

import ./bytecode
import ./flow { analyze }
import ./liveness { PausePoint, Plan, are_pause_points, are_plans, plans }
import ./paths { code_of }
import ./script { Function, FunctionId, Instruction, Position, Script }

pub data WaitingFunction { name: Text, pause_points: List<PausePoint> }

// `after` is the function with this id, split at exactly its pause points as in the table above.
pub spec fn is_split(source: Script, id: Int, after: Function) -> Bool {
  before = code_of(source, id)
  positions = paths.pause_positions(source, id)
  0 <= id < source.functions.size
    and after.name == source.functions[id].name
    and after.parameter_count == source.functions[id].parameter_count
    and after.code.size == stubs_start(source, id, positions.size) + 1
    and after.code[after.code.size - 1] is :dispatch(ways_back)
    and ways_back.size == positions.size
    and (every number, back in ways_back {
      has_stubs(source, id, number, after.code) and back == way_back(source, id, number)
    })
    and every position, instruction in before {
      paths.is_pause_point(source, id, position) or after.code[position] == instruction
    }
}

// Where a pause point's `out` is. The stubs follow the function's own code, with no gaps.
pub spec fn stubs_start(source: Script, id: Int, number: Int) -> Int {
  claim result >= code_of(source, id).size

  if number <= 0 { return code_of(source, id).size }
  stubs_start(source, id, number - 1) + 3 + 2 * saves(source, id, number - 1)
}

pub spec fn way_back(source: Script, id: Int, number: Int) -> Int {
  stubs_start(source, id, number) + saves(source, id, number) + 1
}

// How many `save` instructions a pause point has, which is none if nothing is live there.
pub spec fn saves(source: Script, id: Int, number: Int) -> Int {
  claim 0 <= result <= 1

  position = paths.pause_positions(source, id).get(number) else return 0
  if paths.to_save(source, id, position, :both).size == 0 { 0 } else { 1 }
}

pub spec fn has_stubs(source: Script, id: Int, number: Int, code: [Instruction]) -> Bool {
  position = paths.pause_positions(source, id).get(number) else return false
  live = paths.to_save(source, id, position, :both)
  (out, back) = (stubs_start(source, id, number), way_back(source, id, number))
  last = back + saves(source, id, number) + 1
  last < code.size
    and (live.size == 0
      or (code[out] is :save(saved)
        and saved == live
        and code[back] is :restore(restored)
        and restored == live))
    and code[back - 1] is :pause(point) | :pause_alone(point)
    and point == number
    and (code[back - 1] is :pause(_)) == paths.returns_after(source, id, position)
    and code[last] is :jump(next)
    and next == position + 1
    and stands_in(code_of(source, id)[position], code[position], code[last - 1], out)
}

pub spec fn stands_in(
  blocking: Instruction,
  way_in: Instruction,
  ending: Instruction,
  out: Int,
) -> Bool {
  match blocking {
    :wait(to, _) => way_in is :jump(target) and target == out and ending == :receive(to, none)
    :call(to, callee, arguments, _) => way_in is :start(_, _, _, target, _)
      and target == out
      and way_in == :start(to, callee, arguments, target, none)
      and ending == :resume(to, callee, target, none)
    else => false
  }
}

// No function has been rewritten yet.
pub spec fn is_blocking(source: Script) -> Bool {
  source.is_valid() and every function in source.functions { not function.is_resumable() }
}

pub fn survey(bytes: [u8]) -> List<WaitingFunction> {
  claim never panics
  claim succeeds == (bytecode.decode(bytes) returns decoded and is_blocking(decoded.script))
  claim if succeeds {
    surveys(result, bytecode.decode(bytes).script, bytecode.decode(bytes).script.functions.size)
  }

  source = decode_blocking(bytes).script
  flow = analyze(source)
  var waiting = List<WaitingFunction>()
  for id, function in source.functions {
    if flow.functions[id].might_wait {
      waiting.push(WaitingFunction {
        name: function.name,
        pause_points: plans(source, flow, id).map(plan => plan.point),
      })
    }
  }

  waiting
}

// Of the first `count` functions, it lists exactly those that might wait, with their pause points.
pub spec fn surveys(waiting: [WaitingFunction], source: Script, count: Int) -> Bool {
  ids = range_list(0, count).filter(id => paths.might_wait(source, id))
  waiting.size == ids.size and every i, id in ids {
    0 <= id < source.functions.size
      and waiting[i].name == source.functions[id].name
      and are_pause_points(source, id, waiting[i].pause_points)
  }
}

// Each function that might wait is split, and everything else is as it was.
pub spec fn is_rewritten(source: Script, target: Script) -> Bool {
  target.actions == source.actions
    and target.functions.size == source.functions.size
    and every id, function in target.functions { is_rewritten_function(source, id, function) }
}

pub spec fn is_rewriting_of(source: Script, target: Script) -> Bool {
  opaque

  is_blocking(source) and is_rewritten(source, target)
}

pub spec fn is_rewritten_function(source: Script, id: Int, function: Function) -> Bool {
  0 <= id < source.functions.size
    and if paths.might_wait(source, id) {
      is_split(source, id, function)
    } else {
      function == source.functions[id]
    }
}

pub fn rewrite(bytes: [u8]) -> List<u8> {
  claim never panics
  claim succeeds == (bytecode.decode(bytes) returns decoded and is_blocking(decoded.script))
  claim if succeeds { bytecode.decode(result) never fails }
  claim if succeeds and bytecode.decode(result) returns after {
    is_rewritten(bytecode.decode(bytes).script, after.script)
  }

  // Functions that can never wait come out byte for byte unchanged.
  claim if succeeds and bytecode.decode(result) returns after {
    before = bytecode.decode(bytes)
    after.header == before.header
      and after.functions.size == before.functions.size
      and every id, original in before.functions {
        paths.might_wait(before.script, id) or after.functions[id] == original
      }
  }

  bytecode.Decoded { script: source, header, functions: originals } = decode_blocking(bytes)
  flow = analyze(source)
  var output = copy header
  spec var pieces: List<List<u8>> = []
  spec var functions: List<Function> = []
  for id in 0..source.functions.size {
    invariant output == header + bytecode.joined(pieces)
      and pieces.size == id
      and functions.size == id
    invariant every i, function in functions {
      is_rewritten_function(source, i, function)
        and bytecode.spells_function(pieces[i], function)
        and (paths.might_wait(source, i) or pieces[i] == originals[i])
    }

    spec start = output.size
    if flow.functions[id].might_wait {
      function = split(source, id, plans(source, flow, id))
      bytecode.put_function(edit output, function)
      spec functions = functions + [function]
    } else {
      // It's copied and not encoded again, since a varint can be spelled in more than one way.
      output.extend(originals[id])
      spec functions = functions + [source.functions[id]]
    }

    spec pieces = pieces + [output[start..]]
  }

  spec parts = bytecode.Parts {
    script: Script { actions: source.actions, functions },
    header,
    functions: pieces,
  }

  proof rewritten_is_valid(source, parts.script)
  prove parts.spell(output)
  output
}

// A second resume entry would hide the first, so a script can only be rewritten once.
fn decode_blocking(bytes: [u8]) -> bytecode.Decoded {
  claim succeeds == (bytecode.decode(bytes) returns decoded and is_blocking(decoded.script))
  claim if succeeds {
    result == bytecode.decode(bytes) and result.parts().spell(bytes)
  }

  claim if succeeds {
    is_blocking(result.script) and result.script.has_distinct_names()
  }

  decoded = bytecode.decode(bytes)
  for function in decoded.script.functions {
    if function.resume_entry() is some(entry) { fail function.invalid(entry, :already_rewritten) }
  }

  decoded
}

fn split(source: Script, id: FunctionId, planned: [Plan]) -> Function {
  proved require is_blocking(source)
    and id < source.functions.size
    and are_plans(source, id, planned)
  claim never panics
  claim is_split(source, id, result)

  var function = copy source.functions[id]
  edit code = function.code
  var ways_back = List<Position>()
  for number, plan in planned {
    invariant is_split_up_to(source, id, number, code, ways_back)

    point = plan.point
    out = code.size
    (way_in, ending) = replacements(code[point.position], out)
    code[point.position] = way_in

    if not point.saved.is_empty() { code.push(:save(point.saved)) }
    code.push(if point.can_return { :pause(number) } else { :pause_alone(number) })

    ways_back.push(code.size)
    if not point.saved.is_empty() { code.push(:restore(point.saved)) }
    code.push(ending)
    code.push(:jump(point.position + 1))
  }

  code.push(:dispatch(ways_back))
  function
}

// Returns the instruction that takes a pause point's place, and the one that completes it later.
fn replacements(blocking: Instruction, out: Position) -> (Instruction, Instruction) {
  match blocking {
    :wait(to, handler) => (:jump(out), :receive(to, handler))
    :call(to, callee, arguments, _) =>
      (:start(to, callee, arguments, out, none), :resume(to, callee, out, none))
    else => panic("a pause point is a wait or a call")
  }
}
