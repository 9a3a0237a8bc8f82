// Rewrites each function that might wait into a state machine.
//
// The function's own instructions keep their positions, so no jump has to be adjusted. Each pause
// point is replaced by one instruction, and gets two stubs after the function's code:
//
//                  r = wait CATCH       r = call f a b CATCH
//   in its place   jump out             r = start f a b on_pause out CATCH
//   out:           SAVE                 SAVE
//                  PAUSE                PAUSE
//   back:          RESTORE              RESTORE
//                  r = receive CATCH    r = resume f on_pause out CATCH
//                  jump NEXT            jump NEXT
//
//   NEXT           the instruction after the pause point
//   CATCH          the point's own `catch`, if it has one and a raise can come to it
//   SAVE, RESTORE  save_by_way, restore_by_way   at a call that has a CATCH
//                  save, restore                 at any other point that has live values
//                  nothing                       otherwise
//   PAUSE          pause_by_way                  if the script has a `catch` in any function
//                  pause                         or else, if some path goes on to a `return`
//                  pause_alone                   otherwise
//
// Last comes the resume entry, a `dispatch` to each point's `back`. So a pause leaves the functions
// from the innermost outward, and resuming goes back in from the outermost, through stubs alone.
// None of the script's own instructions runs again.
//
// A record leaves out the callers that there's no way back to. With no `catch`, that's all those
// above a `pause_alone`. With one, the ways back to a call depend on the wait below it, so each
// `pause_by_way` works out those to its caller from those to its own call.
//
// Take care if you change a stub. Stored bytecode keeps the old shape, and a record is refused if
// its script is rewritten to other bytes. And bytecode doesn't mark its stubs, so these go by which
// instruction is next to which:
// - `is_step` (counting.stet) counts no step for a RESTORE that's just above a `receive` or a
//   `resume`, or for a `jump` that's just below one.
// - `Machine.wait_position` (stepping.stet) finds where a wait was written from the `jump NEXT`
//   that's just below its `receive`.
// - `Program.load` refuses a SAVE that isn't just above a PAUSE.

part proofs/pass

import ./bytecode
import ./flow { analyze }
import ./liveness { PausePoint, Plan, are_pause_points, are_plans, plans }
import ./paths { code_of }
import ./script { ByWay, Function, FunctionId, Handler, Instruction, Position, Script }

pub data WaitingFunction { name: Text, pause_points: List<PausePoint> }

// `after` is the function with this id, split at exactly its pause points as in the table above.
pub spec fn is_split(source: Script, id: Int, after: Function) -> Bool {
  before = code_of(source, id)
  positions = paths.pause_positions(source, id)
  0 <= id < source.functions.size
    and after.name == source.functions[id].name
    and after.parameter_count == source.functions[id].parameter_count
    and after.code.size == stubs_start(source, id, positions.size) + 1
    and after.code[after.code.size - 1] is :dispatch(ways_back)
    and ways_back.size == positions.size
    and (every number, back in ways_back {
      has_stubs(source, id, number, after.code) and back == way_back(source, id, number)
    })
    and every position, instruction in before {
      paths.is_pause_point(source, id, position) or after.code[position] == instruction
    }
}

// Where a pause point's `out` is. The stubs follow the function's own code, with no gaps.
pub spec fn stubs_start(source: Script, id: Int, number: Int) -> Int {
  claim result >= code_of(source, id).size

  if number <= 0 { return code_of(source, id).size }
  stubs_start(source, id, number - 1) + 3 + 2 * saves(source, id, number - 1)
}

pub spec fn way_back(source: Script, id: Int, number: Int) -> Int {
  stubs_start(source, id, number) + saves(source, id, number) + 1
}

// How many instructions a pause point has for saving, which is none if there's nothing to save.
pub spec fn saves(source: Script, id: Int, number: Int) -> Int {
  claim 0 <= result <= 1

  position = paths.pause_positions(source, id).get(number) else return 0
  if paths.to_save(source, id, position, :both).size == 0
      and not paths.is_catching_call(source, id, position) {
    0
  } else {
    1
  }
}

pub spec fn has_stubs(source: Script, id: Int, number: Int, code: [Instruction]) -> Bool {
  position = paths.pause_positions(source, id).get(number) else return false
  (out, back) = (stubs_start(source, id, number), way_back(source, id, number))
  last = back + saves(source, id, number) + 1
  last < code.size
    and (saves(source, id, number) == 0
      or keeps_live_values(source, id, position, code[out], code[back]))
    and is_pause_for(source, id, position, number, code[back - 1])
    and code[last] is :jump(next)
    and next == position + 1
    and stands_in(source, code_of(source, id)[position], code[position], code[last - 1], out)
}

pub spec fn keeps_live_values(
  source: Script,
  id: Int,
  position: Int,
  saving: Instruction,
  restoring: Instruction,
) -> Bool {
  live = paths.to_save(source, id, position, :both)
  if not paths.is_catching_call(source, id, position) {
    return saving is :save(saved) and saved == live and restoring == :restore(saved)
  }

  saving is :save_by_way(lists)
    and restoring == :restore_by_way(lists)
    and lists.by_return == paths.to_save(source, id, position, :by_return)
    and lists.by_raise == paths.to_save(source, id, position, :by_raise)
    and lists.both == live
}

pub spec fn is_pause_for(
  source: Script,
  id: Int,
  position: Int,
  number: Int,
  pausing: Instruction,
) -> Bool {
  match pausing {
    :pause_by_way(point, after_return, after_raise) => has_catch(source)
      and point == number
      and after_return == paths.ways_after_return(source, id, position)
      and after_raise == paths.ways_after_raise(source, id, position)
    :pause(point) | :pause_alone(point) => not has_catch(source)
      and point == number
      and (pausing is :pause(_)) == paths.returns_after(source, id, position)
    else => false
  }
}

pub spec fn has_catch(source: Script) -> Bool {
  any function in source.functions {
    any instruction in function.code { paths.catch_of(instruction) is not none }
  }
}

pub spec fn stands_in(
  source: Script,
  blocking: Instruction,
  way_in: Instruction,
  ending: Instruction,
  out: Int,
) -> Bool {
  handler = paths.handler_at(source, blocking)
  match blocking {
    :wait(to, _) => way_in is :jump(target) and target == out and ending == :receive(to, handler)
    :call(to, callee, arguments, _) => way_in is :start(_, _, _, target, _)
      and target == out
      and way_in == :start(to, callee, arguments, target, handler)
      and ending == :resume(to, callee, target, handler)
    else => false
  }
}

// No function has been rewritten yet.
pub spec fn is_blocking(source: Script) -> Bool {
  source.is_valid() and every function in source.functions { not function.is_resumable() }
}

pub fn survey(bytes: [u8]) -> List<WaitingFunction> {
  claim never panics
  claim succeeds == (bytecode.decode(bytes) returns decoded and is_blocking(decoded.script))
  claim if succeeds {
    surveys(result, bytecode.decode(bytes).script, bytecode.decode(bytes).script.functions.size)
  }

  source = decode_blocking(bytes).script
  flow = analyze(source)
  var waiting = List<WaitingFunction>()
  for id, function in source.functions {
    if flow.functions[id].might_wait {
      waiting.push(WaitingFunction {
        name: function.name,
        pause_points: plans(source, flow, id).map(plan => plan.point),
      })
    }
  }

  waiting
}

// Of the first `count` functions, it lists exactly those that might wait, with their pause points.
pub spec fn surveys(waiting: [WaitingFunction], source: Script, count: Int) -> Bool {
  ids = range_list(0, count).filter(id => paths.might_wait(source, id))
  waiting.size == ids.size and every i, id in ids {
    0 <= id < source.functions.size
      and waiting[i].name == source.functions[id].name
      and are_pause_points(source, id, waiting[i].pause_points)
  }
}

// Each function that might wait is split, and everything else is as it was.
pub spec fn is_rewritten(source: Script, target: Script) -> Bool {
  target.actions == source.actions
    and target.functions.size == source.functions.size
    and every id, function in target.functions { is_rewritten_function(source, id, function) }
}

pub spec fn is_rewriting_of(source: Script, target: Script) -> Bool {
  opaque

  is_blocking(source) and is_rewritten(source, target)
}

pub spec fn is_rewritten_function(source: Script, id: Int, function: Function) -> Bool {
  0 <= id < source.functions.size
    and if paths.might_wait(source, id) {
      is_split(source, id, function)
    } else {
      function == source.functions[id]
    }
}

pub fn rewrite(bytes: [u8]) -> List<u8> {
  claim never panics
  claim succeeds == (bytecode.decode(bytes) returns decoded and is_blocking(decoded.script))
  claim if succeeds { bytecode.decode(result) never fails }
  claim if succeeds and bytecode.decode(result) returns after {
    is_rewritten(bytecode.decode(bytes).script, after.script)
  }

  // Functions that can never wait come out byte for byte unchanged.
  claim if succeeds and bytecode.decode(result) returns after {
    before = bytecode.decode(bytes)
    after.header == before.header
      and after.functions.size == before.functions.size
      and every id, original in before.functions {
        paths.might_wait(before.script, id) or after.functions[id] == original
      }
  }

  bytecode.Decoded { script: source, header, functions: originals } = decode_blocking(bytes)
  flow = analyze(source)
  by_way = catches(source)
  var output = copy header
  spec var pieces: List<List<u8>> = []
  spec var functions: List<Function> = []
  for id in 0..source.functions.size {
    invariant output == header + bytecode.joined(pieces)
      and pieces.size == id
      and functions.size == id
    invariant every i, function in functions {
      is_rewritten_function(source, i, function)
        and bytecode.spells_function(pieces[i], function)
        and (paths.might_wait(source, i) or pieces[i] == originals[i])
    }

    spec start = output.size
    if flow.functions[id].might_wait {
      function = split(source, id, plans(source, flow, id), by_way)
      bytecode.put_function(edit output, function)
      spec functions = functions + [function]
    } else {
      // It's copied and not encoded again, since a varint can be spelled in more than one way.
      output.extend(originals[id])
      spec functions = functions + [source.functions[id]]
    }

    spec pieces = pieces + [output[start..]]
  }

  spec parts = bytecode.Parts {
    script: Script { actions: source.actions, functions },
    header,
    functions: pieces,
  }

  proof rewritten_is_valid(source, parts.script)
  prove parts.spell(output)
  output
}

// A second resume entry would hide the first, so a script can only be rewritten once.
fn decode_blocking(bytes: [u8]) -> bytecode.Decoded {
  claim succeeds == (bytecode.decode(bytes) returns decoded and is_blocking(decoded.script))
  claim if succeeds {
    result == bytecode.decode(bytes) and result.parts().spell(bytes)
  }

  claim if succeeds {
    is_blocking(result.script) and result.script.has_distinct_names()
  }

  decoded = bytecode.decode(bytes)
  for function in decoded.script.functions {
    if function.resume_entry() is some(entry) { fail function.invalid(entry, :already_rewritten) }
  }

  decoded
}

fn catches(source: Script) -> Bool {
  claim result == has_catch(source)

  source.functions.any(
    function => function.code.any(instruction => instruction.handler() is not none)
  )
}

fn split(source: Script, id: FunctionId, planned: [Plan], by_way: Bool) -> Function {
  proved require is_blocking(source) and id < source.functions.size
  proved require are_plans(source, id, planned) and by_way == has_catch(source)
  claim never panics
  claim is_split(source, id, result)

  var function = copy source.functions[id]
  edit code = function.code
  var ways_back = List<Position>()
  for number, plan in planned {
    invariant is_split_up_to(source, id, number, code, ways_back)

    (position, out) = (plan.point.position, code.size)
    keeping = save_and_restore(code[position], plan)
    (way_in, ending) = replacements(code[position], plan.catching?.handler, out)
    code[position] = way_in

    if keeping is some((saving, _)) { code.push(saving) }
    code.push(pause(number, plan, by_way))

    ways_back.push(code.size)
    if keeping is some((_, restoring)) { code.push(restoring) }
    code.push(ending)
    code.push(:jump(position + 1))
  }

  code.push(:dispatch(ways_back))
  function
}

fn save_and_restore(blocking: Instruction, plan: Plan) -> (Instruction, Instruction)? {
  saved = plan.point.saved

  // A wait can always end in both ways.
  if blocking is :call(_, _, _, _) and plan.catching is some(catching) {
    lists = ByWay { by_return: catching.by_return, by_raise: catching.by_raise, both: saved }
    return (:save_by_way(lists), :restore_by_way(lists))
  }

  if saved.is_empty() { none } else { (:save(saved), :restore(saved)) }
}

fn pause(number: Size, plan: Plan, by_way: Bool) -> Instruction {
  if by_way {
    return :pause_by_way(number, plan.after_return, plan.after_raise)
  }

  if plan.point.can_return { :pause(number) } else { :pause_alone(number) }
}

// Returns the instruction that takes a pause point's place, and the one that completes it later.
fn replacements(
  blocking: Instruction,
  handler: Handler?,
  out: Position,
) -> (Instruction, Instruction) {
  match blocking {
    :wait(to, _) => (:jump(out), :receive(to, handler))
    :call(to, callee, arguments, _) =>
      (:start(to, callee, arguments, out, handler), :resume(to, callee, out, handler))
    else => panic("a pause point is a wait or a call")
  }
}
