// Rewrites each function that might wait into a state machine.
//
// The function's own instructions keep their positions, so no jump has to be adjusted. Each pause
// point is replaced by one instruction, and gets two stubs after the function's code:
//
//                    r = wait         r = call f a b
//   in its place     jump out         r = start f a b on_pause out
//   out:             save LIVE        save LIVE
//                    pause N          pause N
//   back:            restore LIVE     restore LIVE
//                    r = receive      r = resume f on_pause out
//                    jump NEXT        jump NEXT
//
// Last comes the resume entry, a `dispatch` to each point's `back`. So a pause leaves the functions
// from the innermost outward, and resuming goes back in from the outermost, through stubs alone.
// None of the script's own instructions runs again.

import ./bytecode
import ./flow { analyze }
import ./liveness { PausePoint, pause_points }
import ./script { Function, Instruction, Position }

pub data WaitingFunction { name: Text, pause_points: List<PausePoint> }

pub fn survey(bytes: [u8]) -> List<WaitingFunction> {
  source = decode_blocking(bytes).script
  flow = analyze(source)
  var waiting = List<WaitingFunction>()
  for id, function in source.functions {
    if flow.functions[id].might_wait {
      waiting.push(WaitingFunction {
        name: function.name,
        pause_points: pause_points(source, flow, id),
      })
    }
  }

  waiting
}

pub fn rewrite(bytes: [u8]) -> List<u8> {
  bytecode.Decoded { script: source, header, functions: originals } = decode_blocking(bytes)
  flow = analyze(source)
  var output = copy header
  for id, function in source.functions {
    if flow.functions[id].might_wait {
      points = pause_points(source, flow, id)
      bytecode.put_function(edit output, split(function, points))
    } else {
      // It's copied and not encoded again, since a varint can be spelled in more than one way.
      output.extend(originals[id])
    }
  }

  output
}

// A second resume entry would hide the first, so a script can only be rewritten once.
fn decode_blocking(bytes: [u8]) -> bytecode.Decoded {
  decoded = bytecode.decode(bytes)
  for function in decoded.script.functions {
    if function.resume_entry() is some(entry) { fail function.invalid(entry, :already_rewritten) }
  }

  decoded
}

fn split(take function: Function, points: [PausePoint]) -> Function {
  edit code = function.code
  var ways_back = List<Position>()
  for number, point in points {
    out = code.size
    (way_in, way_back) = replacements(code[point.position], out)
    code[point.position] = way_in

    if not point.saved.is_empty() { code.push(:save(point.saved)) }
    code.push(:pause(number))

    ways_back.push(code.size)
    if not point.saved.is_empty() { code.push(:restore(point.saved)) }
    code.push(way_back)
    code.push(:jump(point.position + 1))
  }

  code.push(:dispatch(ways_back))
  function
}

// Returns the instruction that takes a pause point's place, and the one that completes it later.
fn replacements(blocking: Instruction, out: Position) -> (Instruction, Instruction) {
  match blocking {
    :wait(to) => (:jump(out), :receive(to))
    :call(to, callee, arguments) => (:start(to, callee, arguments, out), :resume(to, callee, out))
    else => panic("a pause point is a wait or a call")
  }
}
