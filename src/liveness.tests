import ./assembler { assemble }
import ./flow { analyze }
import ../tests/samples { in_lines }

const callees = """
  function asks 1
    r0 = wait
    return r0
  function pure 1
    return r0
  function hold 0
  again:
    r0 = wait
    jump again
  function absorbs 0
  again:
    r0 = wait catch r0 again
    return r0
  """

// Returns the pause points of a function that has this body.
fn points_in(body: Str) -> List<PausePoint> {
  source = assemble(in_lines("function f 0 / {body} / {callees}"))
  plans(source, analyze(source), 0).map(plan => plan.point)
}

fn saved_in(body: Str) -> List<List<Register>> { points_in(body).map(point => point.saved) }

test "a value is saved if it's read afterward, and not if it was only read before" {
  expect saved_in("r0 = act say r1 r2 / r0 = wait / return r2") == [[2]]
}

test "a value that's overwritten first isn't saved" {
  expect saved_in("r0 = wait / r1 = constant 1 / return r1") == [[]]
  expect saved_in("r0 = wait / return r0") == [[]]
  expect saved_in("r0 = wait / r1 = wait / r2 = add r0 r1 / return r2") == [[], [0]]
}

test "an instruction reads its operands before it overwrites one" {
  expect saved_in("r0 = wait / r1 = add r1 r0 / return r1") == [[1]]
}

test "one path that reads a value is enough" {
  expect saved_in("r0 = wait / jump_if r0 end / r1 = constant 1 / end: / return r1") == [[1]]
}

test "a read above the wait counts if a loop leads back to it" {
  expect saved_in("top: / r0 = act say r1 / r0 = wait / jump top") == [[1]]
  expect saved_in("top: / r1 = constant 1 / r0 = act say r1 / r0 = wait / jump top") == [[]]
}

test "a read that can't be reached doesn't count" {
  expect saved_in("r0 = wait / return r0 / return r1") == [[]]
  expect saved_in("r0 = wait / r0 = call hold / return r1") == [[], []]
}

test "a call saves an argument only if the caller reads it again" {
  expect saved_in("r0 = call asks r1 / return r0") == [[]]
  expect saved_in("r0 = call asks r1 / return r1") == [[1]]
  expect saved_in("r1 = call asks r1 / return r1") == [[]]
}

test "a call that can't wait isn't a pause point, and nor is a wait that can't be reached" {
  expect saved_in("r0 = call pure r1 / return r1 / r0 = wait / return r1").is_empty()
}

test "registers at the edges of the set's words" {
  expect saved_in("r64 = wait / r0 = act say r255 r192 r191 r128 r127 r64 r63 r0 / return r0")
    == [[0, 63, 127, 128, 191, 192, 255]]
}

test "a value is saved even if only a handler reads it" {
  expect saved_in("r0 = wait catch r1 h / return r0 / h: / r0 = add r1 r2 / return r0") == [[2]]
  expect saved_in("r0 = wait / r0 = call asks r0 catch r1 h / return r0 / h: / raise r2")
    == [[2], [2]]
}

test "a raise overwrites the register of its catch, and not the one for the result" {
  expect saved_in("r0 = wait catch r1 h / return r0 / h: / return r0") == [[0]]
  expect saved_in("r0 = wait catch r1 h / return r1 / h: / return r1") == [[1]]
  expect saved_in("r0 = wait catch r1 h / h: / r2 = add r0 r1 / return r2") == [[0, 1]]
  expect saved_in("r0 = wait catch r0 h / h: / return r0") == [[]]
}

test "a call's values count only along the ways out that its callee has" {
  expect saved_in("r0 = call asks r0 catch r0 h / return r1 / h: / return r2") == [[1, 2]]
  expect saved_in("r0 = call absorbs catch r0 h / return r1 / h: / return r2") == [[1]]
  expect saved_in("r0 = call hold catch r0 h / return r1 / h: / return r2") == [[2]]
}

fn can_return_in(body: Str) -> List<Bool> { points_in(body).map(point => point.can_return) }

test can_return_in {
  "top: / r0 = wait / jump_if r0 top / return r0"                               => [true]
  "jump ask / end: / return r0 / ask: / r0 = wait / jump end"                   => [true]
  "top: / r0 = wait / jump top / return r0"                                     => [false]
  "r0 = wait / jump_if r0 end / top: / r0 = wait / jump top / end: / return r0" => [true, false]
  "r0 = call asks r0 / r0 = call pure r0 / return r0"                           => [true]
  "r0 = call asks r0 / r0 = call hold / return r0"                              => [false, false]
}
