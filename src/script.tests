fn script_of(take code: List<Instruction>) -> Script {
  Script { actions: ["say"], functions: [Function { name: "main", parameter_count: 1, code }] }
}

fn flaw_of(take code: List<Instruction>) -> (Position, Flaw)? {
  script_of(code).validate() catch e { return (e.position, e.flaw) }
  none
}

test "a script may use its last position, function and action" {
  expect flaw_of([:jump_if(0, 3), :call(0, 0, [0], none), :act(0, 0, []), :finish(0)]) is none
}

test "each flaw is reported with its position" {
  expect flaw_of([]) == (0, :runs_off_end)
  expect flaw_of([:wait(0, none), :jump_if(0, 0)]) == (1, :runs_off_end)
  expect flaw_of([:wait(0, none), :jump(2)]) == (1, :bad_target)
  expect flaw_of([:call(0, 1, [0], none), :finish(0)]) == (0, :unknown_function)
  expect flaw_of([:call(0, 0, [], none), :finish(0)]) == (0, :wrong_argument_count)
  expect flaw_of([:act(0, 1, []), :finish(0)]) == (0, :unknown_action)
}

test "the instructions for pausing need a resume entry that fits them" {
  expect flaw_of([:start(0, 0, [0], 2, none), :resume(0, 0, 2, none), :pause(0), :dispatch([1])])
    is none
  expect flaw_of([:save([]), :finish(0)]) == (0, :not_resumable)
  expect flaw_of([:pause(1), :dispatch([0])]) == (0, :unknown_pause_point)
  expect flaw_of([:pause_alone(1), :dispatch([0])]) == (0, :unknown_pause_point)
  expect flaw_of([:pause_alone(0)]) == (0, :not_resumable)
  expect flaw_of([:pause(0), :dispatch([0, 2])]) == (1, :bad_target)
  expect flaw_of([:resume(0, 0, 2, none), :dispatch([0])]) == (0, :bad_target)
  expect flaw_of([:start(0, 0, [], 0, none), :dispatch([0])]) == (0, :wrong_argument_count)
}

test "only a resumable function can be resumed" {
  var script = script_of([:resume(0, 1, 0, none), :dispatch([0])])
  script.functions.push(Function { name: "plain", parameter_count: 0, code: [:finish(0)] })
  expect script.validate() fails Invalid { flaw: :callee_not_resumable, .. }
}

test "unreachable code has to be well formed too" {
  expect flaw_of([:finish(0), :jump(9)]) == (1, :bad_target)
}

test "two functions can't share a name" {
  var script = script_of([:finish(0)])
  script.functions.push(script.functions[0])
  expect script.validate() fails Invalid { flaw: :duplicate_function, .. }
}

test is_name {
  "read_pin2" => true
  "_"         => true
  ""          => false
  "2nd"       => false
  "a b"       => false
}
