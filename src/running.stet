// Runs a script from its start, or from a wait, until it ends or waits again. promises.stet says
// what each claim about `end` means.

part of machine

// Stops a script that loops without waiting from holding up the other callers.
const default_max_steps = 1_000_000

// Runs a function until it returns or waits. `perform` is given each action's name and arguments,
// and returns its answer. If it fails, the script ends with that failure. If it's `Busy`, there's
// no wait to go back to, so the script ends with a fault. For no limit, pass `max_steps: none`.
pub fn Program.start<E>(
  self,
  name: Str,
  arguments: [Int],
  perform: fn(Str, [Int]) -> Int fails Busy | E,
  max_steps: Size? = default_max_steps,
) -> Outcome fails BadStart | BadRecord | Fault | E {
  spec end = End {
    outcome: if succeeds { result } else { none },
    fault: if fails Fault(fault) { fault } else { none },
    is_refusal: fails BadRecord(_),
  }

  claim never fails BadRecord
  claim (fails BadStart(_)) == not any function in @script.functions {
    function.name == name and function.parameter_count == arguments.size
  }

  // It does what the blocking script would, up to its first wait.
  claim every source: Script {
    every id, function in source.functions {
      if @runs(source) and function.name == name {
        end.matches(@at_start(source, id, arguments), max_steps)
      }
    }
  } except [perform]

  claim end.runs_out_only_under(max_steps) and end.gives_good_record(self)
  claim not (succeeds and result is :busy(_))
  claim end.reports_busy(none) except [perform]
  claim before ask(_, _, _) { ask never returned :busy } except [perform]

  id = @ids.get(name) else fail BadStart.unknown_function
  if arguments.size != @script.functions[id].parameter_count { fail BadStart.wrong_argument_count }
  machine = Machine.starting(self, id, arguments)
  prove every source: Script {
    if @runs(source) {
      machine.tracks(self, @at_start(source, id, arguments), 0, [])
    }
  } by {
    start_is_tracked(self, machine, source, arguments)
  }

  prove every source: Script {
    every other, function in source.functions {
      if @runs(source) and function.name == name { other == id }
    }
  }

  @run(machine, none, perform, max_steps)
}

// Gives a waiting caller's keypress to their script, and runs it until it returns or waits again.
// If the host is `Busy` at the first action, it gets the record back. At a later one, the script
// ends with a fault.
pub fn Program.resume<E>(
  self,
  take waiting: Record,
  key: Int,
  perform: fn(Str, [Int]) -> Int fails Busy | E,
  max_steps: Size? = default_max_steps,
) -> Outcome fails BadRecord | Fault | E {
  spec end = End {
    outcome: if succeeds { result } else { none },
    fault: if fails Fault(fault) { fault } else { none },
    is_refusal: fails BadRecord(_),
  }

  claim end.runs_out_only_under(max_steps) and end.gives_good_record(self)
  claim end.refuses_wrong_record(self, waiting)
  claim end.refuses_before_acting() and end.reports_busy(waiting.bytes) except [perform]
  claim end.carries_on(self, waiting, :key(key), max_steps) except [perform]
  claim before ask(_, _, _) { ask never returned :busy } except [perform]

  @wake(waiting, :key(key), perform, max_steps)
}

// Raises the code at a waiting caller's wait. Otherwise it's just like `resume`.
pub fn Program.interrupt<E>(
  self,
  take waiting: Record,
  code: Int,
  perform: fn(Str, [Int]) -> Int fails Busy | E,
  max_steps: Size? = default_max_steps,
) -> Outcome fails BadRecord | Fault | E {
  spec end = End {
    outcome: if succeeds { result } else { none },
    fault: if fails Fault(fault) { fault } else { none },
    is_refusal: fails BadRecord(_),
  }

  claim end.runs_out_only_under(max_steps) and end.gives_good_record(self)
  claim end.refuses_wrong_record(self, waiting)
  claim end.refuses_before_acting() and end.reports_busy(waiting.bytes) except [perform]
  claim end.carries_on(self, waiting, :interrupt(code), max_steps) except [perform]
  claim before ask(_, _, _) { ask never returned :busy } except [perform]

  @wake(waiting, :interrupt(code), perform, max_steps)
}

inline fn Program.wake<E>(
  self,
  waiting: Record,
  signal: Signal,
  perform: fn(Str, [Int]) -> Int fails Busy | E,
  max_steps: Size?,
) -> Outcome fails BadRecord | Fault | E {
  proof changed_record_is_not_recognized(self, waiting)
  fields = checksum.strip(waiting.bytes, @fingerprint) else fail BadRecord {}
  @run(Machine.resuming(self, fields, signal), waiting.bytes, perform, max_steps)
}

// `resumed` is the record that the machine begins at, if there is one.
fn Program.run<E>(
  self,
  take machine: Machine,
  resumed: [u8]?,
  perform: fn(Str, [Int]) -> Int fails Busy | E,
  max_steps: Size?,
) -> Outcome fails BadRecord | Fault | E {
  spec end = End {
    outcome: if succeeds { result } else { none },
    fault: if fails Fault(fault) { fault } else { none },
    is_refusal: fails BadRecord(_),
  }

  proved require machine.is_sound(self) and machine.saving.items().size == 0
  claim end.runs_out_only_under(max_steps) and end.gives_good_record(self)
  claim if fails BadRecord(_) { machine.signal is not none }
  claim end.refuses_before_acting() and end.reports_busy(resumed) except [perform]
  claim every origin: Origin {
    if machine.tracks(self, origin, 0, []) {
      end.matches(origin, max_steps) and end.stops_if_too_deep(origin)
    }
  } except [perform]

  // An action that failed may still have taken effect, so it isn't tried again, and none follows.
  claim before ask(_, _, _) { ask never failed } except [perform]
  claim before ask(_, _, _) { ask never returned :busy } except [perform]

  var values = List<Int>(), steps_left = max_steps, has_acted = false
  proof pace_begins(self, machine, max_steps)
  loop {
    spec before = Progress { machine, steps_left, actions: actions_done() }

    // This falls only under a limit, which is when proved.stet claims that a run ends.
    decreases (steps_left else 0, machine.most_for_free(self))

    // No script or record gets more calls in progress than the limit allows.
    invariant machine.depth() <= @max_depth

    invariant before.follows_from(old machine, self, max_steps)
    invariant has_acted == (ask called) and ask never returned :busy
    invariant machine.signal is none or not has_acted

    proof early_endings_match(self, max_steps, before)
    machine.count_step(self, edit steps_left)

    var answer = 0
    if machine.instruction(self) is :act(_, action, arguments) {
      machine.get_all(arguments, edit values)
      :done(given, _) = ask(@script.actions[action], values, perform) else {
        // Going back to the wait after an action would have that action done twice.
        if not has_acted and resumed is some(bytes) { return :busy(Record { bytes }) }
        fail machine.fault(self, :busy)
      }

      answer = given
      has_acted = true
    }

    status = machine.step(self, answer)
    spec after = Progress { machine, steps_left, actions: actions_done() }
    proof step_keeps_pace(self, max_steps, before, after, answer, status)
    match status {
      :running => {}
      :finished(result) => return :finished(result)
      :paused => return :waiting(machine.seal(self))
    }
  }
}

// If there's a limit, this takes a step from it for the next instruction, unless that's free.
inline fn Machine.count_step(self, program: Program, edit steps_left: Size?) fails Fault {
  if steps_left is some(left) and program.is_step[@function][@position] {
    if left == 0 { fail @fault(program, :out_of_steps) }
    steps_left = left - 1
  }
}

type Reply = done(Int, ProofOnly<Action>) | busy

// Every action goes through here, so that claims can speak of it.
fn ask<E>(action: Str, values: [Int], perform: fn(Str, [Int]) -> Int fails Busy | E) -> Reply
    fails E {
  claim if succeeds and result is :done(answer, done) {
    done == Action { name: action.bytes, values, answer }
  }

  answer = perform(action, values) catch Busy(_) { return :busy }
  :done(answer, proof_only(Action { name: action.bytes, values, answer }))
}
