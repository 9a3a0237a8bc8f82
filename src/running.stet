// Runs a script from its start, or from a wait, until it ends or waits again.

part of machine

// Stops a script that loops without waiting from holding up the other callers.
const default_max_steps = 1_000_000

// Runs a function until it returns or waits. `perform` is given each action's name and arguments,
// and returns its answer. If it fails, the script ends with that failure. If it's `Busy`, there's
// no wait to go back to, so the script ends with a fault. For no limit, pass `max_steps: none`.
pub fn Program.start<E>(
  self,
  name: Str,
  arguments: [Int],
  perform: fn(Str, [Int]) -> Int fails Busy | E,
  max_steps: Size? = default_max_steps,
) -> Outcome fails BadStart | BadRecord | Fault | E {
  claim never fails BadRecord
  claim if fails Fault(fault) { fault.cause != :out_of_steps or max_steps is not none }
  claim (fails BadStart(_)) == not any function in @script.functions {
    function.name == name and function.parameter_count == arguments.size
  }

  claim if succeeds and result is :waiting(given) { @recognizes(given) and @bounds(given) }

  // It does what the blocking script would, up to its first wait.
  claim every source: Script {
    every id, function in source.functions {
      if @runs(source) and function.name == name {
        (if succeeds {
          ends_with(@at_start(source, id, arguments), max_steps, actions_done(), result)
        })
          and if fails Fault(fault) {
            faults_with(@at_start(source, id, arguments), max_steps, actions_done(), fault)
          }
      }
    }
  } except [perform]

  // Busy is always a fault, and no action follows it.
  claim not (succeeds and result is :busy(_))
  claim (fails Fault { cause: :busy, .. }) == (ask returned :busy) except [perform]
  claim before ask(_, _, _) { ask never returned :busy } except [perform]

  id = @ids.get(name) else fail BadStart.unknown_function
  if arguments.size != @script.functions[id].parameter_count { fail BadStart.wrong_argument_count }
  machine = Machine.starting(self, id, arguments)
  prove every source: Script {
    if @runs(source) {
      machine.tracks(self, @at_start(source, id, arguments), 0, [])
    }
  } by {
    start_is_tracked(self, machine, source, arguments)
  }

  prove every source: Script {
    every other, function in source.functions {
      if @runs(source) and function.name == name { other == id }
    }
  }

  @run(machine, none, perform, max_steps)
}

// Gives a waiting caller's keypress to their script, and runs it until it returns or waits again.
// If the host is `Busy` at the first action, it gets the record back. At a later one, the script
// ends with a fault.
pub fn Program.resume<E>(
  self,
  take waiting: Record,
  key: Int,
  perform: fn(Str, [Int]) -> Int fails Busy | E,
  max_steps: Size? = default_max_steps,
) -> Outcome fails BadRecord | Fault | E {
  claim if fails Fault(fault) { fault.cause != :out_of_steps or max_steps is not none }

  // A record is refused before any action is done, or not at all.
  claim if fails BadRecord(_) { ask never called } except [perform]

  // A record with the wrong checksum is refused, and the next one gets the right checksum.
  claim if not @recognizes(waiting) { fails BadRecord(_) }
  claim if succeeds and result is :waiting(given) { @recognizes(given) and @bounds(given) }

  // A record in which one byte has changed is always refused.
  claim every given: Record {
    if @recognizes(given) and differ_in_one_byte(given.bytes, waiting.bytes) { fails BadRecord(_) }
  } by {
    checksum.changed_record_shows(given.bytes, waiting.bytes, @fingerprint)
  }

  // A record that was given for a wait is accepted, and carries on just after that wait, with no
  // action repeated or skipped.
  claim every source: Script {
    every stack: Stack {
      if @runs(source) and @recognizes(waiting) and stack.is_saved_in(source, waiting.fields()) {
        (not fails BadRecord(_))
          and (if succeeds {
            ends_with(@after_wait(source, stack, :key(key)), max_steps, actions_done(), result)
          })
          and if fails Fault(fault) {
            faults_with(@after_wait(source, stack, :key(key)), max_steps, actions_done(), fault)
          }
      }
    }
  } except [perform]

  // A record that's deeper than the limit gives a fault before any action.
  claim every source: Script {
    every stack: Stack {
      if @runs(source)
          and @recognizes(waiting)
          and stack.is_saved_in(source, waiting.fields())
          and @after_wait(source, stack, :key(key)).is_too_deep() {
        fails Fault(_) and ask never called
      }
    }
  } except [perform]

  // Busy keeps the caller at the first action, and is a fault at any other. No action follows it.
  claim (succeeds and result is :busy(_)) == (ask returned :busy and ask.calls.size == 1) except [
    perform,
  ]
  claim (fails Fault { cause: :busy, .. }) == (ask returned :busy and ask.calls.size > 1) except [
    perform,
  ]
  claim before ask(_, _, _) { ask never returned :busy } except [perform]

  // A caller who's kept has lost nothing, and has had nothing done that another key could repeat.
  claim if succeeds and result is :busy(kept) {
    kept.bytes == waiting.bytes and actions_done().size == 0
  } except [perform]

  fields = checksum.strip(waiting.bytes, @fingerprint) else fail BadRecord {}
  @run(Machine.resuming(self, fields, :key(key)), waiting.bytes, perform, max_steps)
}

// Raises the code at a waiting caller's wait. Otherwise it's just like `resume`, and so are its
// claims.
pub fn Program.interrupt<E>(
  self,
  take waiting: Record,
  code: Int,
  perform: fn(Str, [Int]) -> Int fails Busy | E,
  max_steps: Size? = default_max_steps,
) -> Outcome fails BadRecord | Fault | E {
  claim if fails Fault(fault) { fault.cause != :out_of_steps or max_steps is not none }

  claim if fails BadRecord(_) { ask never called } except [perform]

  claim if not @recognizes(waiting) { fails BadRecord(_) }
  claim if succeeds and result is :waiting(given) { @recognizes(given) and @bounds(given) }

  claim every given: Record {
    if @recognizes(given) and differ_in_one_byte(given.bytes, waiting.bytes) { fails BadRecord(_) }
  } by {
    checksum.changed_record_shows(given.bytes, waiting.bytes, @fingerprint)
  }

  claim every source: Script {
    every stack: Stack {
      if @runs(source) and @recognizes(waiting) and stack.is_saved_in(source, waiting.fields()) {
        (not fails BadRecord(_))
          and (if succeeds {
            ends_with(
              @after_wait(source, stack, :interrupt(code)),
              max_steps,
              actions_done(),
              result,
            )
          })
          and if fails Fault(fault) {
            faults_with(
              @after_wait(source, stack, :interrupt(code)),
              max_steps,
              actions_done(),
              fault,
            )
          }
      }
    }
  } except [perform]

  claim every source: Script {
    every stack: Stack {
      if @runs(source)
          and @recognizes(waiting)
          and stack.is_saved_in(source, waiting.fields())
          and @after_wait(source, stack, :interrupt(code)).is_too_deep() {
        fails Fault(_) and ask never called
      }
    }
  } except [perform]

  claim (succeeds and result is :busy(_)) == (ask returned :busy and ask.calls.size == 1) except [
    perform,
  ]
  claim (fails Fault { cause: :busy, .. }) == (ask returned :busy and ask.calls.size > 1) except [
    perform,
  ]
  claim before ask(_, _, _) { ask never returned :busy } except [perform]

  claim if succeeds and result is :busy(kept) {
    kept.bytes == waiting.bytes and actions_done().size == 0
  } except [perform]

  fields = checksum.strip(waiting.bytes, @fingerprint) else fail BadRecord {}
  @run(Machine.resuming(self, fields, :interrupt(code)), waiting.bytes, perform, max_steps)
}

// `resumed` is the record that the machine begins at, if there is one.
fn Program.run<E>(
  self,
  take machine: Machine,
  resumed: [u8]?,
  perform: fn(Str, [Int]) -> Int fails Busy | E,
  max_steps: Size?,
) -> Outcome fails BadRecord | Fault | E {
  proved require machine.is_sound(self) and machine.saving.items().size == 0
  claim if fails Fault(fault) { fault.cause != :out_of_steps or max_steps is not none }
  claim if fails BadRecord(_) { machine.signal is not none }
  claim if fails BadRecord(_) { ask never called } except [perform]
  claim if succeeds and result is :waiting(given) { @recognizes(given) and @bounds(given) }
  claim every origin: Origin {
    if machine.tracks(self, origin, 0, []) {
      (not fails BadRecord(_))
        and (if succeeds { ends_with(origin, max_steps, actions_done(), result) })
        and if fails Fault(fault) { faults_with(origin, max_steps, actions_done(), fault) }
    }
  } except [perform]

  claim every origin: Origin {
    if machine.tracks(self, origin, 0, []) and origin.is_too_deep() {
      fails Fault(_) and ask never called
    }
  } except [perform]

  // An action that failed may still have taken effect, so it isn't tried again, and none follows.
  claim before ask(_, _, _) { ask never failed } except [perform]

  claim before ask(_, _, _) { ask never returned :busy } except [perform]
  claim (succeeds and result is :busy(_))
    == (ask returned :busy and ask.calls.size == 1 and resumed is not none) except [perform]
  claim (fails Fault { cause: :busy, .. })
    == (ask returned :busy and (ask.calls.size > 1 or resumed is none)) except [perform]
  claim if succeeds and result is :busy(kept) {
    resumed is some(bytes) and kept.bytes == bytes and actions_done().size == 0
  } except [perform]

  var values = List<Int>(), steps_left = max_steps, has_acted = false
  spec var steps = paths.Steps { count: 0 }
  loop {
    decreases (steps_left else 0, machine.most_for_free(self))

    // Under a limit, the measure counts down to an end.
    invariant (steps_left is none) == (max_steps is none) and machine.most_for_free(self) >= 0

    invariant if steps_left is some(left) and max_steps is some(limit) {
      left == limit - steps.count
    }

    // No script or record gets more calls in progress than the limit allows.
    invariant machine.depth() <= @max_depth

    invariant machine.is_sound(self) and machine.has_room_to_pause(self)
    invariant has_acted == (ask called) and ask never returned :busy
    invariant machine.signal is none or ((old machine).signal is not none and ask never called)
    invariant every origin: Origin {
      if (old machine).tracks(self, origin, 0, []) {
        machine.tracks(self, origin, steps.count, actions_done())
      }
    }

    spec (before, left_before, taken, done) = (machine, steps_left, steps.count, actions_done())
    spec steps = paths.Steps { count: taken + machine.cost(self) }
    proof step_can_run(self, machine)
    proof failures_are_tracked(self, machine, taken, done)
    if steps_left is some(left) and @is_step[machine.function][machine.position] {
      if left == 0 {
        proof limit_is_reached(max_steps, taken, done, machine.fault(self, :out_of_steps))
        fail machine.fault(self, :out_of_steps)
      }

      steps_left = left - 1
    }

    proof faults_fit(max_steps, steps, done)
    var answer = 0
    if machine.instruction(self) is :act(_, action, arguments) {
      proof busy_is_tracked(self, machine, taken, done)
      machine.get_all(arguments, edit values)
      :done(given, _) = ask(@script.actions[action], values, perform) else {
        // Going back to the wait after an action would have that action done twice.
        if not has_acted and resumed is some(bytes) { return :busy(Record { bytes }) }
        fail machine.fault(self, :busy)
      }

      answer = given
      has_acted = true
    }

    prove actions_done() == done + machine.actions(self, answer)
    status = machine.step(self, answer)
    proof steps_keep_track(self, before, machine, taken, done, answer, status)
    proof endings_fit(machine, max_steps, steps, actions_done())

    // The loop's measure falls only under a limit, so it's proved from here, for proved.stet.
    prove if status is :running and max_steps is not none {
      (steps_left else 0) < (left_before else 0)
        or (steps_left == left_before and machine.most_for_free(self) < before.most_for_free(self))
    }

    match status {
      :running => {}
      :finished(result) => return :finished(result)
      :paused => return :waiting(machine.seal(self))
    }
  }
}

type Reply = done(Int, ProofOnly<Action>) | busy

// Every action goes through here, so that claims can speak of it.
fn ask<E>(action: Str, values: [Int], perform: fn(Str, [Int]) -> Int fails Busy | E) -> Reply
    fails E {
  claim if succeeds and result is :done(answer, done) {
    done == Action { name: action.bytes, values, answer }
  }

  answer = perform(action, values) catch Busy(_) { return :busy }
  :done(answer, proof_only(Action { name: action.bytes, values, answer }))
}
