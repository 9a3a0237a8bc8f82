// Joins the machine's steps into whole calls of `start`, `resume` and `interrupt`.

part of machine

// The rewritten script has taken these steps and done these actions, and so has the blocking one on
// its way to `stack`. Until the signal is received, `stack` is the wait that the origin starts at.
spec fn mirrors(
  origin: Origin,
  target: Script,
  state: State,
  stack: Stack,
  steps: Int,
  actions: [Action],
) -> Bool {
  source = origin.source
  if state.stack.signal is some(signal) {
    simulation.is_resuming(source, target, state, stack)
      and origin.start == stack.woken(source, signal)
      and steps == 0
      and actions.size == 0
  } else {
    (runs_to(origin, steps, actions, stack) and simulation.is_running(source, target, state, stack))
      or (ends_at(origin, steps, actions, stack) and simulation.is_pausing(source, state, stack))
  }
}

spec fn Machine.tracks(
  self,
  program: Program,
  origin: Origin,
  steps: Int,
  actions: [Action],
) -> Bool {
  opaque

  program.runs(origin.source) and origin.max_depth == program.max_depth and any state: State {
    @shows(state) and any stack: Stack {
      mirrors(origin, program.script, state, stack, steps, actions)
    }
  }
}

spec fn Machine.cost(self, program: Program) -> Int {
  pausing.cost_at(program.script, @function, @position)
}

// The action that the next instruction does, if it is one.
spec fn Machine.actions(self, program: Program, answer: Word) -> [Action] {
  some(:act(_, id, arguments)) =
    paths.code_of(program.script, @function).get(@position) else return []
  name = program.script.actions.get(id) else return []
  [
    Action {
      name: name.bytes,
      values: arguments.map(from => @registers.get(@base + from) else 0),
      answer,
    },
  ]
}

// The items that the machine has saved are those of a wait that the blocking script comes to.
spec fn Machine.has_saved(self, origin: Origin, steps: Int, actions: [Action]) -> Bool {
  any end: Stack {
    ends_at(origin, steps, actions, end)
      and simulation.has_paused(origin.source, end, @saving.items())
  }
}

spec fn Machine.has_come_to(
  self,
  program: Program,
  origin: Origin,
  steps: Int,
  actions: [Action],
  status: Status,
) -> Bool {
  match status {
    :running => @tracks(program, origin, steps, actions)
    :finished(value) => returns_value(origin, steps, actions, value)
    :paused => @has_saved(origin, steps, actions)
  }
}

proof fn run_begins(origin: Origin) {
  require not origin.is_too_deep()
  claim runs_to(origin, 0, [], origin.start)

  prove blocking.run_with(origin, Answers { list: [] }.list).stack == origin.start
}

proof fn run_goes_on(origin: Origin, steps: Int, actions: [Action], stack: Stack, answer: Word) {
  spec source = origin.source
  spec more = actions + stack.actions(source, answer)

  require runs_to(origin, steps, actions, stack), stack.ending(source) is none
  require not stack.calls_past(source, origin.max_depth)

  claim runs_to(origin, steps + stack.cost(), more, stack.step(source, answer))

  prove every answers: Answers {
    if blocking.run_with(origin, answers.list).stack == stack
        and blocking.run_with(origin, answers.list).steps == steps
        and blocking.run_with(origin, answers.list).actions == actions {
      runs_to(origin, steps + stack.cost(), more, stack.step(source, answer))
    }
  } by {
    run = blocking.run_with(origin, Answers { list: answers.list + [answer] }.list)
    prove run.stack == stack.step(source, answer)
      and run.steps == steps + stack.cost()
      and run.actions == more
  }
}

proof fn tracking_is_shown(
  program: Program,
  machine: Machine,
  origin: Origin,
  state: State,
  stack: Stack,
  steps: Int,
  actions: [Action],
) {
  require program.runs(origin.source),
    origin.max_depth == program.max_depth,
    machine.shows(state),
    mirrors(origin, program.script, state, stack, steps, actions)
  claim machine.tracks(program, origin, steps, actions)
}

// Where the blocking script is when the rewritten one is about to run one of its instructions.
spec fn own_stack(origin: Origin, target: Script, state: State, stack: Stack) -> Stack? {
  if state.stack.signal is none {
    return if simulation.takes_own_step(origin.source, target, state, stack) { stack } else { none }
  }

  if state.stack.top.instruction(target) is :receive(_, _) { origin.start } else { none }
}

// Whichever phase it's in, a step is one of the blocking script's own, or else can't be seen.
proof fn mirrored_step(
  origin: Origin,
  target: Script,
  state: State,
  stack: Stack,
  steps: Int,
  actions: [Action],
  answer: Word,
) {
  spec (source, next) = (origin.source, state.step(target, answer))

  require is_rewriting_of(source, target), mirrors(origin, target, state, stack, steps, actions)
  require state.stack.outer.size + 1 <= origin.max_depth

  claim if state.cost(target) > 0 {
    runs_to(origin, steps, actions, stack) and simulation.is_in_step(source, target, state, stack)
  }

  claim if own_stack(origin, target, state, stack) is some(own) {
    runs_to(origin, steps, actions, own)
      and simulation.steps_alike(source, target, state, own, answer)
      and state.cost(target) == own.cost()
  } else {
    simulation.is_quiet(target, state, answer)
      and (not state.calls_past(target, origin.max_depth)
        or (origin.is_too_deep() and actions.size == 0))
      and if state.is_done_pausing(target) {
        ends_at(origin, steps + state.cost(target), actions, stack)
          and simulation.has_paused(source, stack, next.written)
      } else {
        mirrors(origin, target, next, stack, steps + state.cost(target), actions)
      }
  }

  if state.stack.signal is some(signal) {
    simulation.resuming_is_free(source, target, state, stack)
    simulation.step_with_signal(source, target, state, stack, signal, answer)
    if state.stack.top.instruction(target) is :receive(_, _) { run_begins(origin) }
  } else {
    if simulation.is_running(source, target, state, stack) {
      simulation.running_costs(source, target, state, stack)
    }

    if simulation.is_pausing(source, state, stack) {
      simulation.pausing_is_free(source, target, state, stack)
    }

    simulation.step_with_no_signal(source, target, state, stack, answer)
  }
}

proof fn step_keeps_track(
  program: Program,
  before: Machine,
  after: Machine,
  origin: Origin,
  state: State,
  stack: Stack,
  steps: Int,
  actions: [Action],
  answer: Word,
  status: Status,
) {
  spec source = origin.source
  spec target = program.script

  require program.runs(source),
    before.is_sound(program),
    before.shows(state),
    mirrors(origin, target, state, stack, steps, actions)
  require after.follows(target, before, answer, status)
  require origin.max_depth == program.max_depth,
    status is not :running or after.depth() <= program.max_depth

  claim after.has_come_to(
    program,
    origin,
    steps + before.cost(program),
    actions + before.actions(program, answer),
    status,
  )

  (next, more) = (state.step(target, answer), actions + before.actions(program, answer))
  step_can_run(program, before)
  prove before.actions(program, answer) == state.stack.actions(target, answer)
  mirrored_step(origin, target, state, stack, steps, actions, answer)
  prove after.follows_state(target, state, answer, status)
  if status is :running {
    if own_stack(origin, target, state, stack) is some(own) {
      prove not state.calls_past(target, origin.max_depth)
      run_goes_on(origin, steps, actions, own, answer)
      tracking_is_shown(
        program,
        after,
        origin,
        next,
        own.step(source, answer),
        steps + own.cost(),
        more,
      )
    } else {
      prove more == actions
      tracking_is_shown(program, after, origin, next, stack, steps + state.cost(target), more)
    }
  } else {
    prove more == actions
  }
}

proof fn steps_keep_track(
  program: Program,
  before: Machine,
  after: Machine,
  steps: Int,
  actions: [Action],
  answer: Word,
  status: Status,
) {
  require before.is_sound(program), after.follows(program.script, before, answer, status)
  require status is not :running or after.depth() <= program.max_depth
  claim every origin: Origin {
    if before.tracks(program, origin, steps, actions) {
      after.has_come_to(
        program,
        origin,
        steps + before.cost(program),
        actions + before.actions(program, answer),
        status,
      )
    }
  } by {
    prove every state: State {
      every stack: Stack {
        if before.shows(state) and mirrors(origin, program.script, state, stack, steps, actions) {
          after.has_come_to(
            program,
            origin,
            steps + before.cost(program),
            actions + before.actions(program, answer),
            status,
          )
        }
      }
    } by {
      step_keeps_track(program, before, after, origin, state, stack, steps, actions, answer, status)
    }
  }
}

spec fn Machine.can_read(self, program: Program) -> Bool {
  any state: State { @shows(state) and state.can_read(program.script) }
}

spec fn Machine.is_at_fault(self, program: Program, fault: Fault) -> Bool {
  opaque

  every state: State {
    if @shows(state) and state.can_read(program.script) { is_fault_in(program, state, fault) }
  }
}

spec fn is_fault_in(program: Program, state: State, fault: Fault) -> Bool {
  (target, id) = (program.script, state.stack.top.function)
  0 <= id < target.functions.size
    and fault.function == target.functions[id].name
    and fault.position == state.written_position(target)
    and if fault.cause is :too_deep {
      state.calls_past(target, program.max_depth)
    } else {
      is_cause_of(state.ending(target), fault.cause)
    }
}

// If the next instruction costs a step, the blocking script is about to take one in the same place.
spec fn Machine.may_run_out(
  self,
  program: Program,
  origin: Origin,
  steps: Int,
  actions: [Action],
) -> Bool {
  @cost(program) == 0 or runs_out(origin, steps, actions, @fault(program, :out_of_steps))
}

// What a step's failure, or running out of steps before it, would mean.
proof fn failures_are_tracked(program: Program, machine: Machine, steps: Int, actions: [Action]) {
  require machine.is_placed(program)
  claim every origin: Origin {
    if machine.tracks(program, origin, steps, actions) {
      machine.can_read(program)
        and (machine.signal is not none or not origin.is_too_deep())
        and machine.may_run_out(program, origin, steps, actions)
        and every fault: Fault {
          if machine.is_at_fault(program, fault) {
            faults_after(origin, steps + machine.cost(program), actions, fault)
          }
        }
    }
  } by {
    prove every state: State {
      every stack: Stack {
        if machine.shows(state) and mirrors(origin, program.script, state, stack, steps, actions) {
          state.can_read(program.script)
            and machine.may_run_out(program, origin, steps, actions)
            and every fault: Fault {
              if is_fault_in(program, state, fault) {
                faults_after(origin, steps + machine.cost(program), actions, fault)
              }
            }
        }
      }
    } by {
      mirrored_step(origin, program.script, state, stack, steps, actions, 0)
      if own_stack(origin, program.script, state, stack) is some(own) {
        simulation.code_at(origin.source, program.script, own.top)
      }
    }
  }
}

// If the machine is at an action, so is the blocking script, and in the same place.
proof fn busy_is_tracked(program: Program, machine: Machine, steps: Int, actions: [Action]) {
  require machine.is_placed(program), machine.next(program) is :act(_, _, _)
  claim every origin: Origin {
    if machine.tracks(program, origin, steps, actions) {
      faults_after(origin, steps + machine.cost(program), actions, machine.fault(program, :busy))
    }
  } by {
    prove every state: State {
      every stack: Stack {
        if machine.shows(state) and mirrors(origin, program.script, state, stack, steps, actions) {
          faults_after(
            origin,
            steps + machine.cost(program),
            actions,
            machine.fault(program, :busy),
          )
        }
      }
    } by {
      mirrored_step(origin, program.script, state, stack, steps, actions, 0)
      simulation.code_at(origin.source, program.script, stack.top)
    }
  }
}

proof fn start_is_tracked(program: Program, machine: Machine, source: Script, arguments: [Word]) {
  spec origin = program.at_start(source, machine.function, arguments)
  spec state = State { stack: origin.start, unread: [], written: [], ways: :both }

  require program.runs(source),
    machine.function < program.script.functions.size,
    machine.shows(state)

  claim machine.tracks(program, origin, 0, [])

  paths.entry_is_reached(source, machine.function, 0)
  run_begins(origin)
}

proof fn resume_is_tracked(
  program: Program,
  machine: Machine,
  source: Script,
  waiting: Stack,
  signal: Signal,
) {
  spec state = simulation.first_state(source, program.script, waiting, signal)
  spec origin = program.after_wait(source, waiting, signal)

  require program.runs(source), waiting.is_waiting(source), machine.shows(state)

  claim machine.tracks(program, origin, 0, [])

  simulation.begins_resuming(source, program.script, waiting, signal)
}

proof fn changed_record_is_not_recognized(program: Program, changed: Record) {
  claim every given: Record {
    if program.recognizes(given) and differ_in_one_byte(given.bytes, changed.bytes) {
      not program.recognizes(changed)
    }
  } by {
    checksum.changed_record_shows(given.bytes, changed.bytes, program.fingerprint)
  }
}
