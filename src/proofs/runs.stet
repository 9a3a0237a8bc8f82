// Joins the machine's steps into whole calls of `start` and `resume`.

part of machine

// `inner` is the whole stack, but for the calls that were left out of the record.
spec fn is_kept_of(origin: Origin, inner: Stack, whole: Stack) -> Bool {
  stands_for(origin.source, inner, whole) and whole.depth() == origin.left_out + inner.depth()
}

// The blocking script does these actions on its way to `stack`, which may lack the calls that will
// never run again.
spec fn comes_to(origin: Origin, actions: [Action], stack: Stack) -> Bool {
  opaque

  any whole: Stack {
    runs_to(origin, actions, whole) and is_kept_of(origin, stack, whole)
  }
}

// The rewritten script has done these actions, and so has the blocking one on its way to `stack`.
// Until the keypress is received, `stack` is the wait that comes just before the start.
spec fn mirrors(
  origin: Origin,
  target: Script,
  state: State,
  stack: Stack,
  actions: [Action],
) -> Bool {
  source = origin.source
  if state.key is some(key) {
    simulation.is_resuming(source, target, state, stack)
      and is_kept_of(origin, stack.step(source, key), origin.start)
      and actions.size == 0
  } else {
    comes_to(origin, actions, stack)
      and (simulation.is_running(source, target, state, stack)
        or simulation.is_pausing(source, state, stack))
  }
}

spec fn Machine.tracks(self, program: Program, origin: Origin, actions: [Action]) -> Bool {
  opaque

  program.runs(origin.source) and origin.max_depth == program.max_depth and any state: State {
    @shows(state) and any stack: Stack { mirrors(origin, program.script, state, stack, actions) }
  }
}

// The action that the next instruction does, if it is one.
spec fn Machine.actions(self, program: Program, answer: Word) -> [Action] {
  some(:act(_, id, arguments)) =
    paths.code_of(program.script, @function).get(@position) else return []
  name = program.script.actions.get(id) else return []
  [
    Action {
      name: name.bytes,
      values: arguments.map(from => @registers.get(@base + from) else 0),
      answer,
    },
  ]
}

// The items that the machine has saved are those of a wait that the blocking script comes to.
spec fn Machine.has_saved(self, origin: Origin, actions: [Action]) -> Bool {
  any end: Stack {
    runs_to(origin, actions, end)
      and simulation.has_paused(origin.source, end, @function, @saving.items())
  }
}

spec fn Machine.has_come_to(
  self,
  program: Program,
  origin: Origin,
  actions: [Action],
  status: Status,
) -> Bool {
  match status {
    :running => @tracks(program, origin, actions)
    :finished(value) => returns_value(origin, actions, value)
    :paused => @has_saved(origin, actions)
  }
}

proof fn run_begins(origin: Origin) {
  require not origin.is_too_deep()
  claim runs_to(origin, [], origin.start)

  prove blocking.run_with(origin, Answers { list: [] }.list).stack == origin.start
}

proof fn run_goes_on(origin: Origin, actions: [Action], stack: Stack, answer: Word) {
  spec source = origin.source
  spec more = actions + stack.actions(source, answer)

  require runs_to(origin, actions, stack), stack.ending(source) is none
  require not stack.calls_past(source, origin.limit())

  claim runs_to(origin, more, stack.step(source, answer))

  prove every answers: Answers {
    if blocking.run_with(origin, answers.list).stack == stack
        and blocking.run_with(origin, answers.list).actions == actions {
      runs_to(origin, more, stack.step(source, answer))
    }
  } by {
    run = blocking.run_with(origin, Answers { list: answers.list + [answer] }.list)
    prove run.stack == stack.step(source, answer) and run.actions == more
  }
}

proof fn comes_further(origin: Origin, actions: [Action], stack: Stack, answer: Word) {
  spec source = origin.source
  spec more = actions + stack.actions(source, answer)

  require comes_to(origin, actions, stack), stack.is_reached(source), stack.ending(source) is none
  require not stack.calls_past(source, origin.max_depth)

  claim comes_to(origin, more, stack.step(source, answer))

  prove every whole: Stack {
    if runs_to(origin, actions, whole) and is_kept_of(origin, stack, whole) {
      comes_to(origin, more, stack.step(source, answer))
    }
  } by {
    run_goes_on(origin, actions, whole, answer)
    dropping.steps_alike(source, stack, whole, answer)
  }
}

// The calls that were dropped make no difference to how a run ends.
proof fn ends_alike(origin: Origin, actions: [Action], stack: Stack) {
  spec source = origin.source

  require comes_to(origin, actions, stack)

  claim any whole: Stack {
    runs_to(origin, actions, whole)
      and whole.top == stack.top
      and whole.depth() == origin.left_out + stack.depth()
      and whole.ending(source) == stack.ending(source)
      and whole.needed(source) == stack.needed(source)
  }
}

proof fn tracking_is_shown(
  program: Program,
  machine: Machine,
  origin: Origin,
  state: State,
  stack: Stack,
  actions: [Action],
) {
  require program.runs(origin.source),
    origin.max_depth == program.max_depth,
    machine.shows(state),
    mirrors(origin, program.script, state, stack, actions)
  claim machine.tracks(program, origin, actions)
}

// Whichever phase it's in, the record fits, and only the blocking script's own ending ends it.
proof fn mirrored_step(
  origin: Origin,
  target: Script,
  state: State,
  stack: Stack,
  actions: [Action],
  answer: Word,
) {
  spec source = origin.source
  spec is_too_deep = state.stack.calls_past(target, origin.max_depth)

  require is_rewriting_of(source, target), mirrors(origin, target, state, stack, actions)

  claim state.can_read(target) and gets_as_far(origin, actions)
  claim if state.stack.ending(target) is not none or (state.key is none and is_too_deep) {
    comes_to(origin, actions, stack)
      and (not is_too_deep or stack.calls_past(source, origin.max_depth))
      and stack.ending(source) == state.stack.ending(target)
      and stack.top.function == state.stack.top.function
      and stack.top.position == state.stack.top.position
      and stack.top.is_reached(source)
  }

  claim if state.key is not none and is_too_deep { origin.is_too_deep() and actions.size == 0 }

  simulation.any_step(source, target, state, stack, answer)

  // A call that's refused is one of the blocking script's own, or else one of the record's.
  if is_too_deep { simulation.calls_match(source, target, state, stack) }
}

proof fn step_keeps_track(
  program: Program,
  before: Machine,
  after: Machine,
  origin: Origin,
  state: State,
  stack: Stack,
  actions: [Action],
  answer: Word,
  status: Status,
) {
  spec source = origin.source
  spec target = program.script

  require program.runs(source),
    before.is_sound(program),
    before.shows(state),
    mirrors(origin, target, state, stack, actions)
  require after.follows(target, before, answer, status)
  require origin.max_depth == program.max_depth,
    status is not :running or after.depth() <= program.max_depth

  claim after.has_come_to(program, origin, actions + before.actions(program, answer), status)

  (next, more) = (state.step(target, answer), actions + before.actions(program, answer))
  prove before.actions(program, answer) == state.stack.actions(target, answer)
  simulation.any_step(source, target, state, stack, answer)
  prove after.follows_state(target, state, answer, status)
  if status is :running {
    if state.key is some(key) and state.stack.top.instruction(target) is :receive(_, _) {
      run_begins(origin)
      tracking_is_shown(program, after, origin, next, stack.step(source, key), more)
    } else {
      if simulation.takes_own_step(source, target, state, stack) {
        comes_further(origin, actions, stack, answer)
        tracking_is_shown(program, after, origin, next, stack.step(source, answer), more)
      } else {
        tracking_is_shown(program, after, origin, next, stack, more)
      }
    }
  } else {
    prove more == actions
    ends_alike(origin, actions, stack)
  }
}

proof fn steps_keep_track(
  program: Program,
  before: Machine,
  after: Machine,
  actions: [Action],
  answer: Word,
  status: Status,
) {
  require before.is_sound(program), after.follows(program.script, before, answer, status)
  require status is not :running or after.depth() <= program.max_depth
  claim every origin: Origin {
    if before.tracks(program, origin, actions) {
      after.has_come_to(program, origin, actions + before.actions(program, answer), status)
    }
  } by {
    prove every state: State {
      every stack: Stack {
        if before.shows(state) and mirrors(origin, program.script, state, stack, actions) {
          after.has_come_to(program, origin, actions + before.actions(program, answer), status)
        }
      }
    } by {
      step_keeps_track(program, before, after, origin, state, stack, actions, answer, status)
    }
  }
}

spec fn Machine.can_read(self, program: Program) -> Bool {
  any state: State { @shows(state) and state.can_read(program.script) }
}

spec fn Machine.is_at_fault(self, program: Program, fault: Fault) -> Bool {
  opaque

  every stack: Stack {
    if @holds(stack) { is_fault_of(program.script, program.max_depth, stack, fault) }
  }
}

// What a step's failure, or running out of steps before it, would mean.
proof fn failures_are_tracked(program: Program, machine: Machine, actions: [Action]) {
  claim every origin: Origin {
    if machine.tracks(program, origin, actions) {
      machine.can_read(program)
        and (machine.signal is not none or not origin.is_too_deep())
        and gets_as_far(origin, actions)
        and every fault: Fault {
          if machine.is_at_fault(program, fault) { faults_with(origin, actions, fault) }
        }
    }
  } by {
    prove every state: State {
      every stack: Stack {
        if machine.shows(state) and mirrors(origin, program.script, state, stack, actions) {
          state.can_read(program.script) and gets_as_far(origin, actions) and every fault: Fault {
            if machine.is_at_fault(program, fault) { faults_with(origin, actions, fault) }
          }
        }
      }
    } by {
      mirrored_step(origin, program.script, state, stack, actions, 0)
    }
  }
}

proof fn resumable_are_waiting(program: Program, source: Script) {
  spec waiting = paths.waiting_functions(source)
  spec resumable = program.resumable.map(id => Int(id))

  require program.runs(source)

  claim resumable == waiting

  prove every id in 0..source.functions.size {
    program.script.functions[id].is_resumable() == paths.might_wait(source, id)
  }

  prove every id in resumable { waiting.has(id) }
  same_members_sorted(resumable, waiting, (a, b) => a < b)
}

proof fn start_is_tracked(program: Program, machine: Machine, source: Script, arguments: [Word]) {
  spec origin = program.at_start(source, machine.function, arguments)
  spec state = State { stack: origin.start, unread: [], written: [], key: none }

  require program.runs(source),
    machine.function < program.script.functions.size,
    machine.shows(state)

  claim machine.tracks(program, origin, [])

  paths.entry_is_reached(source, machine.function, 0)
  run_begins(origin)
}

// A record's first item is the choice of its outermost function.
spec fn Program.is_outermost(self, item: record.Item, id: Int) -> Bool {
  item is :choice(index, count)
    and count == @resumable.size
    and index < count
    and @resumable[index] == id
}

proof fn outermost_is_chosen(program: Program, source: Script, waiting: Stack) {
  require program.runs(source), waiting.is_waiting(source)
  claim program.is_outermost(waiting.outermost(source), waiting.frame(0).function)

  resumable_are_waiting(program, source)
  simulation.code_at(source, program.script, waiting.frame(0))
}

proof fn resume_is_tracked(
  program: Program,
  machine: Machine,
  source: Script,
  whole: Stack,
  signal: Signal,
) {
  spec waiting = whole.needed(source)
  spec id = waiting.frame(0).function
  spec entry = Stack.starting(id, []).at(paths.code_of(program.script, id).size - 1)
  spec state = State { stack: entry, unread: waiting.items_from(source, 0), written: [], key: 0 }

  require program.runs(source), waiting.is_waiting(source), machine.shows(state)

  claim machine.tracks(program, program.after_wait(source, whole, signal), [])

  // The record's calls stand for all of the blocking script's, and still do after the keypress.
  dropping.needed_stands_for_all(source, whole)
  dropping.steps_alike(source, waiting, whole, 0)
  simulation.code_at(source, program.script, waiting.frame(0))
}
