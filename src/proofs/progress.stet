// What `Program.run` knows each time round its loop. The code only counts down from its limit, so
// the steps that have been taken are counted here.

part of machine

// How far a run has got, between one instruction and the next.
spec data Progress { machine: Machine, steps_left: Size?, actions: List<Action> }

// The machine can go on, and keeps pace with any blocking script that it began with.
spec fn Progress.follows_from(self, first: Machine, program: Program, max_steps: Size?) -> Bool {
  @machine.is_sound(program)
    and @machine.has_room_to_pause(program)
    and (@steps_left is none) == (max_steps is none)
    and @machine.most_for_free(program) >= 0
    and (@machine.signal is none or first.signal is not none)
    and every origin: Origin {
      if first.tracks(program, origin, 0, []) { @keeps_pace(program, origin, max_steps) }
    }
}

// The blocking script gets this far too, in the steps that have been taken from any limit.
spec fn Progress.keeps_pace(self, program: Program, origin: Origin, max_steps: Size?) -> Bool {
  opaque

  any steps: paths.Steps { @has_taken(steps.count, program, origin, max_steps) }
}

spec fn Progress.has_taken(
  self,
  steps: Int,
  program: Program,
  origin: Origin,
  max_steps: Size?,
) -> Bool {
  @machine.tracks(program, origin, steps, @actions)
    and if max_steps is some(limit) {
      @steps_left is some(left) and left == limit - steps
    } else {
      @steps_left is none
    }
}

proof fn pace_begins(program: Program, machine: Machine, max_steps: Size?) {
  spec now = Progress { machine, steps_left: max_steps, actions: [] }

  claim every origin: Origin {
    if machine.tracks(program, origin, 0, []) { now.keeps_pace(program, origin, max_steps) }
  }
}

// If the next instruction has no step left, is at fault or finds the host busy, that ending matches
// the blocking script.
spec fn Progress.may_end_early(self, program: Program, origin: Origin, max_steps: Size?) -> Bool {
  if @steps_left is some(0) and @machine.cost(program) > 0 {
    return faults_with(origin, max_steps, @actions, @machine.fault(program, :out_of_steps))
  }

  (every fault: Fault {
    if @machine.is_at_fault(program, fault) { faults_with(origin, max_steps, @actions, fault) }
  })
    and if @machine.next(program) is :act(_, _, _) {
      faults_with(origin, max_steps, @actions, @machine.fault(program, :busy))
        and if @actions.size == 0 {
          every kept: Record { ends_with(origin, max_steps, @actions, :busy(kept)) }
        }
    }
}

proof fn early_endings_match(program: Program, max_steps: Size?, now: Progress) {
  spec machine = now.machine

  require machine.is_placed(program)

  claim program.can_run(machine.function, machine.position) by { step_can_run(program, machine) }
  claim every origin: Origin {
    if now.keeps_pace(program, origin, max_steps) {
      machine.can_read(program)
        and (machine.signal is not none or not origin.is_too_deep())
        and now.may_end_early(program, origin, max_steps)
    }
  } by {
    prove every steps: paths.Steps {
      if now.has_taken(steps.count, program, origin, max_steps) {
        machine.can_read(program)
          and (machine.signal is not none or not origin.is_too_deep())
          and now.may_end_early(program, origin, max_steps)
      }
    } by {
      failures_are_tracked(program, machine, steps.count, now.actions)
      if machine.next(program) is :act(_, _, _) {
        busy_is_tracked(program, machine, steps.count, now.actions)
      }
    }
  }
}

// Whether the last instruction went on, finished or paused, that matches the blocking script.
spec fn Progress.may_have(
  self,
  status: Status,
  program: Program,
  origin: Origin,
  max_steps: Size?,
) -> Bool {
  match status {
    :running => @keeps_pace(program, origin, max_steps)
    :finished(value) => ends_with(origin, max_steps, @actions, :finished(value))
    :paused => every given: Record {
      if record.holds(given.fields(), 0, @machine.saving.items()) {
        ends_with(origin, max_steps, @actions, :waiting(given))
      }
    }
  }
}

proof fn step_keeps_pace(
  program: Program,
  max_steps: Size?,
  before: Progress,
  after: Progress,
  answer: Word,
  status: Status,
) {
  spec cost = before.machine.cost(program)

  require before.machine.is_sound(program),
    after.machine.follows(program.script, before.machine, answer, status)
  require status is not :running or after.machine.depth() <= program.max_depth
  require after.actions == before.actions + before.machine.actions(program, answer)
  require if before.steps_left is some(left) {
    after.steps_left is some(fewer) and fewer == left - cost
  } else {
    after.steps_left is none
  }

  claim every origin: Origin {
    if before.keeps_pace(program, origin, max_steps) {
      after.may_have(status, program, origin, max_steps)
    }
  } by {
    prove every steps: paths.Steps {
      if before.has_taken(steps.count, program, origin, max_steps) {
        after.may_have(status, program, origin, max_steps)
      }
    } by {
      steps_keep_track(
        program, before.machine, after.machine, steps.count, before.actions, answer, status,
      )
    }
  }
}
