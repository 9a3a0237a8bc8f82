// What the pass emits is always loaded: its stubs keep resuming apart, and each wait that it has
// left in place is still out of reach.

part of machine

// What's in the place of one of the blocking script's own instructions.
proof fn own_position(source: Script, target: Script, id: Int, position: Int) {
  spec instruction = paths.code_of(target, id)[position]

  require is_rewriting_of(source, target), 0 <= position < paths.code_of(source, id).size

  claim position < paths.code_of(target, id).size and not instruction.is_for_resuming()
  claim not paths.is_reached(source, id, position) or not could_block(target, instruction)
  claim goes_on_pausing(paths.code_of(target, id), position)

  frame = Frame { function: id, position, values: [] }
  if frame.is_reached(source) { simulation.code_at(source, target, frame) }
}

// If this position of the rewritten function is reached, so is the blocking one that it stands for.
spec fn is_accounted_for(source: Script, target: Script, id: Int, position: Int) -> Bool {
  if position < paths.code_of(source, id).size { return paths.is_reached(source, id, position) }
  some(:jump(next)) = paths.code_of(target, id).get(position) else return true
  paths.is_reached(source, id, next)
}

// All that load asks of the way from one rewritten instruction to another.
spec fn is_fair_edge(source: Script, target: Script, id: Int, from: Int, to: Int) -> Bool {
  code = paths.code_of(target, id)
  0 <= from < code.size
    and script.raised <= to < code.size
    and (to < 0
      or not (paths.passes_to(code[from], from, to, true) or paths.raises_to(code[from], to, true))
      or code[to].is_for_resuming()
        == (code[from] is :dispatch(_) | :restore(_) | :restore_by_way(_)))
    and (not (is_accounted_for(source, target, id, from)
        and paths.leads_to(source, code[from], from, to))
      or is_accounted_for(source, target, id, to))
}

proof fn edge_from_own(source: Script, target: Script, id: Int, from: Int, to: Int) {
  spec size = paths.code_of(source, id).size

  require is_rewriting_of(source, target),
    0 <= from < size,
    script.raised <= to < paths.code_of(target, id).size

  claim is_fair_edge(source, target, id, from, to)

  frame = Frame { function: id, position: from, values: [] }
  instruction = paths.code_of(source, id)[from]
  prove source.allows(source.functions[id], instruction)
    and (from + 1 < size or not paths.goes_on(instruction))
  if 0 <= to < size { own_position(source, target, id, to) }
  if frame.is_reached(source) {
    simulation.code_at(source, target, frame)
    if to < size and paths.leads_to(source, instruction, from, to) {
      paths.successor_is_reached(source, id, from, to)
    }
  }
}

proof fn edge_from_stub(source: Script, target: Script, id: Int, from: Int, to: Int) {
  spec code = paths.code_of(target, id)

  require is_rewriting_of(source, target),
    paths.code_of(source, id).size <= from < code.size,
    script.raised <= to < code.size

  claim is_fair_edge(source, target, id, from, to)
  claim code[from] is not :wait(_, _) | :call(_, _, _, _) | :finish(_)
  claim goes_on_pausing(code, from)

  positions = paths.pause_positions(source, id)
  prove pass.is_split(source, id, target.functions[id])
  if from < code.size - 1 {
    number = pass.owner(source, id, from, positions.size)
    point = positions[number]
    prove pass.has_stubs(source, id, number, code)
    simulation.code_at(source, target, Frame { function: id, position: point, values: [] })
    own_position(source, target, id, point + 1)
    if 0 <= to < paths.code_of(source, id).size { own_position(source, target, id, to) }
    if to < paths.code_of(source, id).size
        and paths.leads_to(source, paths.code_of(source, id)[point], point, to) {
      paths.successor_is_reached(source, id, point, to)
    }

    if paths.leads_to(source, paths.code_of(source, id)[point], point, point + 1) {
      paths.successor_is_reached(source, id, point, point + 1)
    }
  }
}

proof fn short_paths_are_accounted_for(source: Script, target: Script, steps: Int) {
  require is_rewriting_of(source, target)
  decreases steps
  claim every id in 0..target.functions.size {
    every position in script.raised..paths.code_of(target, id).size {
      if paths.is_reached_within(target, id, position, steps) {
        is_accounted_for(source, target, id, position)
      }
    }
  } by {
    if steps > 0 {
      short_paths_are_accounted_for(source, target, steps - 1)
      prove every from in 0..paths.code_of(target, id).size {
        is_fair_edge(source, target, id, from, position)
      } by {
        if from < paths.code_of(source, id).size {
          edge_from_own(source, target, id, from, position)
        } else {
          edge_from_stub(source, target, id, from, position)
        }
      }

      paths.entry_is_reached(source, id, 0)
    }
  }
}

proof fn rewritten_is_runnable(source: Script, target: Script) {
  require is_rewriting_of(source, target)
  claim every id, function in target.functions {
    every position in 0..function.code.size { is_runnable_at(target, id, position) }
  } by {
    size = paths.code_of(source, id).size
    if position < size {
      own_position(source, target, id, position)
    } else {
      edge_from_stub(source, target, id, position, position)
    }

    prove every to in 0..function.code.size { is_fair_edge(source, target, id, position, to) } by {
      if position < size {
        edge_from_own(source, target, id, position, to)
      } else {
        edge_from_stub(source, target, id, position, to)
      }
    }

    prove every steps: paths.Steps {
      if paths.is_reached_within(target, id, position, steps.count) {
        is_accounted_for(source, target, id, position)
      }
    } by {
      short_paths_are_accounted_for(source, target, steps.count)
    }
  }
}
