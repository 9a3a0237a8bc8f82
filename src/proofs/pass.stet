part of pass

// The first `count` pause points have their stubs, and the rest of the code is as it was.
spec fn is_split_up_to(
  source: Script,
  id: Int,
  count: Int,
  code: [Instruction],
  ways_back: [Position],
) -> Bool {
  positions = paths.pause_positions(source, id)
  0 <= count <= positions.size
    and code.size == stubs_start(source, id, count)
    and ways_back.size == count
    and (every number, back in ways_back {
      has_stubs(source, id, number, code) and back == way_back(source, id, number)
    })
    and every position, instruction in code_of(source, id) {
      code[position] == instruction
        or (paths.is_pause_point(source, id, position)
          and count > 0
          and position <= positions[count - 1])
    }
}
