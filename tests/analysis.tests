// Compares the pass with a plain search, on random scripts.

import pausable { PausePoint, WaitingFunction }
import random
import ../src/bytecode
import ./plain_analysis { Plain }
import ./random_script { Scale, random_script }

// Twenty small scripts, and one of each larger kind.
fn scales() -> List<Scale> { List.filled(19, Scale.small) + Scale.all }

test "the pass finds the waits and saves the values that a plain search does" (seed: u32) {
  var rng = random.new(seed)
  for scale in scales() {
    source = random_script(edit rng, scale)
    plain = Plain.of(source)
    expected = plain.might_wait.keys().sorted().map(id => WaitingFunction {
      name: source.functions[id].name,
      pause_points: plain.pause_points(id).map(position => PausePoint {
        position,
        saved: plain.saved(id, position),
        can_return: plain.ways_out(id, position).by_return,
      }),
    })

    expect pausable.survey(bytecode.encode(source)) == expected
  }
}

test "a function's bytes are unchanged exactly if it can never wait" (seed: u32) {
  var rng = random.new(seed)
  for scale in scales() {
    source = random_script(edit rng, scale)
    plain = Plain.of(source)
    input = bytecode.encode(source)
    output = pausable.rewrite(input)
    (before, after) = (bytecode.decode(input), bytecode.decode(output))
    expect after.header == before.header
    for id, bytes in before.functions {
      expect (after.functions[id] != bytes) == plain.might_wait.has(id)
    }
  }
}
