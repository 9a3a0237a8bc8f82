import codec
import pausable { BadLine, Program }
import ./hosting { assembled, note }

test "an act whose name was left out is refused" {
  expect assembled(
    "function pay 2 / r2 = act {each("r0", "r256", "r007")} r1 / return r2"
  ) fails BadLine { line: 2, .. }
}

test "an action's name may still begin with r" {
  name = each("r", "r2d2", "refund")
  expect pausable.disassemble(assembled("function pay 2 / r2 = act {name} r1 / return r2"))
    == "function pay 2\n  r2 = act {name} r1\n  return r2\n"
}

test "bytecode that already has an action named r0 is still rewritten, loaded and run" {
  bytes = codec.from_hex("5041555301027230010c037061790206020001010802") else panic("it's hex")
  var log = List<Text>()
  expect Program.load(pausable.rewrite(bytes))
      .start("pay", [730155, 1999], (action, values) => note(edit log, action, values))
    is :finished(1)
  expect log == ["r0 [1999]"]
}
