import pausable { Fault, Program }
import ./hosting { forbid, record_of, rewritten }

test "a raise that nothing catches gives its code and its place, whatever the code" {
  program = Program.load(
    rewritten("function f 0 / r0 = call g / return r0 / function g 0 / r7 = wait / raise r7")
  )
  code = each(2, 0, -1, -2, Int.min_value())
  expect program.resume(record_of(program.start("f", [], forbid)), code, forbid) fails Fault {
    function: "g",
    position: 1,
    cause: :raised(code),
  }
}

test "a fault's text has the code" {
  expect "{Fault { function: "g", position: 1, cause: :raised(-7) }}"
    == "g, instruction 1: nothing caught the code -7"
}
