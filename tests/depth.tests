import pausable { Fault, Program }
import ./hosting { forbid, rewritten }

test "runaway recursion ends its own script" {
  program = Program.load(rewritten("function f 0 / r255 = call f / return r255"))

  // max_steps keeps this test from taking all the memory, and shouldn't be what stops the script.
  _ = program.start("f", [], forbid, max_steps: 20_000) catch Fault(fault) {
    expect fault.cause != :out_of_steps
    return
  }

  panic("it should have ended with a fault")
}
