import ./listing { listing }
import ./script { Invalid }
import ../tests/samples { in_lines }

const every_instruction = """
  function main 0
  at0:
    r1 = constant -9223372036854775808
    r2 = move r1
    r3 = remainder r1 r255
    jump_if r3 at5
    jump at0
  at5:
    r4 = call helper r1 r2
    r5 = act say r4
    r5 = act beep
    r6 = wait
    r6 = wait catch r7 at0
    r4 = call helper r1 r2 catch r255 at5
    return r6

  function helper 2
    r0 = act say r0 r1
    raise r0

  function resumable 1
    r0 = start resumable r3 on_pause at1
  at1:
    save r1 r2
    pause 1
  at3:
    restore r1 r2
    r0 = receive
    r0 = resume resumable on_pause at1
    r0 = start resumable r3 on_pause at1 catch r1 at3
    r0 = resume resumable on_pause at1 catch r1 at3
    r0 = receive catch r1 at3
    save_by_way r1 or r2 or r1 r2
    restore_by_way or r2 or
    pause_by_way 1 both by_raise
    pause_alone 0
    dispatch at3 at1

  """

test "a listing of an assembled script is the text that it came from" {
  assembled = assemble(every_instruction)
  expect assembled.actions == ["say", "beep"]
  expect assembled.functions[0].code[3..7]
    == [:jump_if(3, 5), :jump(0), :call(4, 1, [1, 2], none), :act(5, 0, [4])]
  expect listing(assembled) == every_instruction
}

test "comments, blank lines and spacing are ignored" {
  assembled = assemble("; Spins.\r\n\r\nfunction f 0 ; none\r\n top:\r\n\tjump   top;again")
  expect assembled.functions == [Function { name: "f", parameter_count: 0, code: [:jump(0)] }]
}

fn mistake_in(text: Str) -> (Int, Mistake)? {
  _ = assemble(in_lines(text)) catch BadLine(e) { return (e.line, e.mistake) }
  none
}

test mistake_in {
  "return r0"                                        => (1, :outside_function)
  "function f"                                       => (1, :bad_heading)
  "function f 256"                                   => (1, :bad_heading)
  "function 9f 0"                                    => (1, :bad_name("9f"))
  "function f 0 / return r0 / function f 0"          => (3, :duplicate_name("f"))
  "function f 0 / a: / a:"                           => (3, :duplicate_name("a"))
  "function f 0 / r0 = power r0 r0"                  => (2, :unknown_instruction)
  "function f 0 / return r256"                       => (2, :bad_register("r256"))
  "function f 0 / r0 = constant 9223372036854775808" => (2, :bad_number("9223372036854775808"))
  "function f 0 / save_by_way r1 or r2"              => (2, :unknown_instruction)
  "function f 0 / pause_by_way 0 both up"            => (2, :unknown_instruction)
  "function f 0 / pause -1"                          => (2, :bad_number("-1"))
  "function f 0 / r0 = act a-b"                      => (2, :bad_name("a-b"))
  "function f 0 / r0 = call g"                       => (2, :unknown_function("g"))
  "function f 0 / a: / jump a / function g 0 / jump a" => (5, :unknown_label("a"))
}

test "a catch needs a register and a label of its own function, after a wait or a call" {
  expect mistake_in("function f 0 / r0 = wait catch r1 a") == (2, :unknown_label("a"))
  expect mistake_in("function f 0 / a: / jump a / function g 0 / r0 = call f catch r1 a")
    == (5, :unknown_label("a"))
  expect mistake_in("function f 0 / a: / r0 = wait catch x a") == (3, :bad_register("x"))
  expect mistake_in("function f 0 / a: / r0 = wait catch a") == (3, :unknown_instruction)
  expect mistake_in("function f 0 / a: / r0 = add r0 r0 catch r1 a") == (3, :unknown_instruction)
  expect mistake_in("function f 0 / a: / r0 = act say catch r1 a") == (3, :bad_register("catch"))
}

test "a function, an action or a label may be named catch" {
  assembled = assemble("""
    function catch 2
    catch:
      r0 = call catch r1 r2
      r0 = act catch r1 r2
      r0 = call catch r1 r2 catch r3 catch
      jump catch
    """)

  expect assembled.functions[0].code[..3] == [
    :call(0, 0, [1, 2], none),
    :act(0, 0, [1, 2]),
    :call(0, 0, [1, 2], Handler { register: 3, target: 0 }),
  ]
}

test "what's assembled is validated" {
  expect assemble(
    in_lines("function f 0 / r0 = wait catch r0 end / return r0 / end:")
  ) fails Invalid { position: 0, flaw: :bad_target, .. }

  expect assemble(in_lines("function f 0 / jump end / end:")) fails Invalid {
    flaw: :bad_target,
    ..,
  }
}
