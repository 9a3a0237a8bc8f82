import ./assembler { assemble }
import ../tests/samples { in_lines }

// Returns the names of the functions that might wait.
fn waiting_in(listing: Str) -> List<Text> {
  source = assemble(in_lines(listing))
  var names = List<Text>()
  for id, function in analyze(source).functions {
    if function.might_wait { names.push(source.functions[id].name) }
  }

  names
}

test "waiting spreads to callers, in either order, and not to callees" {
  listing = """
    function above 0
      r0 = call asks
      return r0
    function asks 0
      r0 = wait
      r0 = call helper
      return r0
    function helper 0
      return r0
    function below 0
      r0 = call above
      return r0
    """

  expect waiting_in(listing) == ["above", "asks", "below"]
}

test "a cycle of calls waits only if something in it does" {
  listing = """
    function ping 1
      r0 = call pong r0
      return r0
    function pong 1
      jump_if r0 done
      r0 = call ping r0
      r0 = wait
    done:
      return r0
    """

  expect waiting_in(listing) == ["ping", "pong"]
  expect waiting_in(listing.replace("r0 = wait", "")).is_empty()
}

test "a wait or a call that nothing reaches doesn't count" {
  listing = """
    function asks 0
      r0 = wait
      return r0
    function skips 0
      jump done
      r0 = wait
      r0 = call asks
    done:
      return r0
    """

  expect waiting_in(listing) == ["asks"]
}

test "nothing is reached after a call that can't return" {
  listing = """
    function bottomless 0
      r0 = call bottomless
      return r0
    function stuck 0
      r0 = call bottomless
      r0 = wait
      return r0
    """

  expect waiting_in(listing).is_empty()
  expect analyze(assemble(listing)).functions[1].is_reached == [true, false, false]
}

test "code is reached from a resume entry too" {
  source =
    assemble(in_lines("function f 0 / pause 0 / back: / return r0 / return r1 / dispatch back"))
  expect analyze(source).functions
    == [FunctionFlow { is_reached: [true, true, false, true], can_return: true }]
}

test "a catch is reached exactly if some path raises out of the callee" {
  handled = "function f 0 / r0 = call g catch r1 late / return r0 / late: / r0 = wait / return r0"
  (body, raises) = each(
    ("return r0", false),
    ("raise r0", true),
    ("return r0 / raise r0", false),
    ("r0 = remainder r0 r0 / return r0", true),
    ("r0 = less r0 r0 / r0 = equal r0 r0 / r0 = act say / return r0", false),
    ("r0 = call h / return r0", true),
    ("r0 = call h catch r0 a / a: / return r0", false),
    ("r0 = call h catch r0 a / return r0 / a: / raise r0", true),
    ("r0 = call g / raise r0", false),
  )

  listing = "{handled} / function g 0 / {body} / function h 0 / raise r0"
  expect waiting_in(listing).has("f") == raises
}

test "a function may return only by way of a handler" {
  source =
    assemble(in_lines("function f 0 / top: / r0 = wait catch r0 end / jump top / end: / return r0"))
  expect analyze(source).functions
    == [FunctionFlow { is_reached: [true, true, true], can_return: true, might_wait: true }]
}
