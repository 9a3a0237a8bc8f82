import ./assembler { assemble }

// Returns the names of the functions that might wait.
fn waiting_in(listing: Str) -> List<Text> {
  source = assemble(listing)
  var names = List<Text>()
  for id, function in analyze(source).functions {
    if function.might_wait { names.push(source.functions[id].name) }
  }

  names
}

test "waiting spreads to callers, in either order, and not to callees" {
  listing = """
    function above 0
      r0 = call asks
      return r0
    function asks 0
      r0 = wait
      r0 = call helper
      return r0
    function helper 0
      return r0
    function below 0
      r0 = call above
      return r0
    """

  expect waiting_in(listing) == ["above", "asks", "below"]
}

test "a cycle of calls waits only if something in it does" {
  listing = """
    function ping 1
      r0 = call pong r0
      return r0
    function pong 1
      jump_if r0 done
      r0 = call ping r0
      r0 = wait
    done:
      return r0
    """

  expect waiting_in(listing) == ["ping", "pong"]
  expect waiting_in(listing.replace("r0 = wait", "")).is_empty()
}

test "a wait or a call that nothing reaches doesn't count" {
  listing = """
    function asks 0
      r0 = wait
      return r0
    function skips 0
      jump done
      r0 = wait
      r0 = call asks
    done:
      return r0
    """

  expect waiting_in(listing) == ["asks"]
}

test "nothing is reached after a call that can't return" {
  listing = """
    function bottomless 0
      r0 = call bottomless
      return r0
    function stuck 0
      r0 = call bottomless
      r0 = wait
      return r0
    """

  expect waiting_in(listing).is_empty()
  expect analyze(assemble(listing)).functions[1].is_reached == [true, false, false]
}

test "code is reached from a resume entry too" {
  source = assemble("function f 0\npause 0\nback:\nreturn r0\nreturn r1\ndispatch back")
  expect analyze(source).functions
    == [FunctionFlow { is_reached: [true, true, false, true], can_return: true }]
}
