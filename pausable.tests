test "bytecode can be listed and assembled again" {
  bytes = assemble("function ask 0\nagain:\nr0 = wait\njump_if r0 again\nreturn r0")
  text = disassemble(bytes)
  expect text == "function ask 0\nat0:\n  r0 = wait\n  jump_if r0 at0\n  return r0\n"
  expect assemble(text) == bytes
}
