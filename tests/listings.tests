// Which listings are refused, and what their line endings and comments mean.

import codec
import pausable { BadLine, Program }
import random
import ../src/bytecode
import ./hosting { Host, assembled }
import ./random_script { random_script }
import ./samples { helpline }

test "an act whose name was left out is refused" {
  name = each("r0", "r256", "r007", "r99999999999999999999")
  expect assembled("function pay 2 / r2 = act {name} r1 / return r2") fails BadLine {
    line: 2,
    mistake: :register_as_action(name),
  }
}

test "an action's name may still begin with r" {
  name = each("r", "r2d2", "refund")
  expect pausable.disassemble(assembled("function pay 2 / r2 = act {name} r1 / return r2"))
    == "function pay 2\n  r2 = act {name} r1\n  return r2\n"
}

test "bytecode that already has an action named r0 is still rewritten, loaded and run" {
  bytes = codec.from_hex("5041555301027230010c037061790206020001010802") else panic("it's hex")
  var host = Host(Program.load(pausable.rewrite(bytes)))
  host.answers["r0"] = 1
  expect host.start("pay", [730155, 1999]) is :finished(1)
  expect host.asked == ["r0 [1999]"]
}

fn random_listing(edit rng: random.Rng) -> Text {
  pausable.disassemble(bytecode.encode(random_script(edit rng)))
}

// An action takes any number of registers, so nothing could tell that one of those was missing.
test "an instruction that has lost any word but a register is refused" (seed: u32) {
  var rng = random.new(seed)
  listing = random_listing(edit rng)
  lines = listing.lines()
  for index, line in lines {
    if not line.starts_with(" ") { continue }
    words = line.words().list()
    for lost, word in words {
      if word.strip_prefix("r")?.to_int() is not none { continue }
      slip = (words[..lost] + words[lost + 1..]).join(" ")
      expect pausable.assemble(
        (lines[..index] + [slip[..]] + lines[index + 1..]).join("\n")
      ) fails BadLine { line: index + 1, .. }
    }
  }
}

fn refused_line(listing: Str) -> Int? {
  _ = pausable.assemble(listing) catch BadLine(e) { return e.line }
  none
}

test refused_line {
  "function f 0\nr0 = act a ; c\rr0 = act charge\nreturn r0" => 2
  "function f 0\nr0 =\ract a\nreturn r0"                     => 2
  "; pay\rfunction f 0\rreturn r0\r"                         => 1
  "function f 0\r\nreturn r0\r\r\n"                          => 2
  "function f 0\r\nreturn r0\r"                              => 2
  "function f 0\nreturn r0\n\r"                              => 3
}

test "other characters at which an editor may break a line are part of a comment" {
  mark = each("\u{c}", "\u{b}", "\u{85}", "\u{2028}", "\u{2029}")
  expect assembled("function f 0 / r0 = act a ; c{mark}r0 = act charge / return r0")
    == assembled("function f 0 / r0 = act a / return r0")
}

test "lines may end with CR LF" {
  expect pausable.assemble(helpline.replace("\n", "\r\n")) == pausable.assemble(helpline)
}

test "however its lines end, a listing means what an editor would show, or is refused" (seed: u32) {
  var rng = random.new(seed)
  listing = random_listing(edit rng)
  var text = "", first_lone_cr: Int? = none
  for index, line in listing.lines() {
    ending = if rng.below(30) == 0 { "\r" } else if rng.below(2) == 0 { "\n" } else { "\r\n" }
    if ending == "\r" and first_lone_cr is none { first_lone_cr = index + 1 }
    text.add("{line} {if rng.below(2) == 0 { "; why" } else { "" }}{ending}")
  }

  if first_lone_cr is some(line) {
    expect refused_line(text) == line
  } else {
    expect pausable.assemble(text) == pausable.assemble(listing)
  }
}
