// Turns a listing into a script. README.md describes the syntax.

import ./script {
  ByWay, Function, FunctionId, Handler, Instruction, Operator, Position, Register, Script, Ways,
  is_name,
}

pub type Mistake =
  | unknown_instruction
  | outside_function
  | bad_heading
  | bad_name(Text)
  | bad_register(Text)
  | bad_number(Text)
  | unknown_label(Text)
  | unknown_function(Text)
  | duplicate_name(Text)
  | register_as_action(Text)
  | lone_carriage_return

Mistake is Shown {
  fn text(self) -> Text {
    match self {
      :unknown_instruction => "no instruction has this form"
      :outside_function => "this comes before the first function"
      :bad_heading => "expected `function`, a name and a number of parameters from 0 to 255"
      :bad_name(word) => "{word} isn't a valid name"
      :bad_register(word) => "{word} isn't a register from r0 to r255"
      :bad_number(word) => "{word} isn't a number that fits here"
      :unknown_label(word) => "this function has no label {word}"
      :unknown_function(word) => "there's no function {word}"
      :duplicate_name(word) => "{word} is already defined"
      :register_as_action(word) => "expected an action's name, but {word} looks like a register"
      :lone_carriage_return =>
        "a carriage return (CR) with no line feed (LF) after it could hide an instruction"
    }
  }
}

// Lines are numbered from 1.
pub data BadLine { line: Int, mistake: Mistake }

BadLine is Shown {
  fn text(self) -> Text { "line {@line}: {@mistake}" }
}

type Line { number: Int, words: List<Str> }

// A function whose instructions are still text, since they may name labels and functions below
// them.
type Outline {
  name: Str,
  parameter_count: u8,
  labels: Map<Str, Position> = Map(),
  lines: List<Line> = [],
}

// Actions are numbered in the order that they're first used.
type Names { functions: Map<Str, FunctionId> = Map(), actions: Map<Text, Size> = Map() }

pub fn assemble(listing: Str) -> Script {
  var outlines = List<Outline>(), names = Names {}
  for index, text in listing.lines() {
    if text.has('\r') {
      fail BadLine { line: index + 1, mistake: :lone_carriage_return }
    }

    line = Line { number: index + 1, words: text.cut(';').0.words().list() }
    add_line(edit outlines, edit names, line) catch mistake {
      fail BadLine { line: index + 1, mistake }
    }
  }

  var functions = List<Function>()
  for outline in outlines {
    var code = List<Instruction>()
    for line in outline.lines {
      instruction = outline.parse(line.words, edit names) catch mistake {
        fail BadLine { line: line.number, mistake }
      }

      code.push(instruction)
    }

    functions.push(Function { name: outline.name, parameter_count: outline.parameter_count, code })
  }

  assembled = Script { actions: names.actions.keys(), functions }
  assembled.validate()
  assembled
}

fn add_line(edit outlines: List<Outline>, edit names: Names, take line: Line) {
  first = line.words.first() else return
  if first == "function" {
    [_, name, count] = line.words else fail Mistake.bad_heading
    parameter_count =
      u8.of(count.to_int() else fail Mistake.bad_heading) else fail Mistake.bad_heading
    define(edit names.functions, name, outlines.size)
    outlines.push(Outline { name, parameter_count })
    return
  }

  edit outline = outlines.last() else fail Mistake.outside_function
  if line.words.size == 1 and first.strip_suffix(":") is some(label) {
    define(edit outline.labels, label, outline.lines.size)
  } else {
    outline.lines.push(line)
  }
}

fn define(edit known: Map<Str, Size>, name: Str, number: Size) {
  from name

  if not is_name(name) { fail Mistake.bad_name(name) }
  if known.has(name) { fail Mistake.duplicate_name(name) }
  known[name] = number
}

fn Outline.parse(self, words: [Str], edit names: Names) -> Instruction {
  // The `catch` has to follow the callee's name, since a function may be named catch.
  match words {
    [_, "=", "wait" | "receive", "catch", to, label]
        | [_, "=", "call" | "start" | "resume", _, .., "catch", to, label] => {
      handler = Handler { register: register(to), target: @target(label) }
      @parse_operation(words[..words.size - 3], handler, edit names)
    }
    else => @parse_operation(words, none, edit names)
  }
}

fn Outline.parse_operation(
  self,
  words: [Str],
  handler: Handler?,
  edit names: Names,
) -> Instruction {
  match words {
    [to, "=", "constant", value] =>
      :constant(register(to), value.to_int() else fail Mistake.bad_number(value))
    [to, "=", "move", from] => :move(register(to), register(from))
    [to, "=", "call", callee, ..] =>
      :call(register(to), names.function(callee), registers(words[4..]), handler)
    [to, "=", "act", action, ..] => :act(register(to), names.action(action), registers(words[4..]))
    [to, "=", "wait"] => :wait(register(to), handler)
    [to, "=", word, left, right] if Operator.from_name(word) is some(operator) =>
      :compute(operator, register(to), register(left), register(right))
    ["jump", label] => :jump(@target(label))
    ["jump_if", condition, label] => :jump_if(register(condition), @target(label))
    ["return", from] => :finish(register(from))
    ["raise", from] => :raise(register(from))
    ["save", ..] => :save(registers(words[1..]))
    ["pause", point] => :pause(point_number(point))
    ["pause_alone", point] => :pause_alone(point_number(point))
    ["dispatch", ..] => :dispatch(words[1..].map(label => @target(label)))
    ["restore", ..] => :restore(registers(words[1..]))
    [to, "=", "receive"] => :receive(register(to), handler)
    [to, "=", "start", callee, .., "on_pause", label] => :start(
      register(to),
      names.function(callee),
      registers(words[4..words.size - 2]),
      @target(label),
      handler,
    )
    [to, "=", "resume", callee, "on_pause", label] =>
      :resume(register(to), names.function(callee), @target(label), handler)
    ["save_by_way", ..] => :save_by_way(by_way(words[1..]))
    ["restore_by_way", ..] => :restore_by_way(by_way(words[1..]))
    ["pause_by_way", point, after_return, after_raise] =>
      :pause_by_way(point_number(point), ways(after_return), ways(after_raise))
    else => fail Mistake.unknown_instruction
  }
}

fn Outline.target(self, label: Str) -> Position {
  @labels.get(label) else fail Mistake.unknown_label(label)
}

fn Names.function(self, name: Str) -> FunctionId {
  @functions.get(name) else fail Mistake.unknown_function(name)
}

fn Names.action(edit self, name: Str) -> Size {
  if not is_name(name) { fail Mistake.bad_name(name) }
  if looks_like_register(name) { fail Mistake.register_as_action(name) }
  next = @actions.size
  @actions.get_or_insert(name, next)
}

// It may have any number of digits, even too many for a register.
fn looks_like_register(word: Str) -> Bool {
  word.strip_prefix("r") is some(digits)
    and not digits.is_empty()
    and digits.bytes.all(byte => byte.is_digit())
}

fn register(word: Str) -> Register { parse_register(word) else fail Mistake.bad_register(word) }

fn parse_register(word: Str) -> Register? { u8.of(try (try word.strip_prefix("r")).to_u64()) }

fn point_number(word: Str) -> Size { parse_size(word) else fail Mistake.bad_number(word) }

fn parse_size(word: Str) -> Size? { Size.of(try word.to_int()) }

fn registers(words: [Str]) -> List<Register> { words.map(word => register(word)) }

fn by_way(words: [Str]) -> ByWay {
  first = words.find("or") else fail Mistake.unknown_instruction
  rest = words[first + 1..]
  second = rest.find("or") else fail Mistake.unknown_instruction
  ByWay {
    by_return: registers(words[..first]),
    by_raise: registers(rest[..second]),
    both: registers(rest[second + 1..]),
  }
}

fn ways(word: Str) -> Ways { Ways.from_name(word) else fail Mistake.unknown_instruction }
