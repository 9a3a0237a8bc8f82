# pausable
Rewrites scripts that block for keypresses into state machines that can pause. A waiting caller is
then a record of a few bytes, and needs no thread or stack.

The pass finds each function that might wait, directly or through a call, splits it at its waits, and
gives it a second entry that resumes in the right place. A value is saved exactly when it may be read
later before being overwritten. Functions that can never wait come out byte for byte unchanged. The
package also has an assembler for the bytecode, and a machine that runs what the pass emits.

## Using it
Add it with `stet add DIR acme/pausable`, where DIR is this folder.

```stet
import acme/pausable

const listing = """
  function pay 1             ; r0 is the account
    r1 = act balance r0
    r2 = act say r1
    r2 = wait                ; r0 and r1 are read below, so they're saved
    jump_if r2 confirmed
    return r2
  confirmed:
    r2 = act charge r0 r1
    return r1
  """

fn perform(action: Str, values: [Int]) -> Int {
  Console.print("{action} {values}")
  if action == "balance" { 4250 } else { 0 }
}

fn main() {
  program = pausable.Program.load(pausable.rewrite(pausable.assemble(listing)))
  :waiting(record) = program.start("pay", [730155], perform) else return
  Console.print("waiting in {record.bytes.size} bytes")

  if program.resume(record, 1, perform) is :finished(cents) { Console.print("paid {cents}") }
}
```
```text
balance [730155]
say [4250]
waiting in 6 bytes
charge [730155, 4250]
paid 4250
```
demo/main.stet runs a whole helpline for two callers at once. To try it:

    stet build demo/main.stet -o tmp/demo && tmp/demo

| Call | What it does |
|-|-|
| `rewrite(bytes)` | The pass: takes blocking bytecode, and returns resumable bytecode. |
| `survey(bytes)` | Lists the functions that might wait, where they'd pause, and what they'd save. |
| `assemble(text)`, `disassemble(bytes)` | Convert between a listing and bytecode, before or after the pass. |
| `Program.load(bytes)` | Checks rewritten bytecode. It refuses any that could still block. |
| `program.start(name, arguments, perform)` | Runs a function, and returns `:finished(value)` or `:waiting(record)`. |
| `program.resume(record, key, perform)` | Carries on just after the wait, and returns the same. |
| `record.bytes`, `Record.from_bytes(bytes)` | For keeping a record somewhere else. |

- `perform` does each of the script's actions. If it fails, the script ends with that failure.
- An overflow or a division by zero ends the script with a `Fault`. So does running for more than
  `max_steps` instructions, which `start` and `resume` take last. There's no limit by default, so pass
  one if a script might loop or recurse forever without waiting.
- `resume` uses the record up, so resuming it twice doesn't compile. If you store its bytes, it's up
  to you to resume them only once.
- **A record has no checksum or version.** Keep it where callers can't change it, and resume it only
  with the bytecode that made it. One that doesn't fit is refused with `BadRecord`, but one that
  happens to fit is resumed.

## The bytecode
`function NAME N` begins a function with N parameters. It has registers r0 to r255 of its own, which
hold 64-bit integers. The arguments arrive in the first ones, and the rest start at 0. `NAME:` on a
line of its own is a label, and `;` begins a comment. src/bytecode.stet has the binary format.

| Instruction | Meaning |
|-|-|
| `r0 = constant -5`, `r0 = move r1` | Sets a register. |
| `r0 = add r1 r2` | Also `subtract`, `multiply`, `divide` and `remainder` (which round toward 0), and `equal` and `less` (which give 1 or 0). |
| `jump LABEL`, `jump_if r0 LABEL` | `jump_if` jumps unless the register is 0. |
| `r0 = call NAME r1 r2`, `return r0` | Calls a function, and returns from one. Recursion is allowed. |
| `r0 = act NAME r1 r2` | Has the host do an action, and keeps its answer. |
| `r0 = wait` | Blocks until there's a keypress, which can be any integer. |

The pass emits seven more: `save`, `pause`, `dispatch`, `restore`, `receive`, `start` and `resume`.
src/pass.stet shows how they fit together.

## Size and speed
A record has, for each call in progress, which pause point it's at and its live values. A pause point
takes the fewest bits that can count the function's points, which is none if there's only one. A value
takes from 3 to 67 bits: 5 for a flag, 8 for a key, and 38 for ten digits (src/record.stet).

test/scale.stet has 100,000 callers wait at once on the demo's script. With an eight-digit account and
a payment under way, a record is at most 13 bytes, and a keypress takes about 0.35 µs. In memory, a
`Record` of that size takes about 40 bytes in all. The pass takes about 0.1 s for a chain of 100,000
functions, and about a second for one function with 100,000 waits and 255 values live at each.

## What's proved, and what's tested
Proved:
- No bytes can make the bytecode's decoder and validator panic, or the record's reader.
- The width that's chosen for a value is the narrowest of the format's eight that holds it, and the
  width for a pause point is the fewest bits that can count them. Packing the bits is only tested.

The pass and the machine are only tested, by hand-worked cases and on random scripts with loops,
recursion and dead code:
- Which functions might wait, and what's saved, agree with a plain search along paths.
- A function's bytes are unchanged exactly if it can never wait.
- Callers who take turns each get the same actions and result as from a plain blocking interpreter,
  and each record is, bit for bit, what that interpreter's state calls for.
- Damaged bytecode and records cause no panic, and a record is refused before any action is done.

Indexes in the pass and the machine are checked at run time.
