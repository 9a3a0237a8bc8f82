# pausable
Rewrites scripts that block for keypresses into state machines that can pause. A waiting caller is
then a record of a few bytes, and needs no thread or stack.

The pass finds each function that might wait, directly or through a call, splits it at its waits, and
gives it a second entry that resumes in the right place. A value is saved exactly when it may be read
later before being overwritten. Functions that can never wait come out byte for byte unchanged. The
package also has an assembler for the bytecode, and a machine that runs what the pass emits.

## Using it
Add it with `stet add DIR acme/pausable`, where DIR is this folder. Your first `stet prove` or
release then proves some of the package's claims again, which takes about 30 seconds.

```stet
import acme/pausable

const listing = """
  function pay 1             ; r0 is the account
    r1 = act balance r0
    r2 = act say r1
    r2 = wait                ; r0 and r1 are read below, so they're saved
    jump_if r2 confirmed
    return r2
  confirmed:
    r2 = act charge r0 r1
    return r1
  """

fn perform(action: Str, values: [Int]) -> Int {
  Console.print("{action} {values}")
  if action == "balance" { 4250 } else { 0 }
}

fn main() {
  program = pausable.Program.load(pausable.rewrite(pausable.assemble(listing)))
  :waiting(record) = program.start("pay", [730155], perform) else return
  Console.print("waiting in {record.bytes.size} bytes")

  if program.resume(record, 1, perform) is :finished(cents) { Console.print("paid {cents}") }
}
```
```text
balance [730155]
say [4250]
waiting in 9 bytes
charge [730155, 4250]
paid 4250
```
demo/main.stet runs a whole helpline for two callers at once. To try it:

    stet build demo/main.stet -o tmp/demo && tmp/demo

| Call | What it does |
|-|-|
| `rewrite(bytes)` | The pass: takes blocking bytecode, and returns resumable bytecode. |
| `survey(bytes)` | Lists the functions that might wait, where they'd pause, and what they'd save. |
| `assemble(text)`, `disassemble(bytes)` | Convert between a listing and bytecode, before or after the pass. |
| `Program.load(bytes, max_depth)` | Checks rewritten bytecode. It refuses any that could still block, or could read its record after an action. `max_depth` is 10,000 if you leave it out. |
| `program.start(name, arguments, perform)` | Runs a function, and returns `:finished(value)` or `:waiting(record)`. |
| `program.resume(record, key, perform)` | Carries on just after the wait, and returns the same. |
| `record.bytes`, `Record.from_bytes(bytes)` | For keeping a record somewhere else. |

- `perform` does each of the script's actions. If it fails, the script ends with that failure.
- An overflow or a division by zero ends the script with a `Fault`. So does running for more than
  `max_steps` instructions, which `start` and `resume` take last. There's no limit by default, so pass
  one if a script might loop forever without waiting.
- `resume` uses the record up, so resuming it twice doesn't compile. If you store its bytes, it's up
  to you to resume them only once.

### Wrong records
A record ends with a 3-byte checksum of its contents and of the rewritten bytecode that made it. The
same bytecode accepts it whenever it's loaded, in any process. If the record has been changed, or the
bytecode differs in any byte, `resume` refuses it with `BadRecord` before any action.

A record with just one bit changed is always refused. Any other wrong record may get through by
chance, about once in 16 million. **That's no defence against forgery,** since anyone can work out a
checksum. So keep records where callers can't change them.

To change scripts while callers wait, keep the old program loaded until its callers are done. Start
new callers on the new one, and keep track of which program each caller is on.

### Depth and memory
A call that would put more than `max_depth` calls in progress ends that script with a `Fault`. Its
cause is `too_deep`, and it gives the function and position of the call. Earlier actions stay done.

- Every call counts, whether or not it might wait. The outermost counts too, but is always entered, so
  0 acts as 1. Calls that a record leaves out no longer count after that wait.
- The limit is no part of what a record has to match. A record that's deeper than the limit gives
  `too_deep` before any action.

A call in progress takes up to 2.1 KB, so the default limit allows one running script about 21 MB of
calls. Pausing and resuming take more. At worst, with every register of every call live and 64 bits
wide, that's **about 130 MB in all**, and the record is 21 MB. These grow roughly in step with the limit.

That holds for all that `rewrite` emits. Hand-written or damaged bytecode can `save` in a loop without
going any deeper, and only `max_steps` limits the memory that takes.

## The bytecode
`function NAME N` begins a function with N parameters. It has registers r0 to r255 of its own, which
hold 64-bit integers. The arguments arrive in the first ones, and the rest start at 0. `NAME:` on a
line of its own is a label, and `;` begins a comment. src/bytecode.stet has the binary format.

| Instruction | Meaning |
|-|-|
| `r0 = constant -5`, `r0 = move r1` | Sets a register. |
| `r0 = add r1 r2` | Also `subtract`, `multiply`, `divide` and `remainder` (which round toward 0), and `equal` and `less` (which give 1 or 0). |
| `jump LABEL`, `jump_if r0 LABEL` | `jump_if` jumps unless the register is 0. |
| `r0 = call NAME r1 r2`, `return r0` | Calls a function, and returns from one. Recursion is allowed. |
| `r0 = act NAME r1 r2` | Has the host do an action, and keeps its answer. |
| `r0 = wait` | Blocks until there's a keypress, which can be any integer. |

The pass emits eight more: `save`, `pause`, `pause_alone`, `dispatch`, `restore`, `receive`, `start`
and `resume`. src/pass.stet shows how they fit together.

## Size and speed
A record has, for each call in progress, which pause point it's at and its live values. A pause point
takes the fewest bits that can count the function's points, which is none if there's only one. A value
takes from 3 to 67 bits: 5 for a flag, 8 for a key, and 38 for ten digits (src/record.stet). The
checksum adds 3 bytes (src/checksum.stet). `Program.load` works out the bytecode's part of it, so
large bytecode doesn't slow a keypress.

If a function can't return from where it has paused, its callers are left out of the record. So menus
that call each other forever keep a small one. Recursion that might still return makes it grow.

test/scale.stet has 100,000 callers wait at once on the demo's script. With an eight-digit account and
a payment under way, a record is at most 16 bytes, and a keypress takes about 0.35 µs. In memory, a
`Record` of that size takes about 40 bytes in all. The pass takes about 0.1 s for a chain of 100,000
functions, and about a second for one function with 100,000 waits and 255 values live at each.

## What's proved, and what's tested
These are proved for scripts of any size:

| What's proved | The claim is on |
|-|-|
| Exactly the functions that might wait are found, directly or through any chain or cycle of calls. | `analyze`, `survey` |
| A value is saved exactly when it may be read later before being overwritten. So nothing is saved of a call that the script can't get back to. | `pause_points`, `start`, `resume` |
| A function that can never wait comes out byte for byte unchanged, and each other one is split at exactly its pause points. | `rewrite` |
| The pass accepts all well-formed blocking bytecode, and `Program.load` accepts all that it emits. | `rewrite`, `rewritten_bytes_load` |
| Resuming continues just after the wait, with no action repeated or skipped. A call does the same actions as the blocking script would with the same `max_depth`, in the same order and with the same values. It then has the same result or fault, or gives the record for the same wait, which `resume` will accept. | `start`, `resume` |
| A record reads back as the pause points and values that were written into it. A value takes the narrowest of the format's eight widths that holds it, and a pause point takes the fewest bits that can count them. | src/record.stet |
| Each record is given the right checksum, and one with a wrong checksum is refused. So a record is always refused if just one byte of it has changed, or just one byte of its bytecode. The same bytecode, loaded again, expects the same checksum. | `start`, `resume`, `records_keep_to_their_bytecode` |
| No script or record gets more calls in progress than `max_depth` allows, in any bytecode that loads. | `Program.run` |
| A script gets `too_deep` only at the first call that would take the blocking script past the limit, or from a record that's deeper than the limit. Such a record gives a fault before any action. | `start`, `resume` |
| `resume` refuses a record before any action or not at all, and `start` never refuses one. That holds for any bytecode that loads, even if it's hand-written or damaged. | `start`, `resume` |
| No listing, bytecode or record can make `assemble`, `disassemble`, `survey`, `rewrite`, `Program.load`, `start` or `resume` panic. | each of them, or proved.stet |
| `assemble`, `disassemble`, `survey`, `rewrite` and `Program.load` always end. | each of them |
| An action that fails isn't tried again, and no other follows it in that call. | `Program.run` |

The claims are only as right as their definitions, which are kept apart from the code that they
judge. src/paths.stet says what "might wait" and "may be read later" mean, and src/blocking.stet what
a blocking script does and what its record has in it. src/outcomes.stet compares a call with that,
src/spelling.stet says which bytes stand for a script, and the top of src/checksum.stet which checksum
is right.

Where the proofs stop:
- Those of `start` and `resume` are about calls that end. It's only tested that a rewritten script
  gets as far as the blocking one would.
- If a call runs out of `max_steps`, its actions are proved to be the first ones that the blocking
  script does. Counting the steps is only tested, as is the rest of what happens when `perform`
  fails: that the actions until then were right, and that you get its failure.
- The actions in the claims are those that go through `ask`, a two-line function in src/machine.stet.
  That it's the only caller of `perform`, calls it once, and passes everything on unchanged, is only
  tested.
- That `start` and `resume` never panic is proved for a host that gives any answers, and may fail at
  any action. A panic in your own `perform` isn't covered. Their other claims are proved for the
  `perform` closures that this package's own programs pass.
- The limit on calls is proved, but the memory that they take is only measured.
- The chance of 1 in 16 million is that of a 24-bit CRC, and isn't proved. Refusing records after
  larger changes, and those that have no checksum, is only tested. By the same chance, the bytecode's
  part may be equal for two programs, and then the checksum tells none of their records apart.
- A wrong record that has the right checksum is only proved to cause no panic and no refusal after an
  action. Hand-written rewritten bytecode has the same guarantees, and those about checksums and the
  number of calls in progress.
- It's only tested that `assemble` and `disassemble` give the right bytes and text, and that a
  refusal names the right place and reason.

The tests check the definitions too, since they compare the package with a separate path search and
blocking interpreter, and compare records bit for bit. They use hand-worked cases, damaged bytecode
and records, callers who take turns, and random scripts with loops, recursion and dead code. Those
have up to 40 functions, 300 instructions in one, and all 256 registers.

Indexes and sums may still have guards at run time, though the claims about panics show that none of
them fails.
