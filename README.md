# pausable
Rewrites scripts that block for keypresses into state machines that can pause. A waiting caller is
then a record of a few bytes, and needs no thread or stack.

The pass finds each function that might wait, directly or through a call, splits it at its waits, and
gives it a second entry that resumes in the right place. A value is saved exactly when it may be read
later before being overwritten. Functions that can never wait come out byte for byte unchanged. The
package also has an assembler for the bytecode, and a machine that runs what the pass emits.

## Using it
Add it with `stet add DIR acme/pausable`, where DIR is this folder. That and your first `stet prove` or
release prove some of the package's claims again, which takes a few minutes in all.

```stet
import acme/pausable

const listing = """
  function pay 1             ; r0 is the account
    r1 = act balance r0
    r2 = act say r1
    r2 = wait                ; r0 and r1 are read below, so they're saved
    jump_if r2 confirmed
    return r2
  confirmed:
    r2 = act charge r0 r1
    return r1
  """

fn perform(action: Str, values: [Int]) -> Int {
  Console.print("{action} {values}")
  if action == "balance" { 4250 } else { 0 }
}

fn main() {
  program = pausable.Program.load(pausable.rewrite(pausable.assemble(listing)))
  :waiting(record) = program.start("pay", [730155], perform) else return
  Console.print("waiting in {record.bytes.size} bytes")

  if program.resume(record, 1, perform) is :finished(cents) { Console.print("paid {cents}") }
}
```
```text
balance [730155]
say [4250]
waiting in 9 bytes
charge [730155, 4250]
paid 4250
```
demo/main.stet runs a whole helpline for two callers at once. To try it:

    stet build demo/main.stet -o tmp/demo && tmp/demo

| Call | What it does |
|-|-|
| `rewrite(bytes)` | The pass: takes blocking bytecode, and returns resumable bytecode. |
| `survey(bytes)` | Lists the functions that might wait, where they'd pause, and what they'd save. |
| `assemble(text)`, `disassemble(bytes)` | Convert between a listing and bytecode, before or after the pass. |
| `Program.load(bytes, max_depth)` | Checks rewritten bytecode. It refuses any that could still block, could read its record after an action, or could save a register twice at one pause. `max_depth` is 10,000 if you leave it out. |
| `program.start(name, arguments, perform)` | Runs a function, and returns `:finished(value)` or `:waiting(record)`. |
| `program.resume(record, key, perform)` | Carries on just after the wait, and returns the same, or else `:busy(record)`. |
| `program.interrupt(record, code, perform)` | Raises the code at the wait. Otherwise it's just like `resume`, with the same checks, limits and outcomes. |
| `record.bytes`, `Record.from_bytes(bytes)` | For keeping a record somewhere else. |

- `perform` does each of the script's actions. If it fails, the script ends with that failure,
  unless it's `Busy`.
- A raise that nothing catches ends the script with a `Fault`. So does running for more than
  `max_steps` instructions, which `start`, `resume` and `interrupt` take last. It's 1,000,000 if you
  leave it out. `max_steps: none` asks for no limit, and then one looping script can stop every caller.
- `resume` and `interrupt` use the record up, so using it twice doesn't compile. If you store its
  bytes, it's up to you to use them only once.

### Silence, hang-ups and mistakes
The host chooses what its codes mean. Here 1 is silence, which prompts again, and 2 is a hang-up, which
releases the money on hold.

```stet
import acme/pausable

const silence = 1
const hang_up = 2

const listing = """
  function pay 2             ; r0 is the account, and r1 the amount
    r2 = act hold r0 r1
    r3 = call confirm catch r4 gone
    r3 = act charge r2
    return r3
  gone:
    r3 = act release r0 r2
    return r3

  function confirm 0
  again:
    r0 = act prompt
    r0 = wait catch r1 no_key
    return r0
  no_key:
    r2 = constant 1
    r2 = equal r1 r2
    jump_if r2 again         ; it was silence
    raise r1                 ; anything else is for the caller to handle
  """

fn perform(action: Str, values: [Int]) -> Int {
  Console.print("{action} {values}")
  if action == "hold" { 88 } else { 0 }
}

fn main() {
  program = pausable.Program.load(pausable.rewrite(pausable.assemble(listing)))
  :waiting(asked) = program.start("pay", [730155, 1999], perform) else return

  Console.print("the caller says nothing")
  :waiting(asked_again) = program.interrupt(asked, silence, perform) else return

  Console.print("the caller hangs up")
  if program.interrupt(asked_again, hang_up, perform) is :finished(_) { Console.print("done") }
}
```
```text
hold [730155, 1999]
prompt []
the caller says nothing
prompt []
the caller hangs up
release [730155, 88]
done
```
- An interrupt raises its code, and `raise` a register's value. An overflow raises -1, and a division
  or a remainder by zero raises -2.
- A raise ends calls from the inside out, until it comes to a wait or a call that has a `catch`. That
  register gets the code, and the script goes on at the label. Its other registers keep their values,
  including the one meant for the result.
- If nothing catches it, the `Fault` gives the function and the position as written. Its cause is
  `overflow` or `division_by_zero` for arithmetic, and otherwise `raised(code)`.
- `too_deep`, running out of steps and a failed action can't be caught, so no handler runs for them.
- A script may wait again after any interrupt, even one that means a hang-up.

A script with no `catch` or `raise` has the same rewritten bytes and the same records as it had before
there were any. Its waiting callers can be interrupted too.

### When the host is busy
`perform` answers busy by failing with `Busy`, which means that it did nothing. Then `resume` or
`interrupt` returns `:busy(record)`, and the caller is still at the same wait.

```stet
import acme/pausable

const listing = """
  function pay 2             ; r0 is the account, and r1 the amount
    r2 = wait
    r2 = act charge r0 r1
    return r1
  """

type Billing { busy_tries: Int }

fn Billing.perform(edit self, action: Str, values: [Int]) -> Int {
  if @busy_tries > 0 {
    @busy_tries -= 1
    fail pausable.Busy {}
  }

  Console.print("{action} {values}")
  0
}

fn main() {
  program = pausable.Program.load(pausable.rewrite(pausable.assemble(listing)))
  var billing = Billing { busy_tries: 2 }
  var outcome =
    program.start("pay", [730155, 1999], (action, values) => billing.perform(action, values))
  loop {
    record = match take outcome {
      :waiting(asked) => {
        Console.print("the caller presses 1")
        asked
      }
      :busy(kept) => {
        Console.print("busy, so try again")  // A real host would wait a second first.
        kept
      }
      :finished(cents) => {
        Console.print("paid {cents}")
        return
      }
    }

    outcome = program.resume(record, 1, (action, values) => billing.perform(action, values))
  }
}
```
```text
the caller presses 1
busy, so try again
busy, so try again
charge [730155, 1999]
paid 1999
```
- The record has the same bytes as before. Send the same key or interrupt again, as often as you need,
  or send another.
- **A caller is kept only if the busy action is the first since their wait.** Otherwise trying again
  would repeat the earlier ones, and could charge them twice. So put an action that may be busy straight
  after a wait, with not even a prompt before it.
- At a later action, or in `start`, busy ends the script with a `Fault`. Its cause is `busy`, and it
  gives the action's function and position as written. Earlier actions stay done.
- Busy isn't a raise, so no `catch` gets it. After that fault, it's up to you to release any hold.
- Answer busy only if you know that nothing was done. A request that timed out may have been.
- If a generic function of yours passes `perform` on, give that the type
  `fn(Str, [Int]) -> Int fails Busy | E`. With just `fails E`, `Busy` is a failure like any other.

### Wrong records
A record ends with a 3-byte checksum of its contents and of the rewritten bytecode that made it. The
same bytecode accepts it whenever it's loaded, in any process. If the record has been changed, or the
bytecode differs in any byte, `resume` and `interrupt` refuse it with `BadRecord` before any action.

A record with just one bit changed is always refused. Any other wrong record may get through by
chance, about once in 16 million. **That's no defence against forgery,** since anyone can work out a
checksum. So keep records where callers can't change them.

To change scripts while callers wait, keep the old program loaded until its callers are done. Start
new callers on the new one, and keep track of which program each caller is on.

### Counting steps
Each instruction that the script runs, as you wrote it, is one step, including the wait that it comes to.
Resuming and pausing cost nothing, and nor does getting a key or a raised code to its place. So a run
whose wait fits in `max_steps` always gives its record. The count starts again at each key or interrupt.

A run that needs more ends with a `Fault`. Its cause is `out_of_steps`, and it gives the function and
position of the first instruction that wasn't run. Earlier actions stay done.

In hand-written bytecode, each instruction is one step too, but these are free:
- `receive`, `resume`, and every kind of `save` and `pause`
- a `dispatch`, unless one of its labels is at a `dispatch`
- either kind of `restore`, if it's just above a `receive` or a `resume`
- a `jump` that's just below a `receive` or a `resume`, unless its label is just below one too

So no loop is free, and a function that goes on resuming itself is stopped by `max_depth`.

### Depth and memory
A call that would put more than `max_depth` calls in progress ends that script with a `Fault`. Its
cause is `too_deep`, and it gives the function and position of the call. Earlier actions stay done.

- Every call counts, whether or not it might wait. The outermost counts too, but is always entered, so
  0 acts as 1. Calls that a record leaves out no longer count after that wait.
- The limit is no part of what a record has to match. A record that's deeper than the limit gives
  `too_deep` before any action.

A call in progress takes up to 2.1 KB, so the default limit allows one running script about 21 MB of
calls. Pausing and resuming take more. At worst, with every register of every call live and 64 bits
wide, that's **about 130 MB in all**, and the record is 21 MB. These grow roughly in step with the limit.

That holds for any bytecode that loads, on top of memory in step with the bytecode's own size.
`Program.load` refuses a `save` that can be reached if it names a register twice, or doesn't lead straight
to a pause. The same goes for `save_by_way`, where each of the three lists is judged by itself.

## The bytecode
`function NAME N` begins a function with N parameters. It has registers r0 to r255 of its own, which
hold 64-bit integers. The arguments arrive in the first ones, and the rest start at 0. `NAME:` on a
line of its own is a label, and `;` begins a comment. A line ends with LF or CR LF, and one with any other
CR is refused, even in a comment. A form feed, a vertical tab, U+0085, U+2028 or U+2029 in a comment is part
of the comment, even if your editor shows a new line there. src/bytecode.stet has the binary format.

| Instruction | Meaning |
|-|-|
| `r0 = constant -5`, `r0 = move r1` | Sets a register. |
| `r0 = add r1 r2` | Also `subtract`, `multiply`, `divide` and `remainder` (which round toward 0), and `equal` and `less` (which give 1 or 0). |
| `jump LABEL`, `jump_if r0 LABEL` | `jump_if` jumps unless the register is 0. |
| `r0 = call NAME r1 r2`, `return r0` | Calls a function, and returns from one. Recursion is allowed. |
| `r0 = act NAME r1 r2` | Has the host do an action, and keeps its answer. |
| `r0 = wait` | Blocks until there's a keypress, which can be any integer, or an interrupt. |
| `raise r0` | Raises the register's value. |
| `r0 = wait catch r1 LABEL`, `r0 = call NAME r2 catch r1 LABEL` | If a raise comes to the wait or the call, r1 gets the code and the function goes on at the label. |

The pass emits eight more: `save`, `pause`, `pause_alone`, `dispatch`, `restore`, `receive`, `start`
and `resume`. For a script that catches, it also has `save_by_way`, `restore_by_way` and `pause_by_way`.
src/pass.stet shows how they fit together.

In a listing, an action's name can't be `r` and then only digits, since that's how an `act` looks when its
name has been left out. Bytecode that already has such an action is still rewritten, loaded and run.

**Keep bytecode as bytes,** since a listing of it may not give the same bytes back. `assemble` refuses
such a name, and drops an action that's never used. Other bytes would refuse your waiting callers' records.

## Size and speed
A record has, for each call in progress, which pause point it's at and its live values. A pause point
takes the fewest bits that can count the function's points, which is none if there's only one. A value
takes from 3 to 67 bits: 5 for a flag, 8 for a key, and 38 for ten digits (src/record.stet). The
checksum adds 3 bytes (src/checksum.stet). `Program.load` works out the bytecode's part of it, so
large bytecode doesn't slow a keypress.

A caller's values count only along the ways back to it that some path from the wait can take: by a
return, by its `catch`, or both. Every wait may raise, as may `raise` and all arithmetic but `equal` and
`less`. A call that catches takes 2 bits to say which ways are open, and if that's only its `catch`, the
record also names the next function. A call with neither way back is left out, even between two that are
kept. So menus that call each other forever keep a small record, even under a hang-up handler.
Recursion that might still return, or that catches at each level, makes it grow.

test/scale.stet has 100,000 callers wait at once on the demo's script. With an eight-digit account and
a payment under way, a record is at most 16 bytes, and a keypress takes about 0.35 µs. In memory, a
`Record` of that size takes about 40 bytes in all. The pass takes about 0.1 s for a chain of 100,000
functions, and about a second for one function with 100,000 waits and 255 values live at each.

## What's proved, and what's tested
These are proved for scripts of any size. A *run* is one use of `start`, `resume` or `interrupt`, and
the *blocking script* is the script as you wrote it, before the pass.

| What's proved | The claim is on |
|-|-|
| Exactly the functions that might wait are found, directly or through any chain or cycle of calls. | `analyze`, `survey` |
| A value is saved exactly when some path from the wait may read it before overwriting it, even if only in a handler. Both ways of every branch count. Nothing is saved of a call that no path gets back to. | `plans`, each run |
| A function that can never wait comes out byte for byte unchanged. Any other is split at exactly the waits, and the calls that might wait, that a path reaches. | `rewrite` |
| The pass accepts all well-formed blocking bytecode, and `Program.load` accepts all that it emits. | `rewrite`, `rewritten_bytes_load` |
| Resuming continues just after the wait, with no action repeated or skipped. A run does the same actions as the blocking script, in the same order and with the same values, as far as `max_steps` allows. | each run |
| A run ends with the blocking script's result or fault, or with a record for the same wait, which the next run will accept. That's unless the host is busy or fails, or `max_steps` runs out. | each run |
| You get `out_of_steps` only if the blocking script would run more than `max_steps` instructions in that run. It comes after just the actions that fit, and gives the place of the first instruction that doesn't. Any other result or fault is one that the blocking script comes to within the limit. | each run |
| A raise goes to the nearest `catch` around it, exactly once, however many waits have passed. One that nothing catches gives the right cause and code, and its place as written. | each run |
| Once an action has failed or been answered with busy, that run asks for no more. | `Program.run` |
| You get `:busy` exactly when the first action after a wait was busy. Then no action has been done, and the record has the same bytes, so trying again repeats nothing. | each run |
| You get the fault `busy` exactly when any other action was busy. It gives the place of the blocking script's next action. | each run |
| A record reads back as it was written. A value takes the narrowest of the format's eight widths that holds it, and a pause point takes the fewest bits that can count the function's points. | src/record.stet |
| Each record is given the right checksum, and one with a wrong checksum is refused. So a record is always refused if just one byte of it has changed, or just one byte of its bytecode. The same bytecode, loaded again, expects the same checksum. † | each run, `records_keep_to_their_bytecode` |
| A record is refused before any action or not at all. † | each run |
| No script or record gets more calls in progress than `max_depth` allows. † | `Program.run` |
| A script gets `too_deep` only at the first call that would take the blocking script past the limit, or from a record that's deeper than the limit. Such a record gives a fault before any action. | each run |
| No bytecode that loads can go on adding to a record without end, or give one of more than 2.2 KB for each call that `max_depth` allows. † | `Machine.step`, each run |
| No listing, bytecode or record can cause a panic in `assemble`, `disassemble`, `survey`, `rewrite`, `Program.load` or a run. † | each of them, or proved.stet |
| `assemble`, `disassemble`, `survey`, `rewrite` and `Program.load` always end. † | each of them |
| Every run ends, unless you pass `max_steps: none`, or your `perform` doesn't end. † | proved.stet |

† These hold for any bytecode and any record, even hand-written or damaged. The other rules about runs
are proved for bytecode that `rewrite` emits, and the records that its runs give.

Where the proofs stop:
- **Each run is proved by itself.** If you resume a record's stored bytes twice, its actions are done
  twice.
- **Running out of memory isn't ruled out.** The limits on calls and on a record's size are proved, but
  the 130 MB is only measured.
- With `max_steps: none`, it's only tested that a run ends whenever the blocking script would finish or
  wait.
- The exact count of steps in hand-written bytecode is only tested, and so is that the default is
  1,000,000.
- If `perform` fails, it's only tested that the actions until then were right, and that you get its
  failure. That may even be a `BadRecord` or a `Fault` from another script that it ran, and the rules
  above don't apply to those. A panic in your own `perform` isn't covered either.
- The name and values of an action that's answered with busy are only tested.
- The proofs follow each action as far as `ask`, a two-line function in src/machine.stet that hands it to
  `perform`. It's only tested that nothing else calls `perform`, and that `ask` calls it once, reports
  busy exactly when it fails with `Busy`, and passes everything else on unchanged.
- That a run ends and never panics is proved for a host that gives any answers, and may be busy or fail
  at any action. The other rules about runs are proved for the `perform` functions in this package's own
  programs. Your `stet prove` proves some of them again for yours, and may need `--thorough`.
- Refusing a record after more than one byte has changed, or one that has no checksum, is only tested.
  The chance of 1 in 16 million is that of a 24-bit CRC, and isn't proved. By the same chance, two
  programs may have the same checksum, and then it tells none of their records apart. Nothing stops a
  forged record.
- That a script with no `catch` or `raise` has the same bytes and records as before there were any is
  only tested, against some that the earlier package made.
- It's only tested that `assemble` and `disassemble` give the right bytes and text, and that a
  refusal names the right place and reason.

The claims are only as right as their definitions:

| File | What it defines |
|-|-|
| src/script.stet | Which scripts are well formed |
| src/paths.stet | "Might wait" and "may be read later" |
| src/blocking.stet | What a blocking script does, how its steps are counted, and what its record has in it |
| src/outcomes.stet | When a run matches the blocking script |
| src/spelling.stet | Which bytes stand for a script |
| src/checksum.stet | Which checksum is right |

These are written apart from the code that they judge, but for a few small helpers that both use. Those
are only tested. One is `Ways.of`, which helps to decide which calls a record keeps.

The tests check the definitions too, since they compare the package with a separate path search and
blocking interpreter, and compare records bit for bit. They use hand-worked cases, damaged bytecode
and records, callers who take turns, hosts that are sometimes busy, small limits on steps, and random
scripts with loops, recursion, handlers and dead code. Those have up to 40 functions, 300 instructions in
one, and all 256 registers.

Indexes and sums may still have guards at run time, though the claims about panics show that none of
them fails.
