# pausable
This Stet package lets a phone helpline keep thousands of callers waiting for a keypress, at a cost of a
few bytes each.

You write a call script in a small assembly language, as if it had just one caller and could stop to wait
for each key. The package rewrites the script so that it can pause, and runs it. When the script comes to
a wait, you get a *record*, which holds just its place and the values that it still needs. When the caller
presses a key, you hand the record back, and the script carries on from there.

## Running a script
Make a project and add the package, where DIR is the full path of this folder:

    stet new helpline tool empty
    cd helpline
    stet add DIR acme/pausable

Put this program in src/main.stet, and run it with `stet run src/main.stet`. It tells a caller their
balance, waits for a key, and charges them unless the key is 0. What it prints is shown below it.

```stet
import acme/pausable

const listing = """
  function pay 1             ; r0 is the account
    r1 = act balance r0
    r2 = act say r1
    r2 = wait                ; r0 and r1 are read below, so they're saved
    jump_if r2 confirmed
    return r2
  confirmed:
    r2 = act charge r0 r1
    return r1
  """

fn perform(action: Str, values: [Int]) -> Int {
  Console.print("{action} {values}")
  if action == "balance" { 4250 } else { 0 }
}

fn main() {
  program = pausable.Program.load(pausable.rewrite(pausable.assemble(listing)))
  :waiting(record) = program.start("pay", [730155], perform) else return
  Console.print("waiting in {record.bytes.size} bytes")

  if program.resume(record, 1, perform) is :finished(cents) { Console.print("paid {cents}") }
}
```
```text
balance [730155]
say [4250]
waiting in 9 bytes
charge [730155, 4250]
paid 4250
```
`assemble` turns the script's text, or *listing*, into bytecode. `rewrite`, which is called *the pass*, makes
that able to pause, and `Program.load` gets it ready to run. Your program is the *host*. Each `act` asks
its `perform` function to do an *action*, such as playing a prompt or charging an account.

Adding the package proves some of its claims again, and so does your first `stet prove` or release. That
takes a few minutes in all.

To see a whole helpline serve two callers at once, run the demo in this folder:

    stet run demo/main.stet

## What's proved, and what's only tested
A *run* is one call of `start`, `resume` or `interrupt`, and the *blocking script* is the script as you
wrote it. The package's three main promises are proved for scripts of any size.

1. **Resuming continues just after the wait, with no action repeated or skipped.** A run does the same
   actions as the blocking script, in the same order and with the same values, as far as its limits
   `max_steps` and `max_depth` allow.
2. **A value is saved exactly when it may be read later before being overwritten.** Any path from the wait
   counts, through either way of a branch or through a `catch`. Nothing is saved of a call that no path
   gets back to.
3. **Functions that can never wait come out byte for byte unchanged.** Exactly those that might wait are
   found, through any chain or cycle of calls. Each is split at just the waits, and the calls that might
   wait, that a path reaches.

These are proved too, for the bytecode that `rewrite` emits and the records that its runs give:
- The pass accepts all well-formed blocking bytecode, and `Program.load` accepts all that it emits.
- A run ends with the blocking script's result or fault, or with a record for the same wait, which the
  next run will accept. That's unless the host is busy or fails, or `max_steps` runs out.
- A raise goes to the nearest `catch` around it, exactly once, however many waits have passed. One that
  nothing catches gives the right cause and code, and its place as written.
- You get `:busy` exactly when the first action after a wait was busy. Then no action has been done, and
  the record has the same bytes, so trying again repeats nothing. You get the fault `busy` exactly when
  any other action was busy, and it gives the place of the blocking script's next action.
- Once an action has failed or been answered with busy, that run asks for no more.
- You get `out_of_steps` only if the blocking script would run more than `max_steps` instructions in that
  run. It comes after just the actions that fit, and gives the place of the first instruction that
  doesn't. Any other result or fault is one that the blocking script comes to within the limit.
- You get `too_deep` only at the first call that would take the blocking script past `max_depth`, or from
  a record that's deeper than that. Such a record gives a fault before any action.
- A record reads back as it was written. A value takes the narrowest of the format's eight widths that
  holds it, and a call's place takes the fewest bits that can tell apart those where it may pause.

These are proved for any bytecode and any record, even hand-written or damaged:
- No listing, bytecode or record can cause a panic in `assemble`, `disassemble`, `survey`, `rewrite`,
  `Program.load` or a run. Each of those always ends, unless you pass `max_steps: none`, or your `perform`
  doesn't end.
- Each record is given the right checksum, and one with a wrong checksum is refused. So a record is always
  refused if just one byte of it has changed, or just one byte of its bytecode. The same bytecode, loaded
  again, expects the same checksum.
- A record is refused before any action or not at all.
- No script or record gets more calls in progress than `max_depth` allows.
- No bytecode that loads can go on adding to a record without end, or give one of more than 2.2 KB for
  each call that `max_depth` allows.

These are only tested:
- Stored bytecode and waiting callers' records go on working from one version of the package to the next.
  That's tested against some bytes and a record that an earlier version made.
- `assemble` and `disassemble` give the right bytes and text, and a refusal names the right place and reason.
- A record is refused if more than one byte has changed, or if it has no checksum.
- With `max_steps: none`, a run ends whenever the blocking script would finish or wait.
- The default for `max_steps` is 1,000,000, and hand-written bytecode's steps are counted as NOTES.md says.
- If `perform` fails, the actions until then were right, and you get its failure.
- An action that's answered with busy has the right name and values.
- Nothing calls `perform` but `ask`, the two-line function in src/running.stet where the proofs stop
  following an action. It calls it once, reports busy exactly when it fails with `Busy`, and passes
  everything else on unchanged.

The proofs have three more limits:
- **Each run is proved by itself.** If you resume a record's stored bytes twice, its actions are done twice.
- **Running out of memory isn't ruled out.** The limits on calls and on a record's size are proved, but
  the 130 MB that a run may take is only measured.
- That a run ends and never panics is proved for a host that gives any answers, and may be busy or fail
  at any action, but doesn't panic itself. The other rules about runs are proved for the `perform`
  functions in this package's own programs. Your `stet prove` proves some of them again for yours, and may
  need `--thorough`.

## Reference
| Call | What it does |
|-|-|
| `rewrite(bytes)` | The pass: takes blocking bytecode, and returns resumable bytecode. |
| `survey(bytes)` | Lists the functions that might wait, where they'd pause, and what they'd save. |
| `assemble(text)`, `disassemble(bytes)` | Convert between a listing and bytecode, before or after the pass. |
| `Program.load(bytes, max_depth)` | Checks rewritten bytecode, and refuses any that could still block. NOTES.md has the rules for hand-written code. `max_depth` is 10,000 if you leave it out. |
| `program.start(name, arguments, perform)` | Runs a function, and returns `:finished(value)` or `:waiting(record)`. |
| `program.resume(record, key, perform)` | Carries on just after the wait, and returns the same, or else `:busy(record)`. |
| `program.interrupt(record, code, perform)` | Raises the code at the wait. Otherwise it's just like `resume`, with the same checks, limits and outcomes. |
| `record.bytes`, `Record.from_bytes(bytes)` | For keeping a record somewhere else. |

`start`, `resume` and `interrupt` also take `max_steps`, last. A script that can't go on ends with a
`Fault`, which gives a cause, a function and a position. Positions count instructions from 0. If `perform`
fails with anything but `Busy`, the script ends with that failure. Either way, earlier actions stay done.

### How not to lose a caller, or charge one twice
- **Use a record only once.** `resume` and `interrupt` use it up, so using it twice doesn't compile. But if
  you store its bytes, it's up to you, and resuming them twice can charge twice.
- **Put an action that may be busy straight after a wait,** with not even a prompt before it. A caller is
  kept only if the busy action is the first since their wait. Otherwise trying again would repeat the
  earlier ones, and could charge them twice.
- **Answer busy only if you know that nothing was done.** A request that timed out may have been.
- **If a generic function of yours passes `perform` on,** give that the type
  `fn(Str, [Int]) -> Int fails Busy | E`. With just `fails E`, `Busy` is a failure like any other, and the
  caller is lost.
- **If `perform` runs another script,** it may pass on that one's `BadRecord` or `Fault`. The proved rules
  don't apply to those, so such a `BadRecord` may come after a charge.
- **To change scripts while callers wait,** keep the old program loaded until its callers are done. Start
  new callers on the new one, and keep track of which program each caller is on.
- **Keep bytecode as bytes,** since other bytes would refuse your waiting callers' records, and a listing
  may not give the same ones back. `assemble` drops an action that's never used, and refuses one that's
  named like a register.
- **Keep records where callers can't change them.** Anyone can work out a checksum, so nothing stops a
  forged record.
- **Keep a limit on steps.** With `max_steps: none`, one looping script can stop every caller.

### What stays compatible
Stored bytecode and waiting callers' records go on working when you update the package. Whatever the pass
has emitted still loads, and accepts the checksummed records that it gave, for a key or an interrupt. A
script with no `catch` or `raise` is also rewritten to the same bytes, and gives the same records.

### Silence, hang-ups and mistakes
To end a wait without a key, the host calls `interrupt` with a code, which the script can `catch`. The host
chooses what its codes mean. Here 1 is silence, which prompts again, and 2 is a hang-up, which releases the
money on hold.

```stet
import acme/pausable

const silence = 1
const hang_up = 2

const listing = """
  function pay 2             ; r0 is the account, and r1 the amount
    r2 = act hold r0 r1
    r3 = call confirm catch r4 gone
    r3 = act charge r2
    return r3
  gone:
    r3 = act release r0 r2
    return r3

  function confirm 0
  again:
    r0 = act prompt
    r0 = wait catch r1 no_key
    return r0
  no_key:
    r2 = constant 1
    r2 = equal r1 r2
    jump_if r2 again         ; it was silence
    raise r1                 ; anything else is for the caller to handle
  """

fn perform(action: Str, values: [Int]) -> Int {
  Console.print("{action} {values}")
  if action == "hold" { 88 } else { 0 }
}

fn main() {
  program = pausable.Program.load(pausable.rewrite(pausable.assemble(listing)))
  :waiting(asked) = program.start("pay", [730155, 1999], perform) else return

  Console.print("the caller says nothing")
  :waiting(asked_again) = program.interrupt(asked, silence, perform) else return

  Console.print("the caller hangs up")
  if program.interrupt(asked_again, hang_up, perform) is :finished(_) { Console.print("done") }
}
```
```text
hold [730155, 1999]
prompt []
the caller says nothing
prompt []
the caller hangs up
release [730155, 88]
done
```
- An interrupt raises its code, and `raise` a register's value. An overflow raises -1, and a division
  or a remainder by zero raises -2.
- A raise ends calls from the inside out, until it comes to a wait or a call that has a `catch`. That
  register gets the code, and the script goes on at the label. Its other registers keep their values,
  including the one meant for the result.
- If nothing catches it, the `Fault` gives the function and the position as written. Its cause is
  `overflow` or `division_by_zero` for arithmetic, and otherwise `raised(code)`.
- `too_deep`, running out of steps and a failed action can't be caught, so no handler runs for them.
- A script may wait again after any interrupt, even one that means a hang-up.

### When the host is busy
`perform` answers busy by failing with `Busy`, which means that it did nothing. If that's the first action
since a wait, `resume` or `interrupt` returns `:busy(record)`, and the caller is still at the same wait.

```stet
import acme/pausable

const listing = """
  function pay 2             ; r0 is the account, and r1 the amount
    r2 = wait
    r2 = act charge r0 r1
    return r1
  """

type Billing { busy_tries: Int }

fn Billing.perform(edit self, action: Str, values: [Int]) -> Int {
  if @busy_tries > 0 {
    @busy_tries -= 1
    fail pausable.Busy {}
  }

  Console.print("{action} {values}")
  0
}

fn main() {
  program = pausable.Program.load(pausable.rewrite(pausable.assemble(listing)))
  var billing = Billing { busy_tries: 2 }
  var outcome =
    program.start("pay", [730155, 1999], (action, values) => billing.perform(action, values))
  loop {
    record = match take outcome {
      :waiting(asked) => {
        Console.print("the caller presses 1")
        asked
      }
      :busy(kept) => {
        Console.print("busy, so try again")  // A real host would wait a second first.
        kept
      }
      :finished(cents) => {
        Console.print("paid {cents}")
        return
      }
    }

    outcome = program.resume(record, 1, (action, values) => billing.perform(action, values))
  }
}
```
```text
the caller presses 1
busy, so try again
busy, so try again
charge [730155, 1999]
paid 1999
```
- The record has the same bytes as the one that you gave. Send the same key or interrupt again, as often
  as you need, or send another.
- At a later action, or in `start`, busy ends the script with the fault `busy`, at that action's place.
- Busy isn't a raise, so no `catch` gets it. After that fault, it's up to you to release any hold.

### Wrong records
A record ends with a 3-byte checksum of its contents and of the rewritten bytecode that made it. The
same bytecode accepts it whenever it's loaded, in any process. If the record has been changed, or the
bytecode differs in any byte, `resume` and `interrupt` refuse it with `BadRecord` before any action.

A record with just one bit changed is always refused. Any other wrong record may get through by chance,
about once in 16 million. That's the figure for a 24-bit CRC, and isn't proved. By the same chance, two
programs may have the same checksum, and then it tells none of their records apart.

### Counting steps
A run may take `max_steps` steps, which is 1,000,000 if you leave it out, and has no limit if it's `none`.
A run that needs more ends with the fault `out_of_steps`, at the first instruction that wasn't run.

Each instruction that the script runs, as you wrote it, is one step, including the wait that it comes to.
Resuming and pausing cost nothing, and nor does getting a key or a raised code to its place. So a run
whose wait fits in `max_steps` always gives its record. The count starts again at each key or interrupt.

### Depth and memory
A call that would put more than `max_depth` calls in progress ends that script with the fault `too_deep`,
at the place of the call.

- Every call counts, whether or not it might wait. The outermost counts too, but is always entered, so
  0 acts as 1. Calls that a record leaves out no longer count after that wait.
- The limit is no part of what a record has to match. A record that's deeper than the limit gives
  `too_deep` before any action.

A call in progress takes up to 2.1 KB, so the default limit allows one running script about 21 MB of
calls. Pausing and resuming take more. At worst, with every register of every call live and 64 bits
wide, that's **about 130 MB in all**, and the record is 21 MB. These grow roughly in step with the limit.

That holds for any bytecode that loads, on top of memory in step with the bytecode's own size.

### The bytecode
`function NAME N` begins a function with N parameters. It has registers r0 to r255 of its own, which
hold 64-bit integers. The arguments arrive in the first ones, and the rest start at 0. `NAME:` on a
line of its own is a label, and `;` begins a comment. src/bytecode.stet has the binary format.

| Instruction | Meaning |
|-|-|
| `r0 = constant -5`, `r0 = move r1` | Sets a register. |
| `r0 = add r1 r2` | Also `subtract`, `multiply`, `divide` and `remainder` (which round toward 0), and `equal` and `less` (which give 1 or 0). |
| `jump LABEL`, `jump_if r0 LABEL` | `jump_if` jumps unless the register is 0. |
| `r0 = call NAME r1 r2`, `return r0` | Calls a function, and returns from one. Recursion is allowed. |
| `r0 = act NAME r1 r2` | Has the host do an action, and keeps its answer. |
| `r0 = wait` | Blocks until there's a keypress, which can be any integer, or an interrupt. |
| `raise r0` | Raises the register's value. |
| `r0 = wait catch r1 LABEL`, `r0 = call NAME r2 catch r1 LABEL` | If a raise comes to the wait or the call, r1 gets the code and the function goes on at the label. |

The pass emits eight more: `save`, `pause`, `pause_alone`, `dispatch`, `restore`, `receive`, `start`
and `resume`. For a script that catches, it also has `save_by_way`, `restore_by_way` and `pause_by_way`.
src/pass.stet shows how they fit together.

A line ends with LF or CR LF, and one with any other CR is refused, even in a comment. A form feed, a
vertical tab, U+0085, U+2028 or U+2029 in a comment is part of the comment, even if your editor shows a new
line there.

In a listing, an action's name can't be `r` and then only digits, since that's how an `act` looks when its
name has been left out. Bytecode that already has such an action is still rewritten, loaded and run.

### Size and speed
A function's *pause points* are its waits, and its calls that might wait. For each call in progress, a
record says which point it's at, and has the values that it still needs. A value takes from 3 to 67 bits:
5 for a flag, 8 for a key, and 38 for ten digits. src/record.stet and src/blocking.stet have the layout.

A call's values are saved only for the ways back to it that are open from the wait: a return, its `catch`,
or both. A call with neither is left out. So menus that call each other forever keep a small record, even
under a hang-up handler. Recursion that might still return, or that catches at each level, makes it grow.

test/scale.stet has 100,000 callers wait at once on the demo's script. With an eight-digit account and
a payment under way, a record is at most 16 bytes, and a keypress takes about 0.35 µs. In memory, a
`Record` of that size takes about 40 bytes in all. The pass takes about 0.1 s for a chain of 100,000
functions, and about a second for one function with 100,000 waits and 255 values live at each. Large
bytecode doesn't slow a keypress.

## Changing the package
NOTES.md has the rules that must always hold. A change has to pass these two commands:

    stet prove --thorough
    stet test --thorough --scripts

**Run `sh slow/importer.sh` too,** after any change to the code, claims or proofs, or to this page's
examples. It adds the package to a new project, and runs and proves the examples there. An importer's
proofs can fail even though the package's own pass, and neither command above would show that. It takes a
few minutes.

The claims about runs are in src/running.stet, but for those on panics and on ending, which are in
proved.stet. Those about the pass are on `rewrite`, `survey`, `plans` and `analyze`. They're only as right
as their definitions:

| File | What it defines |
|-|-|
| src/promises.stet | What a run promises |
| src/outcomes.stet | When a run matches the blocking script |
| src/blocking.stet | What a blocking script does, how its steps are counted, and what its record has in it |
| src/paths.stet | "Might wait" and "may be read later" |
| src/script.stet | Which scripts are well formed |
| src/runnable.stet | Which bytecode loads |
| src/spelling.stet | Which bytes stand for a script |
| src/checksum.stet | Which checksum is right |

These are written apart from the code that they judge, but for a few small helpers that both use. Those
are only tested. One is `Ways.of`, which helps to decide which calls a record keeps.

The tests check the definitions too, since they compare the package with a separate path search and
blocking interpreter, on worked cases and on random scripts, and compare records bit for bit.
Each file in tests/ begins by saying what it's for. Their shared host is in tests/hosting.tests, and their
shared scripts are in tests/samples.tests.
