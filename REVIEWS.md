# Reviews

## 2027-01-08, at 877db78
**No bug found.**

### What was tried
- 40,000 random scripts against a separate encoder, path search and blocking interpreter, written for
  this review. They had loops, recursion, handlers, extreme numbers, names such as `catch` and
  `on_pause`, and depth limits from 0 up. In about 350,000 starts, keys and interrupts, with a host that
  was sometimes busy or failed, every action, result, fault and record bit agreed. Each script came back
  the same from `disassemble` and `assemble`, before and after the pass.
- About 250,000 records that were changed, cut short, padded or doubled. All were refused with no action.
  30,000 damaged programs, with forged records for those that loaded, caused no panic.
- Odd listings: empty, a byte order mark, CR LF, numbers just out of range, a misplaced `catch` or label.
- The pass as it was before each of the last three tickets gives the same bytes as today's, on 5,000
  scripts each. What the first version emitted still loads.
- 100,000 actions, backward jumps or functions in a cycle. No step took over 2 s. The largest record
  kept within README.md's figure for memory.
- 2,000 callers in concurrent tasks on one `Program`, with a slow and busy host. Each was charged once.
- README.md's examples, the demo, test/scale.stet and slow/importer.sh. An importer whose `perform` runs
  another script works and releases, though its `stet prove` needed `--thorough`.

### For the owner to decide
README.md or NOTES.md allows each of these, but each could hurt a user. The worst is first.

1. **Busy still cuts a caller off, unless it's the first action since their wait.** This is the open
   question in NOTES.md. Take `function pay 2 / r2 = wait / r2 = act please_hold /
   r2 = act charge r0 r1 / return r2`. A busy `charge` gives the fault `busy` and no record, so the caller
   has to ring back, which the ticket meant to stop. With a `hold` and then a busy `charge` after one key,
   no handler runs, and the money stays on hold. Giving the old record back would repeat the earlier action.
2. **Stored bytes can charge twice.** On the demo's helpline, press 730155#, 2 and 1999#, and store the
   record. Resuming those bytes twice with key 1 does `charge [730155, 1999]` twice. So would a host that
   restarts after the charge, before it has stored the next record, if the key is sent again.
3. **A generic wrapper can turn busy into a lost caller.** If it takes `perform: fn(Str, [Int]) -> Int
   fails E` and passes that to `resume`, it compiles with no warning. `Busy` at the first action then comes
   out as a failure, and the record is gone.
4. **Hand-written bytecode can take gigabytes.** A function that `start`s itself 10,000 deep, and pauses
   with a `save` that names r0 10,000 times, is 10 KB and loads. One `start` took 1.8 GB and gave a record
   of 223 MB, within the default depth and a `max_steps` of 100,000. Memory grew in step with the `save`,
   so a larger one could end the helpline, against rule 6. What `rewrite` emits can't do this.
5. **A lone CR in a comment hides the next instruction.** `r0 = act a ; c`, a CR, and `r0 = act charge`
   assemble without the `charge`, and with no warning. An editor may show that as two lines.
6. **`BadRecord` can follow a charge, if it's the host's own failure.** A script did `charge`, and then an
   action whose `perform` resumed another, damaged record. The outer `resume` passed that `BadRecord` on,
   and it looks just like a refusal in which nothing was done.

## 2027-01-08, at dff9e9b
A second review, which looked where the first didn't. **No bug found.**

### What was tried
- The place and reason of a refusal. On 100,000 damaged programs, `disassemble` agreed exactly with a
  separate decoder and validator. Of 33,000 listings with a word of an instruction dropped, added or
  changed, each `BadLine` named the right line, and each that assembled had the instruction as written.
- Every `max_steps` from 0 to 24, on 5,400 starts, keys and interrupts of random scripts. A limit either
  changed nothing, or gave its fault after the first of the same actions.
- JavaScript and WebAssembly builds. They gave the native build's bytes, records, actions and messages on
  all of the above, with values out to both ends of 64 bits.
- A record from the demo, against 27,000 edits of its script: lines swapped, registers renumbered and
  constants changed. Also every change of two or three of its bits, and records of all 00 or all ff. All
  were refused with no action. Dropping comments and renaming a label left the bytecode the same.
- Eleven ways to use a `Record` twice or edit it, such as a retry, a `catch` and a copied list. None compiles.
- A host that panics, passes its deadline, or fails with a `Busy` type or a `:busy` case of its own. Each
  came out as itself, and none as busy.
- 200,000 callers on one `Program` by `cores.map`, each charged once. Then 20 million runs that waited,
  were busy, failed or faulted. The process never took over 13 MB.
- 400,000 waits with one handler, callers of one function, callees of one function, or labels in one
  place, and 4 million operands or letters in a name. Time grew about in step, and no step took 3 s.

### For the owner to decide
These add to the first review's six. No rule forbids them, but each could hurt a user. The worst is first.

1. **One key can stop every caller, since `max_steps` has no limit by default.** Take `function f 0 /
   r0 = wait / again: / r1 = call share r0 catch r2 again / return r1 / function share 1 /
   r1 = constant 100 / r1 = divide r1 r0 / return r1`, whose label is one line too low. Key 0 loops. Inside
   `tasks.within(100ms, …)` it ran until the process was killed at 40 s, and the task beside it never
   finished a 50 ms sleep. `tasks.isolated` with a CPU limit does stop it.
2. **`max_steps` can cut off a caller whose script isn't looping,** since resuming and pausing count too.
   The demo's limit of 10,000 ended a caller who was 4,000 calls deep, on a key that only led straight back
   to the wait. On the demo's helpline, after 730155#21999#, key 1 with a limit of 17 does `charge` and
   `offer_menu`, comes to the next wait, and then gives the fault and no record.
3. **Changing a stored amount doesn't even need the bytecode.** `function pay 2 / r2 = wait /
   r2 = act charge r0 r1 / return r2` keeps [730155, 1999] as b6 48 56 83 e7 80 68 e2 98. That record and
   the CRC's polynomial were enough to work out b6 48 56 83 e7 c0 14 20 e9, which does
   `charge [730155, -2000]`.
4. **Two programs with the same checksum take each other's records, with no warning.** Take
   `function pay 2 / r2 = wait / r2 = constant 13 / r3 = constant 547 / r2 = act refund r0 r1 r2 r3 /
   return r2`. The same script with 628, 452 and `charge` resumed its record, and charged. Two pairs of
   about 20,000 such scripts were alike, which is no worse than the stated chance.
5. **An `act` whose name was left out assembles.** `r2 = act r0 r1` asks the host for an action named
   `r0`, with one value. A host like README.md's answers an unknown action with 0, and the script goes on.
6. **A listing isn't always a safe way to keep bytecode.** If bytecode from another tool declares an action
   that it never uses, `disassemble` and then `assemble` give other bytes, which refuse its callers' records.
7. **The demo's script takes an empty account and amount.** The keys #2#1 do `charge [0, 0]`.
