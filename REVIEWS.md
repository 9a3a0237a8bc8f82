# Reviews

## 2027-01-08, at 877db78
**No bug found.**

### What was tried
- 40,000 random scripts against a separate encoder, path search and blocking interpreter, written for
  this review. They had loops, recursion, handlers, extreme numbers, names such as `catch` and
  `on_pause`, and depth limits from 0 up. In about 350,000 starts, keys and interrupts, with a host that
  was sometimes busy or failed, every action, result, fault and record bit agreed. Each script came back
  the same from `disassemble` and `assemble`, before and after the pass.
- About 250,000 records that were changed, cut short, padded or doubled. All were refused with no action.
  30,000 damaged programs, with forged records for those that loaded, caused no panic.
- Odd listings: empty, a byte order mark, CR LF, numbers just out of range, a misplaced `catch` or label.
- The pass as it was before each of the last three tickets gives the same bytes as today's, on 5,000
  scripts each. What the first version emitted still loads.
- 100,000 actions, backward jumps or functions in a cycle. No step took over 2 s. The largest record
  kept within README.md's figure for memory.
- 2,000 callers in concurrent tasks on one `Program`, with a slow and busy host. Each was charged once.
- README.md's examples, the demo, test/scale.stet and slow/importer.sh. An importer whose `perform` runs
  another script works and releases, though its `stet prove` needed `--thorough`.

### For the owner to decide
README.md or NOTES.md allows each of these, but each could hurt a user. The worst is first.

1. **Busy still cuts a caller off, unless it's the first action since their wait.** This is the open
   question in NOTES.md. Take `function pay 2 / r2 = wait / r2 = act please_hold /
   r2 = act charge r0 r1 / return r2`. A busy `charge` gives the fault `busy` and no record, so the caller
   has to ring back, which the ticket meant to stop. With a `hold` and then a busy `charge` after one key,
   no handler runs, and the money stays on hold. Giving the old record back would repeat the earlier action.
2. **Stored bytes can charge twice.** On the demo's helpline, press 730155#, 2 and 1999#, and store the
   record. Resuming those bytes twice with key 1 does `charge [730155, 1999]` twice. So would a host that
   restarts after the charge, before it has stored the next record, if the key is sent again.
3. **A generic wrapper can turn busy into a lost caller.** If it takes `perform: fn(Str, [Int]) -> Int
   fails E` and passes that to `resume`, it compiles with no warning. `Busy` at the first action then comes
   out as a failure, and the record is gone.
4. **Hand-written bytecode can take gigabytes.** A function that `start`s itself 10,000 deep, and pauses
   with a `save` that names r0 10,000 times, is 10 KB and loads. One `start` took 1.8 GB and gave a record
   of 223 MB, within the default depth and a `max_steps` of 100,000. Memory grew in step with the `save`,
   so a larger one could end the helpline, against rule 6. What `rewrite` emits can't do this.
5. **A lone CR in a comment hides the next instruction.** `r0 = act a ; c`, a CR, and `r0 = act charge`
   assemble without the `charge`, and with no warning. An editor may show that as two lines.
6. **`BadRecord` can follow a charge, if it's the host's own failure.** A script did `charge`, and then an
   action whose `perform` resumed another, damaged record. The outer `resume` passed that `BadRecord` on,
   and it looks just like a refusal in which nothing was done.
