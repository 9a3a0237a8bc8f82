# Notes

## Rules that must always hold
1. A caller carries on just after the wait. Nobody is charged twice or misses a prompt: the rewritten
   script does the same actions, in the same order, with the same values, as the blocking one.
2. A value is saved exactly when some path from the wait may read it before overwriting it, even if only
   a handler does.
3. Every function that might wait is found, however long the chain of calls, and even if it's a cycle.
4. A function that can never wait comes out byte for byte unchanged, even if it raises or catches.
5. A waiting caller is nothing but a small record, so callers can't disturb each other.
6. Bad bytecode or a bad record never crashes the helpline, and if it's refused, no action was done. A
   stale or damaged record is refused, but for a chance of about 1 in 16 million, which is none if just
   one bit has changed.
7. Stored bytecode and waiting callers' records go on working. All that the pass emits or has emitted
   loads, and a good record is never refused as bad, whenever its bytecode is loaded. Every version of the
   package rewrites a script with no `catch` or `raise` to the same bytes, and its records don't change.
8. No script or record gets more calls in progress than `max_depth` allows. A script that stays within it
   never gets `too_deep`, and does the same actions, with the same result, as it would with no limit.
9. A raise goes to the nearest `catch` around it, exactly once, however many waits have passed.
10. No bytecode that loads can go on adding to a record without end, or take more memory for a run than
    README.md says.
11. Once the host has answered busy, that script asks for no further action until the host sends it
    another key or interrupt.
12. Under `max_steps`, every run ends, whatever bytecode was loaded, so long as the host's actions end. But
    a script that the pass rewrote gets `out_of_steps` only if, as written, it would run more instructions
    than the limit in that run.

The same actions in rules 1 and 8 are promised only as far as `max_steps` allows, whether the host gives it
or it's the default of 1,000,000.

## Other rules
### What waits, and what's saved
- "May" is judged by paths, in "might wait" and in "may be read later". Both ways of a branch count, even
  after a test of a constant. Code that no path reaches doesn't count, and nor does what follows a call
  of a function that has no path to a `return`, or the `catch` of one that has no path that raises out.
  If such a call might wait, the pass leaves that `catch` off. Every wait may raise, as may `raise` and all
  arithmetic but `equal` and `less`.
- Any use as an operand is a read, even if the result is never used, or the callee ignores the argument.
  A value that may be read is saved even if it's a constant.
- For a call, `survey` lists what's saved if all of its callee's ways out are open, even if no wait below
  leaves them all open. A point's `can_return` counts paths through its `catch` too.
- The pass keeps each function's name and number, and each instruction's position.

### What's refused
- Bytecode is refused if any of it is ill formed, even code that can't be reached.
- A blocking function's last instruction has to be a `return`, a `raise` or a `jump`.
- `rewrite` and `survey` refuse bytecode in which a function has been rewritten already.
- `Program.load` refuses bytecode unless resuming and pausing are kept apart from the rest, as the pass
  keeps them. A `dispatch` or a `restore` has to lead to a `dispatch`, a `restore`, a `receive` or a
  `resume`. Nothing else may lead to those four, not even a `catch`, and a function can't begin with one.
  Each `on_pause` that can be reached has to lead straight to a `save` or a pause, and each such `save` to
  a pause, with not even a `jump` between. Such a `save` may not name a register twice. `restore_by_way`
  counts as a `restore`, and `save_by_way` as a `save`, with each of its three lists judged by itself.

### Raising and catching
- A `catch` may name the register that's meant for the result, and its label may be the next instruction.
- `catch` isn't a reserved word. A function, an action or a label may have that name.
- `raise` and `interrupt` may give any code, even -1 or -2. If nothing catches it, the cause is still
  `raised`. So a handler that raises an arithmetic fault's code again gives `raised`, at its own `raise`.

### When a run fails
- A wrong record gives `BadRecord`, even if it's also too deep. A record that's wrong or too deep says so
  even under a `max_steps` of 0. But an instruction that has no step left gives `out_of_steps`, even if it
  would have raised or been too deep.
- For a record that's too deep, the fault names the deepest function that fits. Its position is that of a
  `resume` that the pass added, so it's past the end of the function as written.
- A record is used up even if `resume` or `interrupt` fails. The actions that were done by then stay done.
- A record that has no checksum, as the package's first ones hadn't, is a wrong record.

### Hand-written bytecode
- Code whose `save` and `restore` don't match loads. It can act and pause, and then have its own record
  refused, though that `resume` does no action.
- An interrupt that nothing catches gives the position of the `receive`. But if a `jump` follows that, as
  in what the pass emits, it gives the position before the jump's label.
- If such code or a forged record returns to a call that was left out, the script finishes.
- Each instruction is one step, but these are free:
  - `receive`, `resume`, and every kind of `save` and `pause`
  - a `dispatch`, unless one of its labels is at a `dispatch`
  - either kind of `restore`, if it's just above a `receive` or a `resume`
  - a `jump` that's just below a `receive` or a `resume`, unless its label is just below one too

  So no loop is free, and a function that goes on resuming itself is stopped by `max_depth`.
