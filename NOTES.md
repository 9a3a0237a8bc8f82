# Notes

## Open questions about the spec
- **Should a loop of `save` instructions be stopped?** Hand-written or damaged bytecode such as
  `top: / save r0 / jump top` makes no call, so `max_depth` doesn't stop it. It took 170 MB in 20 million
  steps, and without `max_steps` it would break rule 6. The pass never emits such code. Refusing it at
  `load` would refuse bytecode that has loaded until now, and a fault would be a new limit, against
  rule 9. Until that's decided, pass `max_steps` for bytecode that didn't come straight from `rewrite`.

## Rules that must always hold
1. A caller carries on just after the wait. Nobody is charged twice or misses a prompt: the rewritten
   script does the same actions, in the same order, with the same values, as the blocking one.
2. A value is saved exactly when it may be read later before being overwritten.
3. Every function that might wait is found, however long the chain of calls, and even if it's a cycle.
4. A function that can never wait comes out byte for byte unchanged.
5. A waiting caller is nothing but a small record, so callers can't disturb each other.
6. Bad bytecode or a bad record never crashes the helpline, and if it's refused, no action was done.
7. A stale or damaged record does no action, but for a chance of about 1 in 16 million, which is none if
   just one bit has changed. A good record is never refused as bad, whenever its bytecode is loaded.
8. No script or record gets more calls in progress than the limit allows.
9. A script that stays within the limit never gets `too_deep`, and does the same actions, with the same
   result, as it would with no limit.

## Other rules
- "May" is judged by paths, in "might wait" and in "may be read later". Both ways of a branch count, even
  after a test of a constant. Code that no path reaches doesn't count, and nor does what follows a call
  of a function that has no path to a `return`. A caller's values count only at a wait from which some
  path returns to it.
- Any use as an operand is a read, even if the result is never used, or the callee ignores the argument.
- A live constant is saved.
- Hand-written code whose `save` and `restore` don't match loads. It can act and pause, and then have its
  own record refused, though that `resume` does no action.
- A wrong record gives `BadRecord`, even if it's also too deep.
- For a record that's too deep, the fault names the deepest function that fits. Its position is that of a
  `resume` that the pass added, so it's past the end of the function as written.
- Bytecode is refused if any of it is ill formed, even code that can't be reached.
- A listing's lines end at LF or CR LF. A CR alone doesn't end a line, or a comment.
- A blocking function's last instruction has to be a `return` or a `jump`.
- `Program.load` refuses bytecode unless `dispatch`, `restore`, `receive` and `resume` are kept apart
  from the rest, as the pass keeps them. A `dispatch` or a `restore` has to lead to one of those four,
  nothing else may, and a function can't begin with one.
- `rewrite` and `survey` refuse bytecode in which a function has been rewritten already.
- For a call, `survey` lists what's saved if the wait below can return to it, even if none of them can.
- The pass keeps each function's name and number, and each instruction's position, so a fault in a
  script's arithmetic gives the position as it was written. Positions count instructions from 0.
- `max_steps` counts the instructions that the pass added too, and starts again at each `resume`.
  If it runs out in one of those, the fault's position is past the end of the function as written.
- A record from before records had checksums is a wrong record. Bytecode from then still loads.
- A record is used up even if `resume` fails. The actions that were done by then stay done.
