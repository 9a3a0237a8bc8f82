# Notes

## Open questions about the spec
- Should a listing also be refused for a form feed, a vertical tab, U+0085, U+2028 or U+2029 in a comment?
  Some editors break a line at those, so they could hide an instruction as a lone CR could. Only CR was
  asked for, so for now they're part of the comment.

## Rules that must always hold
1. A caller carries on just after the wait. Nobody is charged twice or misses a prompt: the rewritten
   script does the same actions, in the same order, with the same values, as the blocking one.
2. A value is saved exactly when some path from the wait may read it before overwriting it, even if only
   a handler does.
3. Every function that might wait is found, however long the chain of calls, and even if it's a cycle.
4. A function that can never wait comes out byte for byte unchanged, even if it raises or catches.
5. A waiting caller is nothing but a small record, so callers can't disturb each other.
6. Bad bytecode or a bad record never crashes the helpline, and if it's refused, no action was done.
7. A stale or damaged record does no action, but for a chance of about 1 in 16 million, which is none if
   just one bit has changed. A good record is never refused as bad, whenever its bytecode is loaded.
8. No script or record gets more calls in progress than the limit allows.
9. A script that stays within the limit never gets `too_deep`, and does the same actions, with the same
   result, as it would with no limit.
10. A raise goes to the nearest `catch` around it, exactly once, however many waits have passed.
11. A script with no `catch` or `raise` is rewritten to the same bytes, and has the same records, as before
    there were any. All that the pass emits or has emitted loads.
12. No bytecode that loads can go on adding to a record without end, or take more memory for a run than
    README.md says.
13. Once the host has answered busy, that script asks for no further action until the host sends it
    another key or interrupt.
14. A host that never answers busy gets the same rewritten bytes, records, actions and results as before
    it could.
15. Under a limit, every run ends, whatever bytecode was loaded, so long as the host's actions end.
16. A script that the pass rewrote gets `out_of_steps` only if, as written, it would run more instructions
    than the limit in that run.

Rules 1, 9 and 14 give way to `max_steps`, whether the host gives it or it's the default of 1,000,000.

## Other rules
- "May" is judged by paths, in "might wait" and in "may be read later". Both ways of a branch count, even
  after a test of a constant. Code that no path reaches doesn't count, and nor does what follows a call
  of a function that has no path to a `return`, or the `catch` of one that has no path that raises out.
- Any use as an operand is a read, even if the result is never used, or the callee ignores the argument.
- If a call might wait, but no path raises out of its callee, the pass leaves its `catch` off.
- A live constant is saved.
- Hand-written code whose `save` and `restore` don't match loads. It can act and pause, and then have its
  own record refused, though that `resume` does no action.
- A wrong record gives `BadRecord`, even if it's also too deep.
- For a record that's too deep, the fault names the deepest function that fits. Its position is that of a
  `resume` that the pass added, so it's past the end of the function as written.
- Bytecode is refused if any of it is ill formed, even code that can't be reached.
- A blocking function's last instruction has to be a `return`, a `raise` or a `jump`.
- A `catch` may name the register that's meant for the result, and its label may be the next instruction.
- `raise` and `interrupt` may give any code, even -1 or -2. If nothing catches it, the cause is still
  `raised`. So a handler that raises an arithmetic fault's code again gives `raised`, at its own `raise`.
- `catch` isn't a reserved word. A function, an action or a label may still have that name.
- `Program.load` refuses bytecode unless `dispatch`, `restore`, `receive` and `resume` are kept apart
  from the rest, as the pass keeps them. A `dispatch` or a `restore` has to lead to one of those four,
  nothing else may, not even a `catch`, and a function can't begin with one.
- `Program.load` refuses bytecode unless each `on_pause` that can be reached leads straight to a `save` or
  a pause, and each such `save` to a pause. Not even a `jump` may come between. In this rule and the one
  above, `save_by_way` counts as a `save`, and `restore_by_way` as a `restore`.
- In hand-written bytecode, an interrupt that nothing catches gives the position of the `receive`. But if a
  `jump` follows that, as in what the pass emits, it gives the position before the jump's label.
- If hand-written bytecode or a forged record returns to a call that was left out, the script finishes.
- `rewrite` and `survey` refuse bytecode in which a function has been rewritten already.
- For a call, `survey` lists what's saved if all of its callee's ways out are open, even if no wait below
  leaves them all open. A point's `can_return` counts paths through its `catch` too.
- The pass keeps each function's name and number, and each instruction's position, so a fault in a
  script's arithmetic gives the position as it was written. Positions count instructions from 0.
- An instruction that has no step left gives `out_of_steps`, even if it would have raised or been too
  deep. But a record that's wrong or too deep says so even under a limit of 0.
- A record from before records had checksums is a wrong record. Bytecode from then still loads.
- A record is used up even if `resume` or `interrupt` fails. The actions that were done by then stay done.
- Busy keeps a caller at their wait only if it answers the first action of a `resume` or an `interrupt`.
  Every earlier action counts, even a prompt or a look-up, since the package can't tell them from a charge.
- An action that was answered with busy wasn't done, so asking for it again doesn't break rule 1.
