# Notes

## Open questions about the spec
- **What does a suggested value have to "pass"?** It's taken to mean that the whole change would be accepted. So when a change has two unrelated mistakes, no value of one setting is `permitted`. The refusal then gives a `partial` range, under that other name, which mends only the constraints on that setting.
- **Is a "step size" a grid, or the most that a value may move at once?** Both can be declared: a setting's `step`, and a `change` constraint.
- **Who says that the conveyor is running?** The spec has no link to the machine, so `running` is stored with the settings, and a client sets it by a change like any other.
- **Who may make a change?** The spec names no users or keys, so anyone who can reach the port may.

## Rules that must always hold
1. The stored settings satisfy every declared constraint.
2. My change is stored whole or not at all, and it's refused only for a reason.
3. A change that's based on an old revision never overwrites a newer one.
4. A change that arrives twice is applied only once.
5. If I take a permitted value from a refusal, and leave the rest of my change as it was, it's accepted.
6. A change that was confirmed is still there after a crash or a power failure.
