# Notes

## Open questions about the spec
None.

## Rules that must always hold
1. The stored settings satisfy every declared constraint, and no change moves a value further than one allows.
2. My change is stored whole or not at all, and I'm told that it was stored only if it was. It's refused only for a reason, and a refusal names just the constraints that it breaks.
3. A change that's based on an old revision never overwrites a newer one.
4. A change that arrives twice is applied only once. A tool on another machine is never taken for mine, even on the same port.
5. If I take a permitted value from a refusal, and leave the rest of my change as it was, the whole change is accepted.
6. Once a change is confirmed, or I've read the settings, a restart with the same declaration finds those values and `running`, or a later change's. That holds after a crash or a power failure too.
7. A new declaration makes a new revision. It alters no stored value, swaps no value's unit for another, and drops no setting of a running conveyor. If the server refuses to start, no setting changes.
8. I can stop the conveyor, whatever is declared and however the values have changed since I read them, and my stop alters no value. With conveyor.json, at least 32M and a working disk, no earlier traffic keeps it out.
9. No response permits a cache to reuse it.
10. Asking for a plan changes nothing that's stored. If I post its changes in turn, and nothing else gets in, each is accepted. I end with the values that I wanted, and only those and my `adjust` settings have moved.
11. I'm told `impossible` or `stop_first` only if there really is no end.

## Other rules

### Changes and stops
- A change that alters no value still makes a new revision.
- A value that isn't a 32-bit whole number gets 4.00, with no ranges.
- `"running":true` on a running conveyor doesn't count as starting it.
- Data in layout 1 has no record of starts or stops. So a stop that's based on a revision before that layout's last gets 4.09 if the conveyor is running (rule 3), or if that revision is over 10,000 old (rule 4).

### Duplicates
- A duplicate is the same datagram from the same address and port. So a change that's sent again under a new message id gets 4.09, but a stop counts as a new stop.
- An IPv6 link-local address includes the number of the network interface that it arrived on. If a reboot renumbers that, an earlier change's duplicate gets 4.09.
- The answer to a POST or a FETCH is repeated for 247 seconds, unless the server restarts, is flooded or is short of memory. Within that time, a duplicate of a non-confirmable one gets no reply.
- After that, and even after a restart, a duplicate is confirmed again if its receipt is still kept. That of an earlier change or stop gets 4.09, and that of a change that wasn't applied is judged afresh.
- While the settings are in doubt after a 5.00, that change's duplicate gets 5.00 too, however late it comes. A reply that was worked out earlier is still repeated, and its later blocks are still served.

### Blocks and options
- A long response is held for 247 seconds. After that, a later block gets 4.08 for a POST or a FETCH, and for a GET it's cut from the current body, whose ETag shows whether that changed.
- A request for a later block of a POST's or a FETCH's response gets the latest long one for that body. If it has no body, it gets its sender's latest, not counting duplicates. So a tool with two changes or plans under way should repeat the body.
- Queries, If-Match and other unknown critical options get 4.02, or no reply if the request is non-confirmable. Observe is ignored.

### Plans
- A request for a plan needs `values`, which may be empty. An unknown name gets 4.00 only on the current revision, as in a change. Its other mistakes get 4.00 on any revision.
- A plan is for the settings as they were when its request arrived, even if it then waits its turn.
- The search's limit counts work and not time, and covers the whole request. So it's `too_hard` even if only `nearest` or the route is left to find.

### The declaration
- It has at most 256 settings and 512 constraints, and a sum at most 32 terms. A name is 1 to 64 letters, digits, hyphens or underscores, and no two are the same.
- A rule names only declared settings, a ratio's two differ, and no `min` is over its `max`.
- A term's `times` is a whole number within ±1,000,000, and isn't 0. A sum's bounds are within ±10^18. A ratio's are within ±100,000, with up to four decimal places, and its `to` setting can't have a negative `min`.
- Putting its settings in another order doesn't make it a new declaration, but putting its constraints in another order does.

### Startup
- If the stored values break the declaration, the server exits with 2 and names the constraints. It never adjusts a value to fit, so change them under the old declaration first.
- A refused declaration gets one kind of reason: swapped units, or else settings that are dropped while running, or else broken constraints. An empty text counts as a unit, and the message cuts a unit at 1,000 bytes.
- A dropped value is logged just before it's dropped, so the line is there even if the server is then killed or can't save.
- The exit code is 2 for a bad option or declaration, 3 if the data is in use, 4 if it's damaged, and 1 for any other failure. A port that's taken is reported only if nothing else is wrong.
