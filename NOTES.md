# Notes

## Open questions about the spec
None.

## Rules that must always hold
1. The stored settings satisfy every declared constraint, and no change moves a value further than one allows.
2. My change is stored whole or not at all, and it's refused only for a reason.
3. A change that's based on an old revision never overwrites a newer one.
4. A change that arrives twice is applied only once.
5. If I take a permitted value from a refusal, and leave the rest of my change as it was, the whole change is accepted.
6. A change that was confirmed is still there after a crash or a power failure.
7. I'm told that my change was stored only if it was, and a refusal names just the constraints that it breaks.
8. A new declaration makes a new revision, and alters no stored value.
9. No declaration can keep me from stopping the conveyor.
10. No new declaration swaps a stored value's unit for another.
11. No response permits a cache to reuse it.
12. A tool on another machine is never taken for mine, even on the same port.
13. If I post a plan's changes in turn, and nothing else gets in, each is accepted. I end with the values that I wanted, and only those and my `adjust` settings have moved.
14. Asking for a plan changes nothing that's stored.
15. I'm told `impossible` or `stop_first` only if there really is no end.
16. My stop is never refused just because values have changed since I read them.
17. A stop alters no value.
18. With conveyor.json, at least 32M and a working disk, no earlier traffic keeps me from stopping the belt.
19. No declaration drops a running conveyor's setting, and a refused start changes no setting.
20. If I've read the settings, a restart with the same declaration finds those or a later change's.

## Other rules
- The first revision is 1. A change that alters no value still makes a new one.
- A duplicate is the same datagram from the same address and port. If it made one of the last 10,000 revisions, or was one of the last 10,000 stops, it's confirmed again, even after a restart. An earlier stop's gets 4.09, once its answer is no longer repeated as below. A change that's sent again under a new message id gets 4.09, but a stop counts as a new stop.
- A stop gets 4.09 if the conveyor is running, and was started after the stop's revision. If it has been stopped again, the stop is accepted. `"running":true` on a running conveyor isn't a start.
- Data from a release that refused all old stops has no record of starts or stops. So a stop that's based on a revision before that release's last gets 4.09 if the conveyor is running (rule 3), or if that revision is over 10,000 old (rule 4).
- An IPv6 link-local address includes the number of the network interface that it arrived on. If a reboot renumbers that, an earlier change's duplicate gets 4.09.
- Any other answer to a POST or a FETCH is repeated for 247 seconds, unless the server restarts, is flooded or is short of memory. After that, a duplicate of a change that wasn't applied is judged afresh. Within that time, a duplicate of a non-confirmable one gets no reply.
- While the settings are in doubt after a 5.00, that change's duplicate gets 5.00 too, however late it comes. A reply that was worked out earlier is still repeated, and its later blocks are still served.
- A long response is held for 247 seconds. After that, a later block gets 4.08 for a POST or a FETCH, and for a GET it's cut from the current body, whose ETag shows whether that changed.
- A request for a later block of a POST's or a FETCH's response gets the latest long one for that body. If it has no body, it gets its sender's latest, not counting duplicates. So a tool with two changes or plans under way should repeat the body.
- Queries, If-Match and other unknown critical options get 4.02, or no reply if the request is non-confirmable. Observe is ignored.
- A value that isn't a 32-bit whole number gets 4.00, with no ranges.
- A request for a plan needs `values`, which may be empty. An unknown name gets 4.00 only on the current revision, as in a change. Its other mistakes get 4.00 on any revision.
- A plan is for the settings as they were when its request arrived, even if it then waits its turn.
- The search's limit counts work and not time, and covers the whole request. So it's `too_hard` even if only `nearest` or the route is left to find.
- The declaration is read at startup, and a changed one makes a new revision. Putting its settings in another order doesn't count. Stored values are kept, and a new setting gets its initial value.
- If those values break the declaration, the server exits with 2 and names the constraints. It never adjusts a value to fit, so change them under the old declaration first.
- A refused declaration gets one kind of reason: swapped units, or else settings that are dropped while running, or else broken constraints. An empty text counts as a unit, and the message cuts a unit at 1,000 bytes.
- A dropped value is logged just before it's dropped, so the line is there even if that start is then killed or can't save.
- A declaration has at most 256 settings and 512 constraints, and a sum at most 32 terms. A name is 1 to 64 letters, digits, hyphens or underscores, and no two are the same.
- A rule names only declared settings, a ratio's two differ, and no `min` is over its `max`.
- A term's `times` is a whole number within ±1,000,000, and isn't 0. A sum's bounds are within ±10^18. A ratio's are within ±100,000, with up to four decimal places, and its `to` setting can't have a negative `min`.
- `running` is kept across a restart.
- The exit code is 2 for a bad option or declaration, 3 if the data is in use, 4 if it's damaged, and 1 for any other failure. A port that's taken is reported only if nothing else is wrong.
