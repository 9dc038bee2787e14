# Reviews

## 2027-01-09, of 86e9bba

### Bugs
Both need a memory limit, as a small controller or a container would have. Each begins with conveyor.json and no stored data.

**1. After a burst of refused changes, the server answers no more stops, and doesn't recover.**
- Input: start it with `STET_MEMORY=48M`, and post `{"revision":1,"running":true}`. Post `{"revision":2,"values":{"belt_speed":N}}` for N = 5000, 5001 and so on, as confirmable requests, each after the last one's reply. When the replies end, post the stop `{"revision":2,"running":false}`.
- Right answer: 4.22 for each change, and 2.04 for the stop. NOTES.md and README.md say that a flood makes the server forget earlier answers, and delays a stop by seconds. Nothing was stored, and the disk works.
- What it did: it answered 82,944 changes in 5 seconds, and then no POST at all. The stop was sent 12 times over the next 6 minutes, so well past 247 seconds, with no other load. It never got a reply. The process stayed up, and `GET /settings` went on giving `"running":true`. The log has "task stopped: Memory: a shared value can't grow".
- At 96M the same happens after 27,305 changes that each name a different unknown setting of about 1,100 bytes. At 128M neither burst did it.

**2. With a full store, the conveyor can be started and sped up, but a stop is refused.**
- Input: start it with `STET_MEMORY=64M`. Post `{"revision":1,"running":false}` under new message ids, from 50 ports, until one gets 5.03. That took about 432,000 stops and 11 seconds. Then post these in turn, each with the current revision: `"running":true`, `"values":{"belt_speed":550}`, and `"running":false`.
- Right answer: the stop gets 2.04, or else the start is refused too. README.md says that "a full store refuses changes, including stops", but no owner would want a server that accepts a start and refuses the stop.
- What it did: 2.04, 2.04, and then 5.03, twice, with the belt running. `"running":false` with `"values":{"clearance":200}` then got 2.04, so it was only stops that were refused.
- The same happens at 32M (83,000 stops) and at 128M (1.4 million). At 32M a stop was still refused 5 seconds later, and at the other two one got in by then.

### For the owner to decide
README.md or NOTES.md allows each of these, but each could hurt a user.
1. **Should a stop get past a start that its panel didn't see?** A panel reads revision 1, and a tool then starts the belt and sets clearance. The panel's stop gets 4.09, and the belt runs on until it asks again. This is NOTES.md's first open question.
2. **Should a stop get in just after an upgrade?** With the previous release, start the belt (revision 2) and set clearance (3). After the upgrade, a stop with revision 2 gets 4.09, though only a value has changed. That's an exception to rule 16.
3. **Should a declaration be able to drop a setting while the belt runs?** Run with ramp_down at 2000, which is locked. Restart with it spelled `rampdown` throughout, and then with the right file. It's now 1000, the belt is still running, and nothing was logged about it. A start with another machine's file loses every value in this way, even if that start then fails with 1 because the port is taken.
4. **Should a journal that's cut short after a kill stop the server?** After 20 confirmed changes and a kill, I cut `state.1` to half of its written bytes. With `DATA_THERE=1` it logged a torn line, and started at revision 2 instead of 21, so old revisions can match new ones. After a clean shutdown, the same cut gives exit code 4.
5. **Is 5 seconds too long for a stop to wait?** At the largest declaration, 250 refused changes held one up for that long, as README.md says.

### What else was tried, with no fault found
- About 260,000 changes, stops and plans on 4,400 random small declarations, against a model that tries every value.
- 400,000 plans on the sample with steps of 1, none of them `too_hard`, with every route followed. 8,000 more at the extremes of each number and size gave no panic, and the slowest took 1.5 seconds.
- 192,000 stops from 16 tools at once, across three kills. Each made one revision, and a sample of their duplicates got the same ones again.
- Odd JSON in requests and declarations: repeated keys, nulls, fractions, exponents, escapes, huge numbers and 65,000-byte bodies.
- Reordered declarations, a wildcard address, data from the previous release and going back to it, and a data folder that's removed, replaced, cut short or reached through a link.

A full disk and a real power failure weren't tried.

### What's called proved
In a scratch copy, all 182 claims were still proved with these four slips together, so README.md now says that each of those jobs is only tested:
- `post_change` gives 4.09 for every stop, before it's judged.
- `recorded_since` takes the upgrade to be at revision 1,000,000, which refuses old stops on a running conveyor.
- `answer` sends no reply to an accepted change.
- `respond` gives the first block, whichever later one was asked for.

## 2027-01-09, of 3b63826
The code is as the last review saw it, so its bugs and questions still stand. This one looked at failing disks, many readers, and plans on larger declarations.

### Bugs
Each begins with no stored data.

**1. Under a memory limit, reads alone can leave the server refusing every stop.**
- Input: start it on conveyor.json with `STET_MEMORY=32M`, and post `{"revision":1,"running":true}`. Send one `GET /constraints` from each of 16,000 ports, as a script that runs client.py again and again would. Then post the stop `{"revision":2,"running":false}`.
- Right answer: 2.05 for each read, and 2.04 for the stop. The reads stored nothing, the disk works, and NOTES.md says that a long response is held for 247 seconds.
- What it did: after about 15,000 reads, they got no reply. The stop got 5.03, and so did new ones over the next 6 minutes, with no other load. A speed change got 5.03 too. `GET /settings` went on giving `"running":true`, and the log has "memory is full, so nothing was saved".
- It needs no flood. With a pause of 260 seconds after the first 8,000 reads, it failed at about the same count.
- At 48M, 60,000 reads from three addresses were all answered, and stops were then refused in the same way. At 64M, 100,000 didn't do it.
- Unlike the last review's first bug, it takes no POST at all, so try a cure for that one on this input too.

**2. After a 5.00, reading the settings can say that a start wasn't saved, and a restart then applies it.**
- Input: on conveyor.json, set clearance to 300, which makes revision 2. Then make the disk act as one that fails and turns read-only, by `strace -f -p PID -e inject=fdatasync:error=EIO -e inject=ftruncate:error=EROFS`. Post `{"revision":2,"running":true}`, and read the settings. Restart the server without the fault, and read them again.
- Right answer: both reads agree, or else the first doesn't pass for a sure answer. For 5.00, README.md says "It may have been saved, so read the settings".
- What it did: 5.00, and then 2.05 with revision 2 and `"running":false`, at once and 5 seconds later. After the restart it gave revision 3 and `"running":true`. So an operator who checked, and saw that the start had failed, later finds the conveyor running.
- It's the same after a kill and after a shutdown, which exits with 0. If only the sync fails, the start is dropped for good.

**3. A few more readers of a large declaration turn a fraction of a second into minutes.**
- Input: declare 256 settings and 512 sums of 32 terms, all with 64-character names, so that `GET /constraints` is 1.6 MB. Have N tools read it at once, each from its own port, asking for each block when the last one arrives.
- Right answer: a time that grows in step with N, so about 1.5 seconds for 100 tools. They all read the same 1.6 MB, and README.md's Limits gives no such cost.
- What it did: 21 tools took 0.3 seconds, 22 took 44 seconds, and 100 took 197. Each got all of its blocks, and a stop among the 100 was answered in 0.15 seconds.

### For the owner to decide
1. **Is room for 8 of the longest plans enough?** README.md says that long responses share 32 MB, and that 32 plans may be under way. Nine tools each asked for a plan of 2 MB, 18 MB in all, and then for its second block. The first tool got 4.08.
2. **Should a plan that runs out of memory get 5.03?** At 32M, a plan on seven settings and six sums got no reply. With no limit it's `too_hard`, and the process takes 40 MB. README.md allows the silence. Stops and an easy plan were still answered.

### What else was tried, with no fault found
- About 290,000 changes from five tools at once, across 252 kills and shutdowns, while writes, syncs and truncations failed at random, as on a full, read-only or broken disk. No confirmed change was lost, no revision had two values, and none that got 5.03 or 4.09 turned up later.
- Once such a fault had ended, a stop was accepted with no restart. A change whose sync took 45 seconds was still confirmed.
- Each data file removed or emptied in turn, after 20 and 40,000 changes, and 448 flipped bits in the journal. With `DATA_THERE=1`, it either had the latest settings or wouldn't start.
- About 59,000 plans on 3,000 random declarations of 3 to 9 settings, with ranges of up to 100,000 and no exact sums. 48 were `too_hard`, each within a second. These weren't compared with a model.
- A declaration that's both reordered and changed, whose order and `nearest` stayed the same across restarts. One that's piped in, doubled, cut short or kept in the data folder, or has a byte order mark or two rules in one.
- A stop's duplicate after a restart on an IPv4-mapped address, an empty datagram, and a plan on one core.

The disk's faults were injected into system calls. A disk that's really full, a real power failure and another CoAP client still haven't been tried. As the issue asked, what README.md calls proved wasn't checked again.
