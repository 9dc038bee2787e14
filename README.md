# Settings that must agree
A conveyor's speeds, ramp times and stopping distances constrain one another, so changing them one at a time can be impossible. This server holds such settings for one controller, and changes them together. It speaks CoAP, a small request protocol that's like HTTP but runs over UDP.

An operator writes a *declaration*, which is a file that lists the settings and the constraints on them. A commissioning tool then sends a *change*, which has new values and the *revision* of the settings that the tool last saw. The server either stores all of the values and counts up the revision, or names the broken constraints and gives the ranges that it would have accepted. It can also plan the changes that reach the values that you want.

## Running it
Build the server, and start it on the sample declaration. It keeps the settings in the folder data, which it creates.

    stet build
    tmp/main --listen 127.0.0.1:5683 --constraints conveyor.json --data data

The first start logs warnings about `DATA_THERE` and `BACKUP_SENT`. They do no harm while you try it out, and the next section explains them.

Any CoAP client should do, and client.py is a small one. Run these examples in order, in another terminal, since each depends on the ones before it. To begin again, stop the server and remove data. First, read the settings. Each reply begins with its CoAP code, where 2 means success.

    $ python3 client.py 127.0.0.1:5683 settings
    2.05 {"revision":1,"running":false,"values":{"belt_speed":500,"infeed_speed":450,"ramp_up":1000,"ramp_down":1000,"stop_distance":400,"clearance":200}}

Speeding up only the belt is refused, because the infeed has to keep pace with it. The refusal gives a range for each of the two, and a change that takes a value from either range is accepted.

    $ python3 client.py 127.0.0.1:5683 settings '{"revision":1,"values":{"belt_speed":600}}'
    4.22 {"revision":1,"broken":["infeed_keeps_pace"],"permitted":{"belt_speed":{"min":450,"max":560,"step":10},"infeed_speed":{"min":480,"max":600,"step":10}},"partial":{}}
    $ python3 client.py 127.0.0.1:5683 settings '{"revision":1,"values":{"belt_speed":600,"infeed_speed":550}}'
    2.04 {"revision":2}

Now mark the conveyor as running. Its speed may then move by only 100 in each change, so ask for a plan that reaches 850, and list the other settings that may move.

    $ python3 client.py 127.0.0.1:5683 settings '{"revision":2,"running":true}'
    2.04 {"revision":3}
    $ python3 client.py 127.0.0.1:5683 plan '{"revision":3,"values":{"belt_speed":850},"adjust":["infeed_speed","ramp_up","ramp_down","stop_distance"]}'
    2.05 {"revision":3,"changes":[{"belt_speed":700,"infeed_speed":680,"ramp_up":1150,"stop_distance":510},{"belt_speed":800},{"belt_speed":850}]}

Post the plan's changes in turn, and then stop the conveyor.

    $ python3 client.py 127.0.0.1:5683 settings '{"revision":3,"values":{"belt_speed":700,"infeed_speed":680,"ramp_up":1150,"stop_distance":510}}'
    2.04 {"revision":4}
    $ python3 client.py 127.0.0.1:5683 settings '{"revision":4,"values":{"belt_speed":800}}'
    2.04 {"revision":5}
    $ python3 client.py 127.0.0.1:5683 settings '{"revision":5,"values":{"belt_speed":850}}'
    2.04 {"revision":6}
    $ python3 client.py 127.0.0.1:5683 settings '{"revision":6,"running":false}'
    2.04 {"revision":7}

## Before you rely on it
**After the first start, set `DATA_THERE=1` in the server's environment.** It then exits with 2 if it finds no stored settings, and makes no store. Without that it starts afresh, with the conveyor stopped and the initial values at revision 1. A revision from the lost data can then match a new one, so a tool's old change could overwrite settings that it never saw.

**The warning about `BACKUP_SENT` asks how the data folder is backed up,** since the server knows of no copy on another machine. It's repeated at each start until you set that variable. If the data needs no backup, set `BACKUP_SENT=none`. Otherwise, `stet deploy backup` writes the program out/backup, which copies the data while the server runs. Set `BACKUP_SENT` to the folder where `out/backup send` records what it has sent. That program hasn't been tried with this server.

Read the limits below too. Above all, anyone who can reach the port may make a change, and a stop is no emergency stop.

## The protocol
`GET /settings` gives the revision and the values, `GET /constraints` the declaration, and `GET /.well-known/core` lists those two and `/plan`. Bodies are JSON. A *long* response, which is one of over 1,024 bytes, comes in blocks (Block2). The server holds it while the client asks for them. Every response has a Max-Age of 0, whatever its code, so no cache may reuse it.

`POST /settings` makes a change. It has a `revision`, and may have `values` and `running`. What it leaves out stays as it is.

| Code | Means | Body |
|-|-|-|
| 2.04 | It's stored, and on disk | The new revision |
| 4.22 | It breaks constraints | As below |
| 4.09 | Its revision isn't the current one, though a stop's may be older | The current settings |
| 4.00 | It can't be read, or names an unknown setting | Why |
| 5.03 | It couldn't be saved | |
| 5.00 | It may have been saved, so read the settings | |

**After a 5.00, the settings are *in doubt* for as long as a restart could give other ones, and `GET /settings` and plans get 5.03.** The server tries the disk twice a second, and once it works, the change is either stored or dropped for good. So a restart with the same declaration finds the settings that you read, or a later change's.

A refusal, which has the code 4.22, has these three fields.
- `broken` names the constraints. A setting's own limits are `NAME.range` and `NAME.step`.
- `permitted` has each setting that has a part in one of those, even if the change left it out. Send the change again with any one of them set to a multiple of `step` from `min` to `max`, and it's accepted, unless another change got in first. It's null if no value of that setting is enough by itself.
- `partial` is for those nulls. Its ranges satisfy the constraints on that setting, but something else has to be mended too.

A client that gets no reply sends its request again, so the server may get a *duplicate*. It remembers its recent answers, and repeats them. It also saves a *receipt* with each accepted change, so that a duplicate is confirmed and isn't applied again, even after a restart.

## Stops
A *stop* is a change that has `"running":false`, and whose `values` is left out or empty. It's accepted even if values or the declaration have been changed since its `revision`, however many times, or another stop got in first. It leaves every value as it is now and makes the next revision, even if the conveyor is already stopped. Its duplicate is never applied again, and gets that same revision if it's one of the last 10,000 stops.

A stop gets 4.09 only in these cases:
- Its revision is under 1, or over the current one.
- **The conveyor is running, and was started after that revision.** An old change never overwrites a newer one, so to stop this run, send the stop again with the revision in the 4.09.
- More than 10,000 stops have been accepted since its revision, so it might be the duplicate of one that's been forgotten. Other changes don't count toward that.
- Its revision is from before an upgrade from the first releases, which didn't record the conveyor's starts and stops, so it might undo a start or be a duplicate. NOTES.md says when.

`"running":false` with any value isn't a stop, even if it wouldn't alter that value, so it needs the current revision.

## Plans
`FETCH /plan` (RFC 8132) works out the changes that reach the `values` that you want. It has a `revision`, and may have `adjust`, a list of up to 8 other settings that may move. All else stays, including `running`, and asking stores nothing.

Post the first change with the plan's revision, and each later one with the revision that the last 2.04 gave. **The tool paces the changes,** since the server accepts them as fast as they come, whether or not the belt has caught up. **After a 4.09, plan again,** because the rest of the plan was for settings that have since changed.

"In order" means the wanted settings as `GET /settings` lists them, and then `adjust` as given. "Nearest" means that the first is as near as it can be, then the second, and so on, with the lower value on a tie.
- An *end* has exactly the wanted values, and satisfies every range, step, sum and ratio that now applies. A setting stays as it is if a `change` rule now keeps it from moving even one step. The plan is for the end whose `adjust` settings are nearest their present values, in order.
- Each change is the acceptable one that brings the settings nearest that end, in order. No value moves away from its end, or past it. A change has only the values that it alters, and the list is empty if nothing has to move.

| Code | Means | Body |
|-|-|-|
| 2.05 | There's a plan | The revision and up to 100 changes |
| 4.22 | There's none | The revision and a `reason`, as below |
| 4.09 | Its revision isn't the current one | The current settings |
| 4.00 | It can't be read, or has `running`, too long an `adjust`, or a name that's unknown, repeated or in both | Why |
| 5.03 | There's no room for it, or a 5.00 has left the settings in doubt, so ask again later | |

| Reason | Means |
|-|-|
| `stop_first` | There's no end, but there would be if the conveyor were stopped |
| `impossible` | There's no end, even if it's stopped |
| `no_route` | There's an end, but that route gets stuck, or takes over 100 changes. Another route might reach it |
| `too_hard` | The search reached its limit, so there may or may not be a plan |

The first two also have `nearest`: the values that are nearest the wanted ones, in order, and do have an end now, with the same `adjust`.

The same request on the same revision gets the same plan or reason. A long reply's blocks are held as a POST's are, so they add up to one plan even if the settings change meanwhile.

## The declaration
conveyor.json is a sample. Each setting is a 32-bit whole number, with a `min`, a `max`, an `initial` value, and optionally a `unit` and a `step` that it must be a multiple of. Each constraint has a `name` and one of these rules, whose bounds are inclusive:

| Rule | Means |
|-|-|
| `{"sum": {"terms": [{"of": "a"}, {"of": "b", "times": -2}], "min": 0, "max": 9}}` | a − 2b is from 0 to 9 |
| `{"ratio": {"of": "a", "to": "b", "min": 0.8, "max": 1}}` | a is from 0.8 to 1 times b, with no rounding |
| `{"change": {"of": "a", "max": 100}}` | One change moves a by at most 100, and 0 locks it |

A sum or a ratio needs only one bound. With `"while_running": true`, it applies if a change leaves the conveyor running, and a `change` rule applies if the conveyor was running when the change arrived.

The declaration is read when the server starts, and a changed one makes a new revision. Stored values are kept, and a new setting gets its initial value. If the server can't start because of its declaration or its port, the stored settings and revision stay as they were.

A setting that's no longer declared, or is renamed, loses its value. **While the conveyor is running, such a declaration is refused:** the server exits with 2, and names every such setting. While it's stopped, each one is dropped, and its name and last value are logged.

A setting's unit can't be swapped for another, since that would change what its stored value means. If the stored and the new declaration both give it a unit, and the two texts differ at all, the server exits with 2, whether the conveyor is running or not. It names every such setting with both units, and changes nothing that's stored. Removing a unit is allowed, and so is giving one to a setting that has none. So a misspelled unit is mended in two restarts, one without it, and one with the right spelling. Each makes a new revision, and the number stays as it is.

## Limits
**These limits bear on safety.**
- A stop is no emergency stop. Like any change, it needs a working disk, and waits its turn. At the largest declaration, a burst of 250 refused changes delays it by about 5 seconds.
- The server has no link to the machine, so a client sets `running`.
- There's no encryption (DTLS) or sign-in, so anyone who can reach the port may make a change. A reply can also be larger than its request, so listen only on a network that you trust.

**These are about the stored data.**
- The server saves each change by adding it to a file, which is its journal. A journal that's cut short after the server was killed is taken for a torn write, which is one that the kill interrupted. The server then starts at an older revision, even with `DATA_THERE=1`.
- Receipts are kept for the last 10,000 revisions and the last 10,000 stops, so the data doesn't grow for good. With conveyor.json it takes under 10 MB of disk.
- The data has had three layouts. Layout 1 didn't record the conveyor's starts and stops, layout 2 kept every stop's receipt, and layout 3 is today's. Data in an earlier layout still opens, but the release that wrote it may not start on it afterward. The first start on layout 2 drops all but the last 10,000 stops. That takes about 3 seconds for each million, and as much memory as that release needed to open it.

**These are about memory.** The server's memory limit is its container's, or one that you set in its environment, such as `STET_MEMORY=32M` for 32 MB.
- With conveyor.json, the least limit that's safe is 32M. No earlier traffic then keeps a request from being answered, or a change from being saved. During a flood a request may be lost, and is served when it's sent again.
- The server remembers up to 100,000 recent answers in 32 MB, and has as much room again for long responses. Under a limit of less than 512M it remembers less, and so forgets sooner. At 32M it has about 6,500 answers in 2 MB, and 4 MB of long responses.
- Once the readers of a long response outgrow its room, they slow sharply. With a declaration of 1.5 MB, 20 readers at once took 3 seconds, and 24 took 69. At 32M, 2 took under a second, and 3 took 9.

**These are about requests and plans.**
- A request has to fit one datagram. One that's sent in blocks (Block1) gets 4.02.
- A search for a plan stops after a fixed amount of work, which takes about a second, or sooner if it needs more than about 50 MB. The sample needs under a thousandth of that. Exact sums over wide ranges can reach it, and so can two sums that pull the same four or more settings in opposite ways.
- Plans are searched for one at a time, on a thread of their own, so a flood of them delays a stop by only the time that it takes to read them. Up to 32 may be under way. Any more get 5.03, and so does one that has waited 5 seconds for its turn.
- The longest plan is about 2 MB. Long responses share their room, so a flood of them can push one out before it's read, and its later blocks then get 4.08.

## What's proved
The compiler proves the following for every input, from the claims in the code. src/meaning.stet says what the constraints mean. The proofs take the store and the JSON library at their word.

**No proof says that a request is dealt with, or answered.** A change or a plan may get an error code before it's judged, as when the disk fails or memory is short, or it may get no reply. So the rules on changes and plans are about those that have been read and judged, and the replies that are worked out for them. They leave out answers from the memory of recent replies.

**These hold of whatever is saved,** even by code that's added later.
- The settings satisfy every constraint of the stored declaration, and no value moves further than a `change` constraint allows. But a setting that's renamed, or dropped and declared again, is a new one. It gets its initial value, even if it was locked.
- No setting is dropped while the conveyor is running.
- Any change to the values, `running` or the declaration adds 1 to the revision, which never goes back.
- A new declaration is a valid one. It keeps `running` and the value of each setting that's still declared, and gives a new setting its initial value. It swaps no setting's unit for another.
- A receipt is saved only along with its revision. It's never altered, and is kept for 10,000 revisions. A stop's is dropped only once every revision that the stop could have been based on is too old for a stop, and no save takes the latest stops' receipts past 10,000.
- When the conveyor is started, that revision is recorded as the latest start.

Those are also checked before each save, with three exceptions: the declaration is validated at startup, and a new setting's initial value and the number of stops' receipts aren't checked again.

**These hold of a change.**
- Unless it's a stop, it's accepted just when it has the current revision, names only declared settings and breaks no constraint. So neither an old change nor a duplicate can be applied.
- If it's accepted, it stores exactly what was asked for, and otherwise nothing changes. A stop alters no value.
- A stop is accepted just when none of the four cases under Stops applies. Which revisions count as before an upgrade is only tested, and so is the exact revision at which the 10,000 begin.
- A stop that has a receipt isn't applied again. A new stop pushes out a receipt only if there are 10,000.
- A refusal names just the broken constraints, and covers just the offending settings. A retry with another value for one of them is accepted if that value was permitted, and only then. A `partial` range has just the values that satisfy the constraints on its setting.
- An accepted change gets a receipt for its own request, and no other change gets one.
- The reply is 2.04 just when the store has saved a receipt for that request, now or earlier, and it gives the revision that the request made. A request with a saved receipt never gets 5.03 or 5.00, even if the disk is failing.
- The JSON of a 4.22 has exactly those names and ranges, and that of a 4.09 has the current settings.
- The reply has that whole response, or else its first block. Asking for a later block never makes a change.

**These hold of a plan.**
- Asking changes nothing that's stored. A plan or a reason is worked out from the stored settings, and only on their revision.
- If its changes are posted in turn, and nothing else gets in, each is accepted. They finish at an end, so with the wanted values, and no setting moves but those and the ones in `adjust`.
- There are at most 100. Each has only the values that it alters, and takes none away from its end, or past it.
- `impossible` and `stop_first` are given only if there's no end, and it's `stop_first` just when there would be one if stopped. The values in `nearest` have an end, and `no_route` is given only if the wanted values have one.
- The JSON has exactly those changes, or that reason and those values. The reply has all of it, or else its first block. Asking for a later block never makes another plan.

A server that always said `too_hard` would satisfy those. That it does find plans, and the nearest ones, is only tested.

**Every message that's passed to the encoder** is an empty reset, or has one Max-Age, of 0.

**These hold of the declaration,** once it has been read.
- It's valid just when it keeps to the rules on names, sizes and bounds that are here and in NOTES.md.
- When it's taken up, it's either put in force, or refused with nothing changed. A refusal has just the settings whose units it would swap, each with both units. If there are none, it has just the settings that it would drop while running, and failing that, just the constraints that the values break.
- No change or declaration is saved until the server has its port.

**Nothing panics or overflows** in reading a datagram, its options or a change, in validating a declaration, in judging a change and working out its ranges, or in applying it and checking the store's rules. That leaves out the search for a plan, the store's checks on its own rows and index, running out of memory or time, and reaching revision 2^63 − 1. Judging needs a value for each name and sums of at most 32 terms. That's proved of all that this server saves, and is checked on every change too, since a proof can't know what's in the data folder. The other proofs are about calls that don't panic.

## What's only tested
Tests try the following on some inputs, and no proof covers them.
- A datagram, a request's JSON and the declaration's file are read as what they say, with the limits on each number. A reply is written as the right datagram, with its Max-Age.
- A plan's end, each of its changes and `nearest` are the nearest ones, and `no_route` is given only if that route does get stuck or run long. Those are compared with trying every value, on small declarations.
- The sample is never `too_hard`, even with steps of 1, on some 3,000 requests. Tests also check how long a search takes, which plans get 5.03, and that a flood of them doesn't hold up a stop.
- The replies to a GET, the other error codes, and the other options on a block are right.
- The right requests count as duplicates, and a tool at another address is told apart, even on the same port. That goes by a SHA-256 of the sender and the datagram. Link-local senders were tried only with made-up addresses, and not on a real network.
- For 247 seconds, a duplicate gets its own first answer, Max-Age included, and a later block is the one that was asked for, cut from its own response.
- A confirmed change survives a crash, a power failure or a bad disk, and 5.03 is sent only for one that wasn't saved.
- A restart finds the settings that were read, and they can be read again once the disk recovers. A read or a plan is proved to check first that no change is in doubt, but which changes are is only tested.
- No earlier traffic keeps a request from being served at 32M. That's tried with floods of each kind of request.
- A good request goes on to be judged, and its reply is sent, however slow the disk is.
- Data in an earlier layout opens. The compiler compares the saved types, a test checks which stops are kept, and real folders with up to 2.5 million stops were tried by hand at 32M.
- The file's declaration is taken up at startup. Tests also check the message if it's refused, the log of what's dropped, what `DATA_THERE=1` does, and the exit codes 2, 3 and 4.
- The rest of the code doesn't panic, up to the largest declaration.
- The examples above run as they're shown.

The only clients that the server has met are client.py and the tests' own.

## How it's built
`stet prove --thorough` proves the claims, and `stet test --thorough --scripts` runs every test. The code is in src/.
- startup.stet lists the steps of starting the server in their order, and main.stet then reads datagrams.
- exchanges.stet handles duplicates and long responses. It uses coap.stet and requests.stet to read and write messages, blocks.stet to cut them up, and memory.stet to remember them.
- resources.stet says which methods each path takes, and passes a change or a request for a plan on to its file in resources/. That folder also has the JSON bodies, and what the claims take a reply to mean.
- state.stet has what's stored, and applies a change to it. Its parts in state/ have the rules that every save follows, the two kinds of receipt, taking up a declaration, and trimming data in layout 2. doubts.stet saves a request's change, and decides when the settings may be read.
- changes.stet judges a change against declaration.stet's rules, using constraints.stet and ranges.stet. None of those waits or saves.
- plans.stet finds an end and each change by asking moves.stet for the nearest acceptable values. That turns the constraints into the linear bounds that search.stet solves. turns.stet decides when a search may run.

A file's own tests are beside it. Those in src/scenes/ run the whole server on a simulated network, disk and clock, and the scripts in test/ run the built program. test/disk.py needs strace, and is skipped without it.
