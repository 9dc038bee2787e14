# Settings that must agree
A CoAP server over UDP that changes a controller's interdependent settings together. A tool sends several new values with the revision that it last saw. The server stores them all, or names the broken constraints and gives the ranges that would have been accepted.

    stet build
    tmp/main --listen 127.0.0.1:5683 --constraints conveyor.json --data data

Any CoAP client should do, and client.py is a small one:

    $ python3 client.py 127.0.0.1:5683 settings
    2.05 {"revision":1,"running":false,"values":{"belt_speed":500,"infeed_speed":450,"ramp_up":1000,"ramp_down":1000,"stop_distance":400,"clearance":200}}
    $ python3 client.py 127.0.0.1:5683 settings '{"revision":1,"values":{"belt_speed":600}}'
    4.22 {"revision":1,"broken":["infeed_keeps_pace"],"permitted":{"belt_speed":{"min":450,"max":560,"step":10},"infeed_speed":{"min":480,"max":600,"step":10}},"partial":{}}
    $ python3 client.py 127.0.0.1:5683 settings '{"revision":1,"values":{"belt_speed":600,"infeed_speed":550}}'
    2.04 {"revision":2}

There's no DTLS or sign-in, and a reply can be larger than its request, so listen only on a network that you trust.

## The protocol
`GET /settings` gives the revision and the values, `GET /constraints` the declaration, and `GET /.well-known/core` lists those two. Bodies are JSON. A response of over 1,024 bytes comes in blocks (Block2), and a request has to fit one datagram.

`POST /settings` makes a change. It has a `revision`, and may have `values` and `running`. What it leaves out stays as it is.

| Code | Means | Body |
|-|-|-|
| 2.04 | It's stored, and on disk | The new revision |
| 4.22 | It breaks constraints | As below |
| 4.09 | Its revision isn't the current one | The current settings |
| 4.00 | It can't be read, or names an unknown setting | Why |
| 5.03 | It couldn't be saved | |
| 5.00 | It may have been saved, so read the settings | |

A refusal has these:
- `broken` names the constraints. A setting's own limits are `NAME.range` and `NAME.step`.
- `permitted` has each setting that has a part in one of those, even if the change left it out. Send the change again with any one of them set to a multiple of `step` from `min` to `max`, and it's accepted, unless another change got in first. It's null if no value of that setting is enough by itself.
- `partial` is for those nulls. Its ranges satisfy the constraints on that setting, but something else has to be mended too.

## The declaration
conveyor.json is a sample. Each setting is a 32-bit whole number, with a `min`, a `max`, an `initial` value, and optionally a `unit` and a `step` that it must be a multiple of. Each constraint has a `name` and one of these rules, whose bounds are inclusive:

| Rule | Means |
|-|-|
| `{"sum": {"terms": [{"of": "a"}, {"of": "b", "times": -2}], "min": 0, "max": 9}}` | a − 2b is from 0 to 9 |
| `{"ratio": {"of": "a", "to": "b", "min": 0.8, "max": 1}}` | a is from 0.8 to 1 times b, with no rounding |
| `{"change": {"of": "a", "max": 100}}` | One change moves a by at most 100, and 0 locks it |

A sum or a ratio needs only one bound. With `"while_running": true`, it applies if a change leaves the conveyor running, and a `change` rule applies if the conveyor was running when the change arrived.

## What's proved
These hold for every declaration and every change whose handling doesn't panic. src/meaning.stet says what the constraints mean.
- The stored settings satisfy every constraint of the stored declaration. That's also checked before each save.
- A change is accepted just when it has the current revision, names only declared settings and breaks no constraint. It then stores exactly the values that were asked for, and otherwise nothing changes.
- Each accepted change adds 1 to the revision, which never goes back. So neither an old change nor a duplicate can be applied.
- A refusal covers just the offending settings. A retry with another value for one of them is accepted if that value was permitted, and only then. A `partial` range has just the values that satisfy the constraints on its setting.
- A change that only stops the conveyor, on the current revision, is accepted.

## What's only tested
- Reading and writing CoAP, JSON and the declaration, the names in `broken`, and that a reply says what was decided.
- That a duplicate gets its first answer, and that a confirmed change survives a crash, a power failure or a bad disk.
- That a new declaration keeps the stored values.
- That nothing panics or overflows, up to the largest declaration.

The only clients that it has met are client.py and the tests' own.

## How it's built
A datagram goes from src/main.stet through exchanges.stet, which handles duplicates and blocks, to resources.stet. state.stet has what's stored. changes.stet judges a change, using constraints.stet and ranges.stet, and none of those three waits or saves.
