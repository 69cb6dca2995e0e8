# Crash Report Grouper
A TCP server that sorts crash reports into distinct bugs. It ignores addresses, line numbers, library frames and recursion, and keeps a few examples of each bug. Developers list the groups, merge or split them, mark them fixed, and see which have come back.

## Running it
Build it with `stet build`, and start it in bash:

    secret=$(head -c 16 /dev/urandom | base64)
    TOKENS="ann:$secret" tmp/main --listen 127.0.0.1:9000 &

`TOKENS` has a `name:token` pair for each developer, with commas between. The connection isn't encrypted, so put a TLS proxy in front of a public port. The other options are:

- `--data DIR`: where the groups are saved (`data` by default).
- `--library TEXT`: a frame is a library's if its function begins with this or its file's path contains it. It can be repeated, and adds to the lists in src/libraries.stet.
- `--quota N`: how many new variants one address may report in an hour (1,000 by default). Known ones aren't limited.

Then, once it's listening, in the same shell:

    exec 3<> /dev/tcp/127.0.0.1/9000
    ask() { printf '%s\n' "$@" >&3; head -n 1 <&3; }
    report() { ask "REPORT $(printf %s "$1" | wc -c)" "$1"; }

    report '{"error":"KeyError","version":"1.4","stack":[{"function":"total","line":12}]}'
    ask "AUTH $secret"
    ask "FIX 1 1.5"
    report '{"error":"KeyError","version":"1.6","stack":[{"function":"total","line":40}]}'
    ask "LIST reopened"

The last reply is like this, on one line:

    {"total_reports":2,"groups":[{"group":1,"status":"reopened","fix":"1.5","reports":2,"error":"KeyError",
    "at":"total","variants":1,"oldest":"1.4","newest":"1.6","last_seen":"2027-01-06T09:00:00.123Z"}]}

## The protocol
A request is a line of words, of up to 4,096 bytes, and its reply is one line of JSON. A write is answered once it's on disk. Blank lines are skipped.

| Request | What it does |
|-|-|
| `REPORT size`, and then that many bytes | Counts a report, and replies with its group. Anyone may send it |
| `AUTH token` | Signs a developer in, which the requests below need |
| `LIST [all\|open\|fixed\|reopened [cursor]]` | Lists 100 groups, with the most reports first |
| `SHOW group [cursor]` | Shows a group and 20 of its variants, with their examples |
| `FIX group version` | Marks it fixed. The version is the first release that has the fix |
| `UNFIX group` | Makes it open again, and forgets the fix |
| `MERGE from into` | Moves all of one group into another |
| `SPLIT group variant…` | Moves those variants to a new group |

A reply with a `next` has more pages, and that's the cursor. The last four reply with the group that they changed or made. A refusal is like `{"refused":"no_such_group"}`, and src/rejection.stet explains each word. The server closes the connection after a line that it can't parse, a bad token, or a command before `AUTH`.

**A report** is up to 1 MiB of JSON. `error` is the error's type, without its message, in up to 1,024 bytes. `version` is like `1.4.2` or `v2.0-rc1+linux`. `stack` lists the frames, innermost first, and each may have a `function`, a `file`, a `line`, an `address` as text, and `library`, which overrides the server's guess at whether it's a library's code.

**A group** starts as the reports that have the same error and the same calls of the application's own. Where a function recursed, one of its calls is kept, and those in between are dropped. **A variant** is a part of a group: the reports that also failed in the same library call, and recursed through the same functions. A split moves whole variants, with their counts and examples, and their later reports follow them.

## Where a report can't settle it
**Cut stacks.** A stack that shows recursion may have lost its outer frames. So it's grouped with a stack that begins with the same error and calls, whichever arrives first: `leaf walk walk walk` lands with `leaf walk render main`. A turn of a cycle that's unfinished at the stack's end is left out. It's a guess, so each stays a variant of its own, which SPLIT can move. Its limits are:
- If the bug has several callers, the cut stack goes with the first to be reported, and the others keep their own groups.
- A whole stack with recursion looks like a cut one. And a cut stack is taken to be whole if it shows no function twice, or if over 1,024 calls are left after collapsing.
- The two stay apart if the lost frames would have collapsed some that were kept, as when the cut falls in a branch of the recursion that isn't seen further in.

**Stack overflows** with the same error are grouped by their cycle, whichever helper ran out and whatever called it. The cycle is the function that the stack has most often, and all that come between the middle half of its calls. Overflows with other helpers or outer frames are separate variants. The limits are:
- Two bugs that run away in the same functions share a group until it's split, and a recursion that takes different branches each time may make several.
- If the application's own frames show no function twice, there's no cycle, and all of them are compared.

**Anonymous functions.** A frame with a source file, whose `function` is missing or empty, is a call such as `<anonymous> (cart.js)`. A file is a source file if its extension begins with a letter and isn't a binary's, such as `.so` or `.dll` (src/calls.stet has the list). So a nameless frame in `shop`, `libfoo.so` or `libc.so.6` is ignored, with a line or without. The limit is that one file's anonymous functions look alike: their crashes are told apart only by the other frames, and two of them in one stack are taken for recursion.

**Older data.** Groups that were saved before these rules stay as they are, so merge any duplicates by hand. A known crash goes to its group, unless it has anonymous frames. The first start reads the saved examples before it listens, so that new depths and helpers find the old groups too, as far as those 50 frames show. An older build can't open the data after that.

## What's proved
- A report reopens a fixed group exactly when it lands in that group and its release isn't older than the fix. No change leaves a group reopened whose `newest` release is older than its fix, and a merge never loses a fix or moves it earlier. Working out `newest` for the parts of a split is only tested.
- Merging and splitting leave the total count unchanged. A report adds one to its own group and nothing to any other, and after every change the groups' counts add up to the reports received.
- A report never moves a variant, and so an earlier report, to another group.
- Collapsing gives the same calls however many more times a cycle repeats, keeps the call that crashed, and leaves a stack with no recursion as it is. A frame's `line` and `address` have no effect on its name.
- The order of releases is consistent. That it's the right order, with 1.9 before 1.10, is only tested.
- Choosing examples leaves one to three, and never drops the first.
- Signing in succeeds only if the token check accepted the token. The compiler checks that running a command takes that sign-in.

The proofs take the store library's word for how its tables work. That each group's count is the sum of its variants' is checked on every change, and nothing is saved if it isn't.

## What's only tested
Which group a report lands in is only tested as a whole, on examples and on generated stacks. That includes spotting library frames, stripping numbers from names, anonymous functions, cut stacks and stack overflows. Merges, splits and fixes are also compared with a model that keeps every report. The protocol, races, the quota, and that confirmed writes survive crashes and power failures are tested in simulation. test/storm.py runs the built server with 50 senders, the largest reports and a full store, and test/upgrade.py runs it on data that an older build saved.
