# Crash Report Grouper
After a release, thousands of crash reports may come from just five bugs. This is a TCP server that sorts the reports into those bugs. It ignores addresses, line numbers, library frames and recursion, and it keeps a few examples of each bug.

Applications send it their crashes. Developers list the bugs, merge or split them, mark them fixed, and see which have come back. A report from a release older than the fix never reopens a bug.

The rules for counting, fixing, merging and splitting are proved. Whether a stack or a version is read rightly is only tested. [What's proved](#whats-proved) and [What's only tested](#whats-only-tested) give the details.

## Try it
Run this in bash, from the project's top. It builds the server, starts it on an empty folder with one developer, and connects to it.

    stet build
    secret=$(head -c 16 /dev/urandom | base64)
    TOKENS="ann:$secret" tmp/main --listen 127.0.0.1:9000 --data "$(mktemp -d)" &
    until exec 3<> /dev/tcp/127.0.0.1/9000; do sleep 0.1; done 2> /dev/null

    ask() { printf '%s\n' "$@" >&3; head -n 1 <&3; }
    report() { ask "REPORT $(printf %s "$1" | wc -c)" "$1"; }

Now report a crash, sign in, and mark the bug as fixed in 1.5. Then report it again, from 1.6 and at another line, and ask what has come back.

    report '{"error":"KeyError","version":"1.4","stack":[{"function":"total","line":12}]}'
    ask "AUTH $secret"
    ask "FIX 1 1.5"
    report '{"error":"KeyError","version":"1.6","stack":[{"function":"total","line":40}]}'
    ask "LIST reopened"

The last reply is like this, on one line:

    {"total_reports":2,"groups":[{"group":1,"status":"reopened","fix":"1.5","reports":2,"error":"KeyError",
    "at":"total","variants":1,"oldest":"1.4","newest":"1.6","last_seen":"2027-01-06T09:00:00.123Z"}]}

When you've finished, including with the examples under [Rules](#rules), stop the server with `kill $!`.

## Groups, variants and fixes
A report has an error, a version and a stack of frames. Stacks are written here with the innermost frame first. **A call** is a frame's function and its file's name, as in `total (cart.py)`.

**A group** is what the server takes to be one bug. It starts as the reports that have the same error and the same calls of the application's own. Where a function recursed, one of its calls is kept, and those in between are dropped.

**A variant** is the smallest part of a group that a developer can split off. Its reports also failed in the same library call, and recursed through the same functions. For example, `std::stoi parse main` and `std::stod parse main` are two variants of one group. A split moves whole variants, with their counts and examples, and their later reports follow them.

**Examples.** A variant keeps its first three reports. After that, a report from a release that none of them has replaces the older of the second and third, if it's newer than that one. The first always stays. So one mistaken version, such as 999, doesn't stop later releases from giving examples. Two mistaken versions still can, and so can the same one in both the second report and the third.

**A FIX** is the command that marks a group fixed, and UNFIX takes it back. A FIX belongs to the variants that are in the group when it's given. Each keeps it until a later FIX or UNFIX of whichever group it's then in, and a variant that's first seen afterwards has none. A group has the latest fix among its variants, and is open if they have none. It's reopened exactly when one of its variants has been reported from that release or a newer one since that variant's own FIX, or at any time if it has none. So a mistaken merge can be undone by a split.

## The protocol
A request is a line of words, of up to 4,096 bytes, and its reply is one line of JSON. A write is answered once it's on disk. Blank lines are skipped.

| Request | What it does |
|-|-|
| `REPORT size`, and then that many bytes | Counts a report, and replies with its group. Anyone may send it |
| `AUTH token` | Signs a developer in, which the requests below need |
| `LIST [all\|open\|fixed\|reopened [cursor]]` | Lists 100 groups, with the most reports first |
| `SHOW group [cursor]` | Shows a group and 20 of its variants, with their examples |
| `FIX group version` | Marks it fixed. The version is the first release that has the fix |
| `UNFIX group` | Makes it open again, and forgets the fix |
| `MERGE from into` | Moves all of one group into another |
| `SPLIT group variant…` | Moves those variants to a new group |
| `PREVIEW pattern` | Counts the matching `variants`, their `reports` and the `groups` that hold them. `top` has the first 100 of those, as in LIST |
| `RULE group pattern` | Gives the group a rule, and moves every matching variant into it. Replies with its id as `rule`, how many `moved`, and the group's `summary` |
| `RULES` | Lists the `rules`, oldest first, each with its `rule`, `group`, `error` and `calls` |
| `UNRULE rule` | Removes a rule, moves nothing, and replies as RULES then would |

A reply with a `next` has more pages, and that's the cursor. FIX, UNFIX, MERGE and SPLIT reply with the group that they changed or made. A refusal is like `{"refused":"no_such_group"}`, and src/rejection.stet explains each word. The server closes the connection after a line that it can't parse, a bad token, or a command before `AUTH`.

The replies to requests that arrive together are sent together. So if the server dies partway through a batch, the reports that it had saved may be sent and counted again. And a sender that closes without reading its replies may lose all but the first report of a batch.

**What a sender learns.** A report's reply names its group. Ids count up and only new variants get `over_quota`, so a stranger who sends a stack can tell whether it was known, which of their stacks share a group, and how many groups have been made. By trying stacks, they can also work out what a rule matches.

**A report** is up to 1 MiB of JSON. `error` is the error's type, without its message, in up to 1,024 bytes. `version` has one of the forms below. `stack` lists the frames, innermost first, and each may have a `function`, a `file`, a `line`, an `address` as text, and `library`, which overrides the server's guess at whether it's a library's code.

**A version,** in a report or a FIX, is dotted numbers with at most one ending, in up to 128 bytes. It may begin with `v`, and end with a `+` and a build's name, as in `v2.0rc1+linux`. Those and the ending's case make no difference to its order, and it's shown as it was spelled. The dotted numbers are compared first, and then the endings, from the top of this table down. N is a number, and compares as one.

| Ending | Examples | What it is |
|-|-|-|
| `.devN` | `2.0.dev3` | A development build |
| `-` and a label, or `aN`, `bN` or `rcN` with a dot before it or without | `2.0-beta.2`, `2.0a1`, `2.0.RC1` | A prerelease. `2.0rc1` is the same as `2.0-rc1` |
| None, `.RELEASE`, `.Final` or `.GA` | `2.0`, `5.3.1.RELEASE` | The release itself |
| `.postN` | `2.0.post1` | A small repair of it |

A label has words and numbers, which may have `.`, `-` or `_` between them. It always makes a prerelease, even in `2.0-dev3`, `2.0-final` or `2.0-post1`. Any other version, such as `1.0rc` or `1.0rc1.dev2`, gets `bad_report`, or `bad_request` in a FIX.

Since a build's name isn't compared, `1.4.0+203` reopens a bug that was fixed in `1.4.0+204`, while `1.4.0-prod` is a prerelease and doesn't. If you use `git describe`, send its `1.4.2-5-gabc` as `1.4.2.5+gabc`. The former is a prerelease, as in SemVer, so a report from 1.4.2 would reopen a bug that was fixed in it.

## Rules
One bad function with many callers makes many groups, and so does a bundle whose name has a hash. A rule says once, for past and future reports, what a bug looks like. There can be 500.

**A pattern** is JSON that takes the rest of the line. It matches a variant if `error` matches its error, and `calls` match its first calls, one each, in order, all as SHOW gives them. So a call includes its file, if it has one. Each text must match whole, and case counts. `*` stands for any characters, or none, and nothing else is special. No pattern matches a stack overflow. A pattern has one to eight calls and no empty text, and its first call isn't only stars. Anything else gets `bad_rule`, and the connection stays open.

**Preview a rule, and then make it.** This goes on in the shell from [Try it](#try-it):

    crash() { report '{"error":"TypeError","version":"1.6","stack":[{"function":"'$1'","file":"'$2'"}]}'; }
    crash price main.3fa1.js   # group 2
    crash price main.77b0.js   # group 3
    crash print main.77b0.js   # group 4, which is another bug

    ask 'PREVIEW {"error":"TypeError","calls":["price (main.*.js)"]}'   # top has groups 2 and 3
    ask 'RULE 2 {"error":"TypeError","calls":["price (main.*.js)"]}'    # rule 1, and group 3 is gone
    crash price main.c9d2.js   # group 2

**To recover from a rule that's too broad,** remove it, and then split off what it shouldn't have taken, since UNRULE moves nothing:

    ask 'RULE 2 {"error":"*","calls":["pri*"]}'   # rule 2, which takes print too
    ask "UNRULE 2"
    ask "SHOW 2"      # print is variant 4
    ask "SPLIT 2 4"   # it's now group 5

Variants keep their ids, counts, examples and fixes throughout, so the bug gets its status back, though not its group's id. If it has too many variants to name, split off one, and give the new group a narrower rule to fetch the rest. Then check RULES, since a rule that the bug had before may have stayed behind.

**A later report** goes to the group of its variant, or else of the oldest variant with the same error and calls. Failing that, it goes to the group of the newest rule that matches, and only then by the guesses about cut stacks and overflows under [Limits of grouping](#limits-of-grouping). It uses quota and reopens a fixed bug as any report does.

**Rules follow their bugs.** MERGE carries a group's rules along, and so does a RULE that leaves the group empty. After a SPLIT, a rule goes to the new group if it matches a variant there and none that stayed.

## Running it
The server needs `--listen HOST:PORT`, and the environment variable `TOKENS`. That has a `name:token` pair for each developer, with commas between. A token can't have a space: the server starts with one that does, but nobody can sign in with it.

These options may be left out:

- `--data DIR` is the folder where the groups are saved, which is `data` by default.
- `--library TEXT` makes a frame a library's if its function begins with this text or its file's path contains it. In a path, `\` and `/` are taken to be the same. The option can be repeated, and adds to the lists in src/libraries.stet.
- `--quota N` is how many new variants one address may report in an hour, which is 1,000 by default. Known variants aren't limited.
- `--cert FILE --key FILE` turn on TLS, with a certificate chain and its private key, both in PEM. The port then speaks only TLS, with the same protocol, as in `openssl s_client -quiet -connect HOST:PORT`. The server exits with 2 before it listens if it's given just one of them, a file that it can't read, or a key that doesn't match.

**On a public port,** turn on TLS, or nothing is encrypted. Don't use a proxy for that, since all senders would share its address and so its quota.

**Memory.** The data is kept in memory, within `STET_MEMORY` (as in `STET_MEMORY=512M`) or else the machine's. Once the store is full, new crashes get `try_later`. So does any REPORT, LIST, SHOW or PREVIEW that the server lacks the memory to answer, and such a report isn't counted. From 128M up, the store stops soon enough that one client at a time can still send any known crash, and make any of those reads. A store that an older build filled needs a higher limit for that.

The default quota doesn't keep the store from filling. One address can fill a 128M store with about 500 large crashes, and nothing can be deleted. A very large MERGE, SPLIT or RULE can be refused or run out of memory even when the store isn't full, and NOTES.md gives those limits.

**Moving the server.** The build also writes a helper, tmp/stet-tls-…. If you move the server, keep that file beside it, since it won't start without it, even with TLS off.

## Limits of grouping
A report doesn't always say which bug it's from. This is what the server does then, and how that can go wrong.

**Names.** A call leaves out its file's folder, and keeps any number that isn't an address, an offset or a line. The limits are:
- Files with one name in different folders look alike, so `get` in `cart/views.py` and in `login/views.py` are one call.
- A renamed function or file makes a new group unless a rule matches it. So a name that changes with each release, such as `libshop.so.1.1`, needs a rule for each bug.

**Library frames** are known by the lists in src/libraries.stet. The limits are:
- An application that's installed in `site-packages` passes for a library, so it has to set `library` to `false` on its own frames.
- The standard libraries of Go and Ruby aren't in the lists, and nor is Python's on Windows or in `lib64`. Name them with `--library`.

**Cut stacks.** A stack that shows recursion may have lost its outer frames. So it's grouped with a stack that begins with the same error and calls, whichever arrives first: `leaf walk walk walk` lands with `leaf walk render main`. A turn of a cycle that's unfinished at the stack's end is left out. It's a guess, so each stays a variant of its own, which SPLIT can move. Its limits are:
- If the bug has several callers, the cut stack goes with the first to be reported, and the others keep their own groups.
- A whole stack with recursion looks like a cut one. And a cut stack is taken to be whole if it shows none of the application's functions twice, or if over 1,024 calls are left after collapsing. So one more library frame, which pushes a call past the cut, can make another group.
- The two stay apart if the lost frames would have collapsed some that were kept, as when the cut falls in a branch of the recursion that isn't seen further in.

**Stack overflows** with the same error are grouped by their cycle, whichever helper ran out and whatever called it. The cycle is the function that the stack has most often, and all that come between the middle half of its calls. Overflows with other helpers or outer frames are separate variants. If a group's oldest variant has a cycle, the group's `at` is that cycle's first call in sorted order. The limits are:
- Two bugs that run away in the same cycle share a group until it's split, and a recursion that takes different branches each time may make several.
- Overflows with the same error and functions, in any order, are one variant even if their cycles differ, so no split parts them. `lookup render render main` is counted with `lookup lookup render main`.
- If the application's own frames show no function twice, there's no cycle, and all of them are compared.
- An overflow inside a library is grouped by the application's frames. So runaways in `deepcopy` and in `json` share a group if both were called under the same two uses of one wrapper, which passes for their cycle. Under the very same calls they're one variant, which no split parts.
- Only the error's name makes an overflow. It has to contain `StackOverflow`, `RecursionError`, `SystemStackError`, `Maximum call stack` or `too much recursion`, ignoring case, spaces, `_` and `-`. JavaScript and C senders should send `StackOverflow`, since a `RangeError` or a `SIGSEGV` makes a group for each helper that ran out.

**Anonymous functions.** A frame with a source file, whose `function` is missing or empty, is a call such as `<anonymous> (cart.js)`. A function that's exactly `<unknown>`, `<anonymous>`, `(anonymous)` or `?` counts as missing. A file is a source file if its extension begins with a letter and isn't a binary's, such as `.so` or `.dll` (src/calls.stet has the list). So a nameless frame in `shop`, `libfoo.so` or `libc.so.6` is ignored, with a line or without. The limit is that one file's anonymous functions look alike: their crashes are told apart only by the other frames, and two of them in one stack are taken for recursion. Crashes that differ only between those two share a group until it's split, which matters most where an application is bundled into one file.

**A `?` in a file's path.** A call leaves out a URL's query too. A `?` just before a `/` or `\` is part of a folder, as in `\\?\C:\shop\cart.py`, unless `://` comes before it. Any other `?` begins a query. The limit is that `/srv/wh?t/cart.py` is taken for a file named `wh`, so that folder's files look alike, and `app.js?/v3` for one named `v3`.

## Older data
A new build opens the data that older ones saved, and its groups stay as they are. So if an older build put one bug in several groups, merge those by hand. An older build can't open data that this one has written to.

**A known crash goes to its old group,** unless today's build reads one of its frames differently. Then it may get a new group once, and a rule that names its old spelling, such as `price []`, may stop matching. That can happen in these cases:
- The crash has an anonymous frame, or a placeholder such as `<unknown>`.
- A `?` ends one of its folders.
- A frame's text has a position that an older build didn't see past, as in `0x7f3a std::abort`, `total + 28`, `[0x4005d0]`, `7ff6a1b2c3d4+0x1c` or `price [0x4005d0]`.
- One of the earliest builds saved it, and a `--library` marker with a backslash matches one of its files.

**New depths and helpers find old groups too,** as far as the 50 frames of their examples show. The first start reads those examples before it listens.

**An old overflow's examples may show a helper's cycle,** and not the one that ran away. So such a cycle gives way to the first that a later report of that variant shows, which moves no reports. Until then, another bug may take the group, and reopen it.

**Old variants have their group's fix.** Their reports so far count as coming after that FIX only if the group is reopened.

## What's proved
The proofs don't say that a report is read rightly. How a frame is named, whether it's a library's, which cycle a stack shows, what a version means and what a pattern matches are all only tested.

**Landing together** (src/crash.stet, src/landing.stet, src/guessing.stet)
- Reports have the same variant if they differ only in their versions, their frames' `line` and `address` fields, or how many more times a cycle of frames repeats in a whole stack.
- Adding library or nameless frames, to a stack that has a call of the application's own, leaves its *signature* as it was. That's the error and calls that it's grouped by.
- A report is counted in its variant, and goes to that variant's group. A new variant goes to the group of the oldest with its signature. So until there's been a split, neither reports nor merges part the variants of one signature.
- A report joins an existing group only if a variant there has its signature, is its own, or fits it as a cut stack or an overflow, or if one of the group's rules matches it. That doesn't prove that different bugs stay apart, since two can have the same signature. For example, overflows with the same error and functions have one signature, even if their cycles differ.
- Collapsing keeps the call that crashed, and leaves a stack with no recursion as it is.

**Fixes** (src/statuses.stet, src/landing.stet)
- A report reopens a fixed group exactly when it lands in that group and the release in its body isn't older than the fix. It changes no other status and no fix, and a new group is open.
- FIX and UNFIX are refused only for a group that doesn't exist, and change no other group, and no count or release. They give each of its variants that fix, or none, and no report, merge, split or rule changes a variant's fix. A new variant has none.
- After any of those changes, every group has the status that "A FIX" describes above, and the `newest` release of its variants. So a report from before its variant's FIX never reopens a bug.
- No report, FIX or UNFIX leaves a group reopened whose `newest` release is older than its fix. For a merge, a split or a RULE, that's checked on every call.
- The order of releases never contradicts itself. That it's the right order, with 1.9 before 1.10, is only tested.

**Merging and splitting** (src/regrouping.stet)
- Any two groups can be merged, and a split succeeds exactly when it names some of a group's variants, but not all, and no others. Just the variants concerned move, and no other group changes. A refusal changes nothing.
- A split that undoes the merge just before it gives both bugs back the statuses and fixes that they had.

**Rules** (src/ruling.stet, src/landing.stet, src/regrouping.stet)
- With a valid pattern, RULE is refused only for a group that doesn't exist or if there are 500 rules, and a refusal changes nothing. It puts every matching variant in the group, and moves no other. UNRULE changes nothing but that rule.
- Neither changes the total, or any variant's count, fix or examples, or parts variants that have the same error and calls.
- A crash whose signature is new goes to the group of the newest rule that matches it.
- Once a rule is made, its group has every variant that it matches, except those that a newer rule matches too. Reports, merges and other RULEs keep it so, though a split or an UNRULE may not.
- A merge and a split move just the rules that "Rules follow their bugs" says. No report, merge, split or RULE leaves a rule with a group that's gone. When a RULE's moves empty a group, that group's rules go to the new rule's group.

**Counts** (src/state.stet, src/talk.stet, src/older_data.stet, src/examples.stet)
- Merging and splitting leave the total count unchanged. A report adds one to its own group and nothing to any other, and after every change the groups' counts add up to the reports received.
- No change removes a variant or lowers its count, and one that counts a report moves no variant, and so no earlier report, to another group.
- A REPORT makes one change at most, and is answered with a group only once the store says that it's saved. It's only tested that a valid report is accepted at all, and that `try_later` means that it wasn't counted.
- Preparing older data adds what the guesses go by, and changes nothing else. When an old cycle gives way, nothing changes but the cycle of the reported variant.
- Choosing examples leaves one to three, and never drops the first. A release that's offered, or that had an example, is left without one only if two are from newer releases. None is offered on a full store, and which one is replaced is only tested.

**Developers only** (src/talk.stet, src/access.stet, src/secrecy.stet)
- Signing in succeeds only if the token check accepted the token, and a command runs only after a sign-in on the same connection. Apart from commands, a connection can only ask the store whether a variant is known, and record a report.
- Whether a variant is known, and which group a report lands in, don't depend on any group's or variant's fix, status, count or releases, or on a variant's examples. "What a sender learns" has the rest. The proof leaves out timing, refusals for lack of room, and that older data's guesses are worked out from its examples.

**Where the proofs stop.** Those about variants' fixes, and about undoing a merge, start from groups that agree with their variants. That's proved of a new server and kept by every change, but for an older build's data it's only tested. Crashes are compared by their hashes, and the proofs take it that equal hashes mean the same error and calls. They also take the store library's word for how its tables work and what it has saved. They're about calls that return, so a request that they say succeeds can still fail for lack of memory, disk or time. That none panics is only tested.

## What's checked as it runs
That each group's count is the sum of its variants' is checked on every change, and nothing is saved if it isn't. That's what holds each group to the right count after a split or a RULE, where only the total is proved.

## What's only tested
- **Reading a stack** is tested on examples and generated stacks. That covers spotting library frames, stripping addresses and numbers from names, finding a file's name, leaving out blank frames, anonymous functions and placeholders, and finding how a cut stack begins or an overflow's cycle and `at`. The reading of positions and paths is also compared with earlier builds', on drawn text.
- **The guesses** are only tested: that a cut stack or an overflow does find its group, which it takes of several, and when an old cycle gives way. src/model.tests is a model that keeps every report. It's compared with the stored state on drawn histories that mix such crashes with prereleases, fixes, rules, merges and splits of several variants.
- **Versions** are tested for which are accepted, and where each comes in the order. Those with a hyphen or no ending are also compared with how the first builds read and ordered them.
- **Patterns** are tested for which are valid and what they match, on examples and against a slow matcher.
- **The protocol** is tested for its parsing, its timeouts, what PREVIEW counts, that each command runs the change that it names, and what each replies. The model is also compared with the whole server, across a power failure.
- **Races, the quota and failures** are tested in simulation, including that confirmed writes survive crashes and power failures.
- **The built server** is run by the scripts in test/:
  - storm.py runs it with 50 senders, the largest reports and a full store.
  - full_store.py sends known crashes, fixes and rules to a full store.
  - large_requests.py sends a full store the reports and reads that take the most memory.
  - rules.py gathers 10,000 groups, and times reports against 500 slow patterns.
  - upgrade.py runs it on data that older builds saved.
  - tls.py tries real handshakes, stalled ones, several addresses and bad certificates. It needs `openssl`.

To check all of this, run `stet prove --thorough` and then `stet test --thorough --scripts`. NOTES.md has the rules that must always hold, and the smaller ones that this page leaves out.
