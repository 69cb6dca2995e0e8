# Notes

## Rules that must always hold
1. Crashes that differ only in line numbers, addresses, library frames or recursion depth land together. No report is parted from another by how often a cycle repeats in a whole stack.
2. A report from a release older than the fix never reopens a bug, and neither does one from before its variant's FIX. Any other report of a fixed bug always does.
3. Merging or splitting groups, and making or removing a rule, change neither the total count of reports nor any variant's count or fix.
4. A report that the server confirmed is counted once, in one group, even after a crash or a power failure. One that gets `try_later` isn't counted.
5. Nobody but a developer reads the crashes or the rules, merges, splits or fixes a group, or makes or removes a rule. A sender may know its report's group.
6. A report never moves earlier reports from one group to another.
7. A split that undoes the merge just before it gives both bugs back the statuses and fixes that they had.
8. A crash that a rule matches is in that rule's group, whether it was reported before the rule or after, unless a newer rule or a later split put it elsewhere. No rule parts crashes that have the same error and calls.
9. A report is neither refused nor put in another group for which of the accepted forms its version has.
10. A full store never leaves a report or a read without a reply.
11. A newer build opens saved data with the same groups, counts and statuses, and keeps the order of every version that was accepted before. A crash that found its group still does, but for the cases that README.md lists under "Older data".

## Other rules
**Senders**
- A server serves one product, since a report names none, and different products' versions can't be compared.
- A sender needs no secret, since one that ships in an application isn't one. So a stranger can make up a report, and with it reopen a bug.
- A new variant takes one from an address's quota, even if it couldn't be saved, and sending it again within the hour takes no more. A restart resets the quotas.
- Reports have no ids, so one that's sent again after `maybe_saved` or a lost reply may be counted twice.

**Naming a call**
- Stacks need their symbols or source maps applied before they're sent.
- A frame whose function is `??` or only an address is ignored, whatever its file. The address may be in brackets, may have an offset or a line, and needs no `0x` if it has eight hex digits or more and begins with 0 to 9.
- Any such address is dropped from the start or the end of a function's text, if a space sets it off. So `[0x7f3a] std::abort` is `std::abort`, and `operator+ 0x4005d0` is `operator+`. But in `total + 0x1c`, the `+` goes too.
- Other addresses and line numbers are taken out of a function's name and a file's name, though not its folder, before they're compared with the library lists, `--library` or the placeholders. So `<unknown>+0x1c` lands with `<unknown>`, by rule 1. The numbers taken out are `0x1c`, `:12` and `:line 12` anywhere, and `+ 28`, `(12)` and `(12,7)` at the end. Any other number is part of the name.

**Grouping**
- If every frame that counts is a library's, those frames are used. Reports whose frames are all ignored are grouped by their error alone.
- Changing `--library` doesn't regroup old reports, so a known bug may then start a new group.
- An overflow's `calls` are shown sorted. Its `at` is the first of those only if it has shown no cycle, or if its cycle is from older data and hasn't given way to a report's. For any other error, crashes in different functions of a cycle are different bugs.
- A guess takes the oldest variant that fits. But a longer stack doesn't join a cut one whose group already has a stack that shows no recursion.
- A stack that shows no recursion, and has the same calls as a recursive one, goes where that went, by rule 1.
- A developer's split overrides rule 1: it can part crashes that failed in different library calls, recursed through different functions, or were cut at different calls. It can't part those that differ only in lines, addresses or how often a cycle repeats.

**Rules that developers make**
- A pattern that's missing, isn't UTF-8, or has a field other than `error` and `calls` gets `bad_rule`. A group or a rule's id that isn't a number gets `bad_request`.
- A pattern sees only the 300 bytes of a call that SHOW gives. There's no way to escape a `*`, so `operator*` also matches `operator+`.
- A rule can part a cut stack from a whole one, if it names calls that the cut one lost.
- New variants with the error and calls of one that a rule placed still join it after UNRULE, even if an older rule matches them.
- Other writes wait while a RULE reads every variant, and while a SPLIT tries its group's rules on that group's variants. They don't wait for a PREVIEW.

**Releases and fixes**
- Zeros at the end of a version's dotted numbers don't count, so 1.2 is 1.2.0. But `1.2.post0` is newer than both.
- A prerelease's words compare alphabetically, and none is short for another. So `1.0a2`, which is `1.0-a2`, comes before `1.0-alpha1`. And `2.0-dev3` is between `2.0-b1` and `2.0-rc1`, while `2.0.dev3` comes before them all.
- A version is refused if one of its numbers, an ending's N included, is 2^63 or more.
- The latest of several fixes is the one in the newest release, whenever it was given. If that release is spelled in several ways, the group shows the spelling that sorts last.

**Lists and examples**
- If the second and third examples are from one release, it's the second that's replaced. A new one is listed last. An example has its innermost 50 frames, and 200 bytes of each field.
- SHOW gives 50 of a variant's calls and 300 bytes of each, though all of the stack is compared.
- A merged group's id is gone, and no id is used again.
- A group whose count changes while a list is being paged may be on two pages or on none. A cursor that isn't that list's gets the first page.

**Memory**
- No report is ever deleted. From 128M up, the store is full once its data comes within 18 MiB of 70% of the memory limit. Below that, it's full at 70%, or at the 72 MiB that it would hold at 128M. A full store keeps no more examples, but its known crashes are counted and reopen their bugs.
- Longer versions, fixes and rules can still add to a full store, and so use up the room for large requests. From 75%, a report, a MERGE, a SPLIT or a RULE that needs any room gets `try_later` too, while UNRULE still works, and so does FIX, however large its group.
- If the limit is lowered until the data takes over 90% of it, the server may have no room even to accept a connection.
- A MERGE, a SPLIT or a RULE saves each variant that it moves, with its versions and its fix, in one change of at most 64 MiB, and beyond that the reply is `try_later`. That's enough for 300,000 variants only if those are short: a version that names a commit in 40 digits is too long. So merge the smaller group into the larger.
- If such a change runs out of memory, the connection is reset and nothing is saved. A large RULE can do that well before the store is full.

**Connections**
- A connection is closed with no reply after five idle minutes, or sooner if the server is full and it isn't a developer's. A request has a minute to arrive, and a TLS handshake ten seconds.
- Over TLS, half as many connections fit in the memory limit, since each takes more. A client that's turned away before its handshake is closed with no `try_later`.

**Older data**
- If memory runs short while older data is being prepared at startup, the server logs it and runs. Until a later start has room, the variants that are left get their known crashes, but no guesses.
- The builds from 753d517 to 3bf2748 didn't record whether a cycle came from a report or from examples. So one of theirs gives way to a later report's too, unless it differs from the one that its first example shows.
