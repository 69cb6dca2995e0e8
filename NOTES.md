# Notes

## Rules that must always hold
1. Crashes that differ only in line numbers, addresses, library frames or recursion depth land together. No report is parted from another by how often a cycle repeats in a whole stack.
2. A report from a release older than the fix never reopens a bug, and neither does one from before its variant's FIX. Any other report of a fixed bug always does.
3. Merging and splitting groups leaves the total count of reports unchanged.
4. A report that the server confirmed is counted once, in one group, even after a crash or a power failure.
5. Nobody but a developer reads the crashes or the rules, merges, splits or fixes a group, or makes or removes a rule. A sender may know its report's group.
6. A report never moves earlier reports from one group to another.
7. A split that undoes the merge just before it gives both bugs back the statuses and fixes that they had.
8. A crash that a rule matches is in that rule's group, whether it was reported before the rule or after, unless a newer rule or a later split put it elsewhere.
9. Making or removing a rule changes neither the total count nor any variant's count or fix.
10. No rule parts crashes that have the same error and calls.
11. A report is neither refused nor put in another group for which of the accepted forms its version has.
12. Accepting more forms of version never changes the order of those that were accepted before, in saved data too.
13. A full store never leaves a report or a read without a reply, and a report that gets `try_later` isn't counted.
14. Saved data opens with the same groups, counts and statuses, and a crash that found its group still does, but for the forms that README.md lists.

## Other rules
**Senders**
- A server serves one product, since a report names none, and different products' versions can't be compared.
- Anyone who can reach the port may report, since a secret that ships in an application isn't one. So a stranger can make up a report, and with it reopen a bug.
- A new variant takes one from an address's quota, even if it couldn't be saved, and sending it again within the hour takes no more. A restart resets the quotas.

**Grouping**
- A call is its function's name and its file's name, without the folder. So stacks need their symbols or source maps applied before they're sent, and a renamed function or file makes a new group unless a rule matches it.
- A frame whose function is `??` or only an address is ignored, whatever its file. The address may be in brackets, may have an offset or a line, and needs no `0x` if it has eight hex digits or more and begins with 0 to 9. Reports whose frames are all ignored are grouped by their error alone.
- Any such address is dropped from the start or the end of a function's text, if a space sets it off. So `[0x7f3a] std::abort` is `std::abort`, and `operator+ 0x4005d0` is `operator+`. But in `total + 0x1c`, the `+` goes too.
- Other addresses and line numbers are taken out of a function's name and a file's name, though not its folder, before they're compared with the library lists, `--library` or the placeholders. So `<unknown>+0x1c` lands with `<unknown>`, by rule 1. The numbers taken out are `0x1c`, `:12` and `:line 12` anywhere, and `+ 28`, `(12)` and `(12,7)` at the end. Any other number is part of the name, such as a hash in a bundle's file name.
- If every frame that counts is a library's, those frames are used.
- If the error names a stack overflow, a variant is the set of its calls, in any order, and variants are grouped by their cycle. Its `calls` are shown sorted. `at` is the first of those only if it has shown no cycle, or if its cycle is from older data and hasn't given way to a report's. For any other error, crashes in different functions of a cycle are different bugs.
- A new variant joins the group of the oldest variant with the same error and calls. Failing that, it goes to the group of the newest rule that matches it. Only if there's neither does the server guess, as README.md describes, and then it takes the oldest variant that fits.
- A longer stack doesn't join a cut one whose group already has a stack that shows no recursion.
- Stacks that show no recursion are told apart by all their calls. But one that has the same calls as a recursive one goes where that went, by rule 1.
- A developer's split overrides rule 1: it can part crashes that failed in different library calls, recursed through different functions, or were cut at different calls. It can't part those that differ only in lines, addresses or how often a cycle repeats.
- If memory runs short while older data is being prepared at startup, the server logs it and runs. Until a later start has room, the variants that are left get their known crashes, but no guesses.
- The builds from 753d517 to 3bf2748 didn't record whether a cycle came from a report or from examples. So one of theirs gives way to a later report's too, unless it differs from the one that its first example shows.
- Changing `--library` doesn't regroup old reports, so a known bug may then start a new group.

**Rules that developers make**
- A pattern that's missing, isn't UTF-8, or has a field other than `error` and `calls` gets `bad_rule`. A group or a rule's id that isn't a number gets `bad_request`, as in any request.
- A pattern sees only the 300 bytes of a call that SHOW gives. There's no way to escape a `*`, so `operator*` also matches `operator+`.
- A rule comes before the guesses, so it can part a cut stack from a whole one, if it names calls that the cut one lost.
- A variant that a rule has placed stays there after UNRULE, and new variants with its error and calls still join it, even if an older rule matches them.
- Other writes wait while a RULE reads every variant, and while a SPLIT tries its group's rules on that group's variants. They don't wait for a PREVIEW.

**Releases and fixes**
- Zeros at the end of a version's dotted numbers don't count, so 1.2 is 1.2.0. But `1.2.post0` is newer than both.
- `2.0.dev3` isn't the same release as `2.0-dev3`. It comes before every prerelease, while that one is between `2.0-b1` and `2.0-rc1`.
- A prerelease's words compare alphabetically, and none is short for another. So `1.0a2`, which is `1.0-a2`, comes before `1.0-alpha1`.
- A version is refused if one of its numbers, an ending's N included, is 2^63 or more.
- A fix names the first release that has it, so a crash in that very release reopens the bug.
- The latest of several fixes is the one in the newest release, whenever it was given. If that release is spelled in several ways, the group shows the spelling that sorts last.

**Counts and examples**
- Reports have no ids, so one that's sent again after `maybe_saved` or a lost reply may be counted twice.
- If the second and third examples are from one release, it's the second that's replaced. A new one is listed last. An example has its innermost 50 frames, and 200 bytes of each field.
- SHOW gives 50 of a variant's calls and 300 bytes of each, though all of the stack is compared.
- A merged group's id is gone, and no id is used again.
- A group whose count changes while a list is being paged may be on two pages or on none. A cursor that isn't that list's gets the first page.
- No report is ever deleted. From 128M up, the store is full once its data comes within 18 MiB of 70% of the memory limit. Below that, it's full at 70%, or at the 72 MiB that it would hold at 128M. New variants then get `try_later` and no more examples are kept. Known crashes are still counted and still reopen their bugs.
- Longer versions, fixes and rules can still add to a full store, and so use up the room for large requests. From 75%, a report, a MERGE, a SPLIT or a RULE that needs any room gets `try_later` too, while UNRULE still works, and so does FIX, however large its group.
- If the limit is lowered until the data takes over 90% of it, the server may have no room even to accept a connection.
- A MERGE, a SPLIT or a RULE saves each variant that it moves, with its fix, in one change of at most 64 MiB. That's enough for 300,000 variants unless the fix is very long, and beyond it the reply is `try_later`. If memory runs out first, the connection is reset. So merge the smaller group into the larger.
- A connection is closed after five idle minutes, or sooner if the server is full and it isn't a developer's. A request has a minute to arrive, and a TLS handshake ten seconds.
- Over TLS, half as many connections fit in the memory limit, since each takes more. A client that's turned away before its handshake is closed with no `try_later`.
