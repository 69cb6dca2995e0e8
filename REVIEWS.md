# Reviews

## 2027-01-07, of 4150b5a
Three bugs were found, all on the built server. Below, stacks are innermost first, `walk×9` is nine frames of `walk`, and each case starts on an empty server.

### What was tried
These showed nothing wrong:
- 17,920 drawn versions and 4,000 pairs of a FIX and a report, against a reader written from README.md.
- 6,000 drawn reports, fixes, merges, splits and rules, with kills between, against a model written from README.md.
- 14 senders and 2 developers at once, with five kills. No confirmed report was lost, and the counts added up.
- Strangers' commands, the quota, other lists' cursors, batches, and senders that close at once, with TLS and without.
- Odd names and JSON, the limits on each size, ten kinds of 1 MiB report (0.16 s at worst), and a RULE that gathers 500,000 groups (13 s).
- Each data file cut short, changed or removed, a second server on the same data, and data behind a link.

Older builds' data wasn't tried.

### Bugs
**1. An overflow lands in the group of another cycle, and reopens it, if the two stacks name the same functions.** Each error is `RecursionError`.

| Request | Reply |
|-|-|
| `lookup×990 render main`, from 1.0 | group 1, at `lookup` |
| `render×990 main`, from 1.0 | group 2, at `render` |
| `FIX 1 1.1` | fixed |
| `lookup render×990 main`, from 1.1 | **group 1, which is now reopened** |

The last is the runaway in `render`, and `lookup` is only the helper that ran out. So it belongs in group 2, and group 1 should stay fixed: README.md says that overflows "are grouped by their cycle, whichever helper ran out and whatever called it". It's counted in group 1's only variant, so `SPLIT 1 1` gets `empty_part`, and no rule matches an overflow.

If the last report comes first, the runaway in `lookup` is counted under `render`, and isn't listed at all. Cut stacks do it too: after `x×50`, `y×50` and `x y×49`, the stack `x×30 y` goes to the group of `y`. NOTES.md does say that an overflow's variant is the set of its calls, but the limit in README.md is only for bugs that "run away in the same functions", and says that a split parts those.

**2. A `?` in a file's folder loses the file's name, so different bugs become one variant.** Every Windows extended-length path begins with `\\?\`. Each error is `TypeError`, and each stack is one frame.

| Request | Reply |
|-|-|
| `{"function":"run","file":"\\\\?\\C:\\shop\\cart.py"}`, from 1.0 | group 1, at `run` |
| `FIX 1 1.0` | fixed |
| `{"function":"run","file":"\\\\?\\C:\\shop\\login.py"}`, from 1.0 | **group 1, which is now reopened** |

NOTES.md says that a call is "its function's name and its file's name, without the folder". So these should be two groups, at `run (cart.py)` and `run (login.py)`, as they are under `C:\shop\`. They're one variant, which nothing can part. The same crash under `C:\shop\cart.py` also gets a different group from the first. Nameless frames in `\\?\C:\shop\a.js` and `\\?\C:\shop\b.js` are ignored, so those crashes share a group with no calls. A folder such as `/srv/what?/` loses the name too.

**3. On a small, full store, a large known crash is reset, and doesn't reopen its bug.** Start with `STET_MEMORY=64M` and `--quota 1000000`. Send a `StackOverflowError` from 1.0 with 10,000 frames of `{"function":"shop.Tree.walk","file":"Tree.java","line":12}` and then `main` (590 KB), and `FIX 1 1.5`. Send new crashes of 50 calls of 300 bytes until 200 in a row get `try_later`. Then send the first report again, from 1.6.

It should be counted and reopen group 1, since NOTES.md says that on a full store "known crashes are still counted and still reopen their bugs", or at worst get `try_later`. The connection was reset with no reply, six times of six, and the group stayed fixed. A SHOW whose reply is about 800 KB (20 variants with three examples each) is reset there too, so that group can't be read. The report works with 5,000 frames, or at 128M and 256M.

### For the owner to decide
Each of these was seen, and follows from what README.md or NOTES.md says, but could hurt a user.

**Different bugs that share a variant, which no split or rule can part**
- Files with one name in different folders: `get` in `cart/views.py` and in `login/views.py`, under a framework's frames.
- An application that's installed in `site-packages`. Its own frames pass for a library's, so crashes in its `cart.py` and `login.py` were both just `<module> (shop)`, its launcher. Senders have to know to set `library`.

**Different bugs that share a group until it's split**
- The application's own `core::` namespace or `gems/` folder passes for a library. So does a webpack file whose query names `node_modules`, as in `Cart.vue?./node_modules/vue-loader/lib`.
- Two anonymous frames of one bundle hide all the calls between them.
- A cut stack goes with its first caller, which may be the wrong one.
- Any error whose name has `stackoverflow`, such as `com.stackoverflow.NotFound`, is an overflow. Then `a b` and `b a` are even one variant.

**One bug in several groups**
- The standard libraries of Go, of Ruby and of Python on Windows aren't in the lists, so their frames part crashes unless `--library` names them.
- An offset that isn't at the end of a name, as in `g + 28 (cart.c:12)`, is kept.
- A `RangeError` overflow makes a group for each helper.

**Wrong statuses**
- An older release reopens a fix when spellings are mixed: `2.0-beta1` reopens `2.0b2`, `2.0-dev3` reopens `2.0a1`, `2.0-SNAPSHOT` reopens `2.0-rc1`, and `1.4.2` reopens `1.4.2-5-gabc`. And `2.0a2` doesn't reopen `2.0-alpha1`, nor `2.0-post1` a fix in `2.0`.
- A RULE for a fixed group turns the open bugs that it gathers into fixed ones, if they've only been seen in older releases.

**Strangers**
- One address can fill the store within the default quota: fewer than 400 made-up crashes, each sent three times, filled 64M in two seconds, and 660 filled 128M. Everyone's new crashes then get `try_later`, and nothing can be deleted.
- One report from version 999 reopens a bug, and once its variant has three examples, it gets no later ones.

## 2027-01-07, a second review, of 0aeff92
Five more bugs were found, all on the built server. The code hasn't changed since the review above, so its three are still open. Stacks are written as there, and each case starts with no data.

### What was tried
This review looked where that one didn't. These showed nothing wrong:
- Data that the builds of e2418c3, 753d517, 3bf2748 and 29de65a saved, each alone and all in turn, in 20 drawn histories of reports, fixes, merges and splits. LIST and SHOW were as before, known crashes found their groups, and 1,200 merges were undone by splits. Each of those builds refused this one's data, and left it whole.
- Upgrading a full store. Filling and restarting stores of 64M to 256M, five times each, with 40,000 known crashes each time. 60,000 FIXes on a full store.
- Failing disk writes, SIGTERM under 16 senders, and a RULE that runs out of memory under 8. Exactly the confirmed reports were counted.
- 400 senders of 590 KB at once at 64M, paging through ties and 300,000 variants, and cursors after a merge or a restart.
- The quota's limit, lines of 4,096 bytes, stacks of 1,024 calls, odd tokens and `--data` values, three kinds of TLS key, and a killed TLS helper.

The idle and request timeouts weren't tried.

### Bugs
**4. After an upgrade, an old overflow's group can stand for the wrong cycle, so another bug reopens it and its own doesn't.** With the build of e2418c3, send `format×40 walk×950 main` from 1.0, and `FIX 1 1.1`. Then start today's build on that data. Each error is `RecursionError`.

| Request | Reply |
|-|-|
| `format×40 walk×950 main` again, from 1.0 | group 1 |
| `key walk×990 main`, from 1.1 | **group 2, and group 1 stays fixed** |
| `format×990 report start`, from 1.1 | **group 1, which is now reopened** |

Group 1 is the runaway in `walk`, so the second report belongs there, and the third is another bug. That's how they land with no upgrade. README.md says that new helpers find old groups only "as far as those 50 frames show", but not that another bug may take the group. And here the server has since been sent the whole stack. Likewise, if an old cycle's function has a name of over 200 bytes, a new helper gets a new group, though the 50 frames do show the cycle.

**5. Two ways of writing an address part crashes that differ only in an address or a library frame.** In each row, send the first stack from 1.0, then `FIX 1 1.1`, and then the second from 1.1.

| First stack's frames | Second stack's frames | Groups' `at` |
|-|-|-|
| `7ff6a1b2c3d4+0x1c`, `total` | `7ff7c2b2c3d4+0x1c`, `total` | `7ff6a1b2c3d4` and `7ff7c2b2c3d4` |
| `[0x7f3a] std::abort`, `total` | `[0x7f3a] std::terminate`, `total` | `[] std::abort` and `[] std::terminate` |

By rule 1, each row is one group, at `total`, and reopened. Instead the second stack gets group 2, and group 1 stays fixed. In the first row, every load address makes another group. NOTES.md knows both forms as addresses when they stand alone, and `7ff6a1b2c3d4`, `0x7ff7c2b2c3d4+0x1c`, `[0x7f3a]` and `0x7f3a std::abort` all do land with `total`. `<unknown> [0x4005d0]` is also taken for a call, named `<unknown> []`.

**6. After an upgrade, a known crash gets a new group if a `--library` marker has a backslash.** Run both builds with `--library '\vendor\'`. With the build of e2418c3 or 753d517, send `get` in `C:\shop\vendor\db.php` under `total` in `C:\shop\cart.php`, from 1.0, and `FIX 1 1.1`. Start today's build, and send the same stack from 1.2.

It should reopen group 1. README.md says that "a known crash goes to its group", and this is none of its exceptions, nor has the option changed. It got group 2, and group 1 stayed fixed. Data from 3bf2748 works.

**7. On a full store, a PREVIEW that matches most groups is reset with no reply.** Start with `STET_MEMORY=128M` and `--quota 1000000`. Send TypeErrors whose one frame is `price` in `main.N.js`, for N from 0, until all get `try_later`, which leaves about 166,000. Then send README.md's `PREVIEW {"error":"TypeError","calls":["price (main.*.js)"]}`.

It should give three counts and 100 groups, or at worst `try_later`. NOTES.md allows a reset only for a MERGE, a SPLIT or a RULE. The connection was reset every time, at 256M and 512M too. It works for a pattern that matches 4,096, for stacks of ten frames, or after a restart.

This is like bug 3, which also goes beyond 64M: on a full store at 128M, a known `StackOverflow` of 49,000 frames of `walk` (980 KB) is reset.

**8. A MERGE of 300,000 variants is refused if their version names a commit.** Send `other`, and then `std::fN m` for 300,000 values of N, all from `2.14.0+` and 40 hex digits, with the quota raised. Then send `FIX 2 2.14.1` and `MERGE 2 1`.

NOTES.md says that a change has room "for 300,000 variants unless the fix is very long", so it should succeed. It got `try_later`, for being over 64 MiB, which waiting can't mend. It works with a version of 30 bytes.

### For the owner to decide
Each of these was seen, and follows from what README.md or NOTES.md says or leaves open, but could hurt a user.

**A fixed bug that comes back isn't reopened**
- A name that changes with each release makes a new group, as with Rust's `total::h0123456789abcdef`, or the file `libshop.so.1.0` becoming `libshop.so.1.1`. It takes a rule for each bug.
- A build's flavor after a hyphen makes a prerelease, so `1.5-prod` doesn't reopen a fix in `1.5`.
- Merging a whole stack into a cut one's group stops the guess. After `leaf walk×9`, `other main`, `MERGE 2 1` and `FIX 1 1.1`, the stack `leaf walk render main` from 1.1 gets a new group.

**A fixed bug is reopened wrongly**
- Builds that differ only after the `+`, as Flutter's do: `1.4.0+203` reopens a fix in `1.4.0+204`.
- Runaways in two libraries, such as `deepcopy` and `json`, under the same `save main`. They're one variant, so no split or rule can part them.

**One bug in several groups**
- An overflow inside a library, cut to 1,024 frames, gets a group for each of the application's getters that it ran out in, and one more for none. No rule can gather overflows.
- Node's `async Promise.all` in the file `index 3` makes a group for each index, and an inline script's URL, such as `index.html#/cart/12`, one for each page.
- An address with no `0x` that begins with a letter, such as `b6f3a1c4`, is a name, so each run makes a group.
- Python's standard library in `lib64/python3.9` isn't in the lists.

**Running it**
- A RULE can run out of memory on a store that's only a quarter full. At 128M it gathered 30,000 one-frame groups, but was reset at 40,000. Nothing was lost.
- A token with a space is accepted at startup with no warning, but its AUTH always gets `bad_request`.
- One folder's name that isn't UTF-8 gets the whole report `bad_report`, though folders aren't part of a call.
