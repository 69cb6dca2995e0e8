# Reviews

## 2027-01-07, of 4150b5a
Three bugs were found, all on the built server. Below, stacks are innermost first, `walk×9` is nine frames of `walk`, and each case starts on an empty server.

### What was tried
These showed nothing wrong:
- 17,920 drawn versions and 4,000 pairs of a FIX and a report, against a reader written from README.md.
- 6,000 drawn reports, fixes, merges, splits and rules, with kills between, against a model written from README.md.
- 14 senders and 2 developers at once, with five kills. No confirmed report was lost, and the counts added up.
- Strangers' commands, the quota, other lists' cursors, batches, and senders that close at once, with TLS and without.
- Odd names and JSON, the limits on each size, ten kinds of 1 MiB report (0.16 s at worst), and a RULE that gathers 500,000 groups (13 s).
- Each data file cut short, changed or removed, a second server on the same data, and data behind a link.

Older builds' data wasn't tried.

### Bugs
**1. An overflow lands in the group of another cycle, and reopens it, if the two stacks name the same functions.** Each error is `RecursionError`.

| Request | Reply |
|-|-|
| `lookup×990 render main`, from 1.0 | group 1, at `lookup` |
| `render×990 main`, from 1.0 | group 2, at `render` |
| `FIX 1 1.1` | fixed |
| `lookup render×990 main`, from 1.1 | **group 1, which is now reopened** |

The last is the runaway in `render`, and `lookup` is only the helper that ran out. So it belongs in group 2, and group 1 should stay fixed: README.md says that overflows "are grouped by their cycle, whichever helper ran out and whatever called it". It's counted in group 1's only variant, so `SPLIT 1 1` gets `empty_part`, and no rule matches an overflow.

If the last report comes first, the runaway in `lookup` is counted under `render`, and isn't listed at all. Cut stacks do it too: after `x×50`, `y×50` and `x y×49`, the stack `x×30 y` goes to the group of `y`. NOTES.md does say that an overflow's variant is the set of its calls, but the limit in README.md is only for bugs that "run away in the same functions", and says that a split parts those.

**2. A `?` in a file's folder loses the file's name, so different bugs become one variant.** Every Windows extended-length path begins with `\\?\`. Each error is `TypeError`, and each stack is one frame.

| Request | Reply |
|-|-|
| `{"function":"run","file":"\\\\?\\C:\\shop\\cart.py"}`, from 1.0 | group 1, at `run` |
| `FIX 1 1.0` | fixed |
| `{"function":"run","file":"\\\\?\\C:\\shop\\login.py"}`, from 1.0 | **group 1, which is now reopened** |

NOTES.md says that a call is "its function's name and its file's name, without the folder". So these should be two groups, at `run (cart.py)` and `run (login.py)`, as they are under `C:\shop\`. They're one variant, which nothing can part. The same crash under `C:\shop\cart.py` also gets a different group from the first. Nameless frames in `\\?\C:\shop\a.js` and `\\?\C:\shop\b.js` are ignored, so those crashes share a group with no calls. A folder such as `/srv/what?/` loses the name too.

**3. On a small, full store, a large known crash is reset, and doesn't reopen its bug.** Start with `STET_MEMORY=64M` and `--quota 1000000`. Send a `StackOverflowError` from 1.0 with 10,000 frames of `{"function":"shop.Tree.walk","file":"Tree.java","line":12}` and then `main` (590 KB), and `FIX 1 1.5`. Send new crashes of 50 calls of 300 bytes until 200 in a row get `try_later`. Then send the first report again, from 1.6.

It should be counted and reopen group 1, since NOTES.md says that on a full store "known crashes are still counted and still reopen their bugs", or at worst get `try_later`. The connection was reset with no reply, six times of six, and the group stayed fixed. A SHOW whose reply is about 800 KB (20 variants with three examples each) is reset there too, so that group can't be read. The report works with 5,000 frames, or at 128M and 256M.

### For the owner to decide
Each of these was seen, and follows from what README.md or NOTES.md says, but could hurt a user.

**Different bugs that share a variant, which no split or rule can part**
- Files with one name in different folders: `get` in `cart/views.py` and in `login/views.py`, under a framework's frames.
- An application that's installed in `site-packages`. Its own frames pass for a library's, so crashes in its `cart.py` and `login.py` were both just `<module> (shop)`, its launcher. Senders have to know to set `library`.

**Different bugs that share a group until it's split**
- The application's own `core::` namespace or `gems/` folder passes for a library. So does a webpack file whose query names `node_modules`, as in `Cart.vue?./node_modules/vue-loader/lib`.
- Two anonymous frames of one bundle hide all the calls between them.
- A cut stack goes with its first caller, which may be the wrong one.
- Any error whose name has `stackoverflow`, such as `com.stackoverflow.NotFound`, is an overflow. Then `a b` and `b a` are even one variant.

**One bug in several groups**
- The standard libraries of Go, of Ruby and of Python on Windows aren't in the lists, so their frames part crashes unless `--library` names them.
- An offset that isn't at the end of a name, as in `g + 28 (cart.c:12)`, is kept.
- A `RangeError` overflow makes a group for each helper.

**Wrong statuses**
- An older release reopens a fix when spellings are mixed: `2.0-beta1` reopens `2.0b2`, `2.0-dev3` reopens `2.0a1`, `2.0-SNAPSHOT` reopens `2.0-rc1`, and `1.4.2` reopens `1.4.2-5-gabc`. And `2.0a2` doesn't reopen `2.0-alpha1`, nor `2.0-post1` a fix in `2.0`.
- A RULE for a fixed group turns the open bugs that it gathers into fixed ones, if they've only been seen in older releases.

**Strangers**
- One address can fill the store within the default quota: fewer than 400 made-up crashes, each sent three times, filled 64M in two seconds, and 660 filled 128M. Everyone's new crashes then get `try_later`, and nothing can be deleted.
- One report from version 999 reopens a bug, and once its variant has three examples, it gets no later ones.
