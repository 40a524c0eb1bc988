# Reviews

## 2027-01-07, at 6dd5a5f
Two more bugs were found, both with types that aren't written just as they're held. The earlier review's bug is still open. Everything here was run in a user's project, after `stet add`.

### Bug 1: a change of filter tells a client the key of an item that it was never allowed to see
```stet
data Viewer { shows_done: Bool, blocked: List<Text> = [] }

Viewer is StandIn {
  fn stand_in(self) -> Bool { @shows_done }
  fn from_stand_in(take shows_done: Bool) -> Viewer? { Viewer { shows_done } }
}

Viewer is Filter {
  fn matches(self, labels: Text) -> Bool {
    not @blocked.has(labels) and (@shows_done or labels != "done")
  }
}
```
**Input.** In a `Collection<Int, Text, Viewer>` with a history limit of 10, put 1 in "open" at "milk", 2 in "hr" at "salary", and 3 in "done" at "rent". Ann syncs by `changes_for("ann", none, Viewer { shows_done: false, blocked: ["hr"] }, 10)`, and holds 1. She asks again with that token and `Viewer { shows_done: true, blocked: ["hr"] }`.

**The right answer** is `:start_over(:unrecognized)`, or else just `added(3, "rent")`. README.md says that an earlier filter "has to read back exactly". The same filter with `is Bytes { skip blocked }` in place of the StandIn does get `:unrecognized`.

**It answers** with `removed(2)` and `added(3, "rent")`. Ann never held 2, and neither filter matches it (rules 3 and 4). If the left-out field grants access and doesn't block it, an item that's erased before the change is never removed, so she keeps it (rule 1).

This differs from the earlier bug in that the left-out field stays the same, and the filter's bytes do change. So README.md's warning, about filters that "differ only in what isn't written", doesn't cover it.

### Bug 2: a restart alters labels whose type tidies them as they're written, and tokens go on working
```stet
data Email { text: Text }

Email is StandIn {
  fn stand_in(self) -> Text { @text.lower_ascii() }
  fn from_stand_in(take text: Text) -> Email? { Email { text } }
}

data Mine is Bytes { address: Text }

Mine is Filter {
  fn matches(self, labels: Email) -> Bool { labels.text == @address }
}
```
**Input.** In a `Collection<Int, Text, Mine>` with a history limit of 10, put 1 with `Email { text: "Ann@x.org" }` at "milk". Ann syncs with `Mine { address: "Ann@x.org" }`, and holds 1. Save and restore, with the same types. She asks again with her token. Then erase 1, and she asks once more.

**The right answer** is `:start_over(:unrecognized)` or `removed(1)`, since the item has left her view (rules 1 and 2). With the `lower_ascii` moved to `from_stand_in`, she does start over, as NOTES.md says. README.md lists three changes that a save can't show, and this isn't among them.

**It answers** with an empty last page both times. Ann keeps "milk", even after it's erased, while a new client with her filter gets nothing.

Two more forms were seen:
- **With `Email` as the key,** `erase(Email { text: "Ann@x.org" })` returns false after the restore, and a new save still holds the value (rule 9).
- **With std's `json.RawJson` and no StandIn,** a restore drops a line break in the JSON. So README.md's way to catch up, by putting every row again, sends an unchanged row as an update. With such labels on 11 items and a limit of 10, it makes an up-to-date token `:too_old`.

### For the owner to decide
1. **A page size of 0 is a panic in the caller,** since a `PageSize` is at least 1. Check doesn't warn of a plain Int there, and README.md doesn't give the bound. It matters to a server that takes the size from a request.
2. **A filter that contains itself doesn't compile,** such as `type Query = owner(Text) | either(List<Query>)`, even if nothing is saved. README.md only says that such a type can't be saved.
3. **Erasing a key that's already erased changes nothing, but isn't free.** With some 500,000 remembered changes of that key's labels, each call took 4 ms. The ticket allows that.

### What else was tried
- About 30 kinds of value, each through a restore and inside a filter that changes. They included a BitSet, a SortedSet, dates, UUIDs, the extremes of Moment, Duration and i128, both kinds of `Unknown`, `json.AsText`, and a RawJson 100,000 levels deep. Also writes that only reorder a refined or distinct Set, or only change an `Unknown`.
- Upgrades inside each kind of container, over two versions at once, and from a Text to a record. Each was applied once, and ended the earlier tokens. A downgrade, and a `List<Int>` that became a list of records, were a `BadSave`.
- A filter with a skipped field inside eight kinds of container. Every change of a written field was refused.
- Projects that had accepted their saved types with each of four earlier releases, and then added this one. All built, and resumed a first sync from the old save and token.
- 40 million keys that were put and then mostly removed or erased (23 MB at the peak), 30 million edits (no growth), 10,000 restarts (37 bytes of save each), 1,000 values of 1 MB, and a million items read one to a page (1 s).

## 2027-01-07, at 8cab315
One bug was found, and none in erasing.

### Bug: a filter that changes only in a skipped field leaves the client with the wrong view
```stet
data Access { user: Int, projects: List<Text> = [] }

Access is Bytes { skip projects }

Access is Filter {
  fn matches(self, labels: Text) -> Bool { @projects.has(labels) }
}
```
**Input.** In a `Collection<Int, Text, Access>` with a history limit of 10, put 1 in "A" at "milk", and 3 in "B" at "rent". Ann syncs by `changes_for("ann", none, Access { user: 17, projects: ["A"] }, 10)`, and holds 1. She asks again with that token and `Access { user: 17, projects: ["B"] }`.

**The right answer** is `:start_over(:unrecognized)`. NOTES.md says that such a token "is unrecognized once [the filter] changes", which the last ticket made a rule, and README.md promises that for "every change of a filter whose type skips a field". README.md also says to keep secrets out of a token's filter, and that a long filter makes a long token, so a user has reasons to skip one.

**It answers** with an empty last page. So Ann keeps "milk", from the project that she left, and lacks "rent", with no warning (rules 1 and 2). Then put 3 in "B" at "rent 2", and erase 1. She gets only `updated(3, "rent 2")`, for an item that she doesn't hold (rule 3), and is never told to remove the erased one.

`changes_since` gives the same empty last page, though README.md says that a different filter gets `:unrecognized`. So does `changes_for` if the filter has a `StandIn` that leaves out the field that changed.

### For the owner to decide
The documents or the ticket allow each of these. Each was seen, and could hurt a user.
1. **Labels with a private field can send a value to the wrong client.** Take `type People { ids: Set<Int> }`, without `is Same { may read }`, and a filter that treats the first id as the owner. Put 1 with {7, 8}, and then with {8, 7} at "for 8". Client 7 gets `updated(1, "for 8")`, and 8 gets nothing. A value of such a type, or of one with a skipped field, loses a `put` that only reorders it.
2. **A restart resets a skipped field of the labels, and tokens go on working.** An item with a skipped `is_hidden: true` is sent to new clients after a restore. One that had synced earlier gets an empty last page, and lacks it.
3. **A release that changes what `matches` means goes unnoticed.** An earlier token gets an empty last page, and its client keeps the old view.
4. **One value can make every save unreadable.** With a `json.Tree` that's 101 levels deep, `save` succeeds and `restore` fails with `BadSave`. Removing the item doesn't help while it's remembered, but erasing it does. 100 levels are fine, and std's parser refuses more, so it has to be built in code.
5. **Restoring an older save sends erased values again.** The package keeps nothing that would let a server erase them a second time.
6. **Erasing one key over and over takes quadratic time.** With a limit of 100,000, `put` and `erase` of one key took 2 s for 25,000 times, 48 s for 100,000 and 150 s for 200,000. With `remove`, the last took 43 ms. One call stays under about 1 ms, so it matters to a server that erases a busy key before each `put`.
7. **A save that's altered and given a new checksum is accepted.** With one bit flipped, the next `changes_since` panicked.

### What else was tried
- 7,500 drawn runs of writes, erasures, restores, paging and changes of filter, with strict clients and a plain map to compare with. They had optional, empty, tuple and byte keys, optional and empty labels and values, NaN, -0.0 and odd JSON. Limits were 0 to 2^56, and pages 1 to the largest Int.
- 2,000 saves and their clients, some between pages, passed from the release before erasing (7b20404) to this one, where nobody had to start over. After a rollback, each save and token was either refused or answered correctly.
- Every cut of a save with an erasure, a flipped bit in each of its bytes, and the save twice over. All were refused.
- A 4.5 GB save (15 s to save and restore), a million erasures between two pages, read one to a page (1 s), a change between two filters of 100,000 labels (0.5 s), and keys that differ only in their high bits.
- README.md's two examples, run in a new project after `stet add`, and a release of a program there that saves, restores and erases.
