# Reviews

## 2027-01-07, at 8cab315
One bug was found, and none in erasing.

### Bug: a filter that changes only in a skipped field leaves the client with the wrong view
```stet
data Access { user: Int, projects: List<Text> = [] }

Access is Bytes { skip projects }

Access is Filter {
  fn matches(self, labels: Text) -> Bool { @projects.has(labels) }
}
```
**Input.** In a `Collection<Int, Text, Access>` with a history limit of 10, put 1 in "A" at "milk", and 3 in "B" at "rent". Ann syncs by `changes_for("ann", none, Access { user: 17, projects: ["A"] }, 10)`, and holds 1. She asks again with that token and `Access { user: 17, projects: ["B"] }`.

**The right answer** is `:start_over(:unrecognized)`. NOTES.md says that such a token "is unrecognized once [the filter] changes", which the last ticket made a rule, and README.md promises that for "every change of a filter whose type skips a field". README.md also says to keep secrets out of a token's filter, and that a long filter makes a long token, so a user has reasons to skip one.

**It answers** with an empty last page. So Ann keeps "milk", from the project that she left, and lacks "rent", with no warning (rules 1 and 2). Then put 3 in "B" at "rent 2", and erase 1. She gets only `updated(3, "rent 2")`, for an item that she doesn't hold (rule 3), and is never told to remove the erased one.

`changes_since` gives the same empty last page, though README.md says that a different filter gets `:unrecognized`. So does `changes_for` if the filter has a `StandIn` that leaves out the field that changed.

### For the owner to decide
The documents or the ticket allow each of these. Each was seen, and could hurt a user.
1. **Labels with a private field can send a value to the wrong client.** Take `type People { ids: Set<Int> }`, without `is Same { may read }`, and a filter that treats the first id as the owner. Put 1 with {7, 8}, and then with {8, 7} at "for 8". Client 7 gets `updated(1, "for 8")`, and 8 gets nothing. A value of such a type, or of one with a skipped field, loses a `put` that only reorders it.
2. **A restart resets a skipped field of the labels, and tokens go on working.** An item with a skipped `is_hidden: true` is sent to new clients after a restore. One that had synced earlier gets an empty last page, and lacks it.
3. **A release that changes what `matches` means goes unnoticed.** An earlier token gets an empty last page, and its client keeps the old view.
4. **One value can make every save unreadable.** With a `json.Tree` that's 101 levels deep, `save` succeeds and `restore` fails with `BadSave`. Removing the item doesn't help while it's remembered, but erasing it does. 100 levels are fine, and std's parser refuses more, so it has to be built in code.
5. **Restoring an older save sends erased values again.** The package keeps nothing that would let a server erase them a second time.
6. **Erasing one key over and over takes quadratic time.** With a limit of 100,000, `put` and `erase` of one key took 2 s for 25,000 times, 48 s for 100,000 and 150 s for 200,000. With `remove`, the last took 43 ms. One call stays under about 1 ms, so it matters to a server that erases a busy key before each `put`.
7. **A save that's altered and given a new checksum is accepted.** With one bit flipped, the next `changes_since` panicked.

### What else was tried
- 7,500 drawn runs of writes, erasures, restores, paging and changes of filter, with strict clients and a plain map to compare with. They had optional, empty, tuple and byte keys, optional and empty labels and values, NaN, -0.0 and odd JSON. Limits were 0 to 2^56, and pages 1 to the largest Int.
- 2,000 saves and their clients, some between pages, passed from the release before erasing (7b20404) to this one, where nobody had to start over. After a rollback, each save and token was either refused or answered correctly.
- Every cut of a save with an erasure, a flipped bit in each of its bytes, and the save twice over. All were refused.
- A 4.5 GB save (15 s to save and restore), a million erasures between two pages, read one to a page (1 s), a change between two filters of 100,000 labels (0.5 s), and keys that differ only in their high bits.
- README.md's two examples, run in a new project after `stet add`, and a release of a program there that saves, restores and erases.
