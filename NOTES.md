# Notes

## Open questions about the spec
- "Putting the same rows again after a restart sends clients nothing" can't hold for a value that isn't written whole, since a restore alters it and a client may be sent it that way. Rule 1 outranks it, so putting the whole value again is an update. Should such values be refused too?
- "Spacing isn't a difference anywhere" stops at a type with private or skipped fields, which Stet doesn't let the package look into until it says `is Same { may read }`. Until then it's compared by its `==`, which sees spacing. Comparing its bytes would stop some programs from building. Is README.md's advice enough?

## Rules that must always hold
1. A client that reads to the last page holds exactly the current view of its latest filter, whatever was written and however its filter changed on the way, and also across a release that changes the saved types.
2. A token that can't be answered correctly gets a demand to start over, and never a partial answer.
3. Changes are net and truthful: I'm only told to add what I don't hold, and to update or remove what I do.
4. I'm never told about an item that didn't match my filter, not even its key, and I'm never sent a value that an item only had outside my filter. Once my filter has changed, that means the new one, except that I'm told to remove what I hold.
5. The deletion history never exceeds its limit, and I don't have to start over while it still covers my token, however often the server has restarted with the same types, unless a restart lost a write that my token saw. Nor does a named client when its filter changes, unless it's still reading the pages of the last change.
6. A page never exceeds the size that I asked for, and paging ends once the writes stop.
7. No token or run of writes can stop the server.
8. Someone else's named token tells me nothing. It's unrecognized under any other name, and in a plain request.
9. Once I've erased a key, no value that it had until then is sent to a client or written to a new save, also after that save is restored.
10. Erasing one key leaves every other item as it was.
11. My program doesn't build if it asks for changes with a filter that isn't written whole, or saves or restores keys or labels that aren't. If it builds and its declarations are true, rules 1 and 4 hold for its types, also after a restart.
12. Putting the same rows again after a restart sends clients nothing, apart from the two cases above.

## Other rules
- A change of labels counts against the history limit, as a deletion does, and an edit that keeps the labels doesn't. The limit is a count, and not an age.
- An item that's deleted while a client is paging may be sent with its last value, and then removed by a later page.
- An item that's erased while a client is paging is removed if the client holds it, and otherwise isn't mentioned. The client doesn't have to start over.
- Erasing a deleted item counts once against the history limit if a value of it is still remembered. If none is, as after an earlier erasure, it changes nothing.
- A key that's erased and put again between two syncs is sent as an update, as after a deletion. A client that was paging may get a removal and then an addition.
- A value that changed and changed back is sent as an update.
- `restore` trusts a save whose checksum is right, so one that's altered on purpose can cause a panic later.
- `save` doesn't check that its bytes read back.
- `keys()` leaves out a deleted key, even while the history remembers it.
- A page that isn't the last may be short or empty. Only `has_more` says that a client is done.
- An item that's edited while a client is paging may arrive with its new value, and then again as an update.
- An item whose labels change but still match is sent as an update, and so is one that left the view and came back between two syncs.
- Raw JSON that's spelled differently, as with `1.0` for `1`, an escape or another order of members, is a different label or value.
- 0.0 and -0.0 are different labels or values, and every NaN is the same one.
- A deleted item's last value stays in memory, and in saves, until the history forgets it or its key is erased.
- A token is URL-safe text. It's signed but not encrypted, so a client can tell how many writes the collection has had, and if any were erasures while it was paging, which was the latest.
- An empty text isn't the same as no token, and gets a demand to start over.
- A token whose position is impossible is unrecognized, even if its signature is right.
- If the types changed but the save holds nothing that they affect, its tokens go on working. A deleted or relabeled item that the history remembers counts as part of the save.
- An erased item's key and labels count as part of the save too, and are upgraded with it.
- A save in which an upgrade merges two keys, even deleted ones that are remembered, is a `BadSave`.
- Raising the history limit at a restore doesn't revive tokens that had expired.
- Stet's own types are those of std and of the libraries that come with it. A type from any other package has to be written whole, like one of mine.
- A stand-in that's declared lossless is still refused if the type that it stands in with isn't written whole.
- If an unchanged type alters a value as it's read, as a `from_stand_in` that trims its text does, clients start over. Rule 1 outranks rule 5 there.
- A save doesn't describe its types, so a field that's added or dropped goes unnoticed if the bytes stay the same, as when a `bytes.Unknown` carries it through a rollback. The same goes for the filter in a named token.
- While its filter stays the same, a named request gets the same changes as a plain one.
- After a change of filter, a held item that still matches is only sent if it would have been sent anyway. What the old view still owed is dropped, unless it's in the new one.
- A change of filter uses up no history, and neither expires a token nor revives one. Until its pages have been read, a client's absence still counts from when it last caught up.
- If the filter changes again, even back, before the pages of the last change have been read, the token is unrecognized. It's answered if all that's left to read was written after that change.
- A named request accepts a plain token under any name, but only with the filter that it was issued for.
- A named token holds one filter, or two between the pages of a change, and doesn't hold the name. Nothing is kept for each client.
- A named token is unrecognized if a release would read its earlier filter differently or not at all, as after any upgrade of the filter's type.
