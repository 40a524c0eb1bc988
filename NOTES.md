# Notes

## Rules that must always hold
1. A client that reads to the last page holds exactly the current view of its latest filter, whatever was written and however its filter changed on the way, and also across a release that changes the saved types.
2. A token that can't be answered correctly gets a demand to start over, and never a partial answer.
3. Changes are net and truthful: I'm only told to add what I don't hold, and to update or remove what I do.
4. I'm never told about an item that didn't match my filter, not even its key, and I'm never sent a value that an item only had outside my filter. Once my filter has changed, that means the new one, except that I'm told to remove what I hold.
5. The deletion history never exceeds its limit, and I don't have to start over while it still covers my token, however often the server has restarted with the same types, unless a restart lost a write that my token saw, or a type's own reader altered what was saved. Nor does a named client when its filter changes, unless it's still reading the pages of the last change.
6. A page never exceeds the size that I asked for, and paging ends once the writes stop.
7. No token or run of writes can stop the server.
8. Someone else's named token tells me nothing. It's unrecognized under any other name, and in a plain request.
9. Once I've erased a key, no value that it had until then is sent to a client or written to a new save, also after that save is restored.
10. Erasing one key leaves every other item as it was.
11. My program doesn't build if it asks for changes with a filter that isn't written whole, or saves or restores keys or labels that aren't. If it builds and its declarations are true, rules 1 and 4 hold for its types, also after a restart.
12. Putting the same rows again after a restart sends clients nothing, with two exceptions, each of which counts as a write. One is a value that isn't written whole, since the restore altered it. The other is raw JSON whose spacing the save dropped, inside a type with private or skipped fields that doesn't say `is Same { may read }`.

## Other rules
- An item that's edited while a client is paging may arrive with its new value, and then again as an update. One that's deleted may be sent with its last value, and then removed by a later page. One that's erased is only mentioned if the client holds it, and the client doesn't have to start over.
- An item that's in a client's view at two syncs is sent as an update if it was written between them. That holds if its value changed and changed back, if only its labels changed, and if it left the view, or was deleted or erased, and came back. A client that was paging may get a removal and then an addition.
- 0.0 and -0.0 are different labels or values, and so is raw JSON that's spelled differently, as with `1.0` for `1`, an escape or another order of members. Every NaN is the same one.
- A token is URL-safe text. If there were erasures while its client was paging, it shows which write was the latest of them.
- An empty text isn't the same as no token, and is unrecognized. So is a token whose position is impossible, even if its signature is right.
- Raising the history limit at a restore doesn't revive tokens that had expired.
- A deleted, relabeled or erased item that the history remembers is part of a save, and is upgraded with it. If the types changed but the save holds nothing that they affect, its tokens go on working. If an upgrade merges two of its keys, it's a `BadSave`.
- Stet's own types are those of std and of the libraries that come with it. A type from any other package has to be written whole, like one of mine, and so does the type that a lossless stand-in stands in with.
- A change of filter neither expires a token nor revives one. Until its pages have been read, a client's absence still counts from when it last caught up. What the old view still owed is dropped, unless it's in the new one.
- If the filter changes again, even back, before the pages of the last change have been read, the token is unrecognized. It's answered if all that's left to read was written after that change.
