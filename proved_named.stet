// Proves the same promise for named requests, each of which may have a different filter.
part of proved

// How far a named client has read, with which filter, and the one that it's changing from.
data Progress { cursor: Cursor, filter: AnyOf, earlier: Earlier<AnyOf>? }

spec fn Progress.is_in(self, bookmark: Bookmark) -> Bool {
  bookmark.cursor == @cursor and filters.spells(bookmark.filter, @filter) and match @earlier {
    some(before) => bookmark.earlier is some(written)
      and written.cursor == before.cursor
      and filters.spells(written.filter, before.filter)
    none => bookmark.earlier is none
  }
}

spec fn Progress.is_covered_by(self, journal: NumberJournal) -> Bool {
  journal.can_answer(@cursor) and if @earlier is some(before) { journal.can_answer(before.cursor) }
}

// A client sends only its token. The other two fields tell the proofs what that holds.
data Named { token: Text, bookmark: Bookmark, progress: Progress }

spec fn Named.is_known_to(self, numbers: Numbers, name: Str) -> Bool {
  numbers.signer.is_named_token(@token, @bookmark, name)
    and @progress.is_in(@bookmark)
    and @bookmark.cursor.to <= @bookmark.version <= numbers.journal.version
    and @bookmark.is_possible(@bookmark.version)
}

// What a request with this filter should be answered from, or none if it should be refused.
spec fn progress_with(client: Named?, filter: AnyOf) -> Progress? {
  named = client else return Progress { cursor: start, filter, earlier: none }
  was = named.progress
  if identical(was.filter, filter) { return was }
  if was.earlier is not none { return none }

  Progress { cursor: start, filter, earlier: Earlier { filter: was.filter, cursor: was.cursor } }
}

proof fn earlier_reads_back(progress: Progress, bookmark: Bookmark) {
  require progress.is_in(bookmark)

  claim filters.decode_earlier<AnyOf>(bookmark.earlier) == some(progress.earlier)
}

proof fn filters_differ_in_bytes(written: [u8], filter: AnyOf, other: AnyOf) {
  require filters.spells(written, filter)

  claim (filters.encode(other) == written) == (filter == other)

  prove filters.decode<AnyOf>(written) == filter
  prove filters.decode<AnyOf>(filters.encode(other)) == other
}

fn find_bookmark(numbers: Numbers, name: Str, client: Named?, filter: AnyOf) -> Bookmark? {
  proved require numbers.is_valid()
    and if client is some(named) { named.is_known_to(numbers, name) }

  claim result == numbers.bookmark_of(name, client?.token, filter)
  claim match progress_with(client, filter) {
    some(progress) => result is some(bookmark) and progress.is_in(bookmark)
    none => result is none
  }

  proof if client is some(named) {
    filters_differ_in_bytes(named.bookmark.filter, named.progress.filter, filter)
  }

  numbers.bookmark_of(name, client?.token, filter)
}

// Asks for a page, and returns it with the client's new state, or none if it has to start over.
fn read_named(
  numbers: Numbers,
  name: Str,
  client: Named?,
  filter: AnyOf,
  page_size: PageSize,
) -> (Batch<Int, Int>, Named)? {
  proved require numbers.is_valid()
    and if client is some(named) { named.is_known_to(numbers, name) }

  claim (result is not none)
    == (progress_with(client, filter) is some(progress) and progress.is_covered_by(numbers.journal))
  claim if result is some((_, next)) { next.is_known_to(numbers, name) }
  claim if result is some((batch, next)) and progress_with(client, filter) is some(progress) {
    numbers.journal.is_page_of(
      batch,
      numbers.journal.round_for(progress.cursor),
      filter,
      progress.earlier,
    )
      and next.progress.cursor == batch.cursor
      and identical(next.progress.filter, filter)
      and identical(
        next.progress.earlier,
        if batch.cursor.at < batch.cursor.to { progress.earlier } else { none },
      )
  }

  found = find_bookmark(numbers, name, client, filter)
  proof if found is some(bookmark) and progress_with(client, filter) is some(progress) {
    earlier_reads_back(progress, bookmark)
  }

  :page(page) = numbers.changes_for(name, client?.token, filter, page_size) else return none
  bookmark = found else panic("it was recognized")
  earlier = filters.decode_earlier<AnyOf>(bookmark.earlier) else panic("it was read")
  cursor = numbers.journal.read_page(bookmark.cursor, filter, page_size, earlier)?.cursor else start
  next = Named {
    token: page.token,
    bookmark: bookmark.moved_to(cursor, numbers.journal.version),
    progress: Progress {
      cursor,
      filter,
      earlier: if cursor.at < cursor.to { earlier } else { none },
    },
  }

  (Batch { changes: page.changes, cursor, has_more: page.has_more }, next)
}

// No text that's sent as a token can stop the server, whatever filter it holds.
pub fn any_named_token_is_answered(
  numbers: Numbers,
  name: Str,
  token: Str?,
  filter: AnyOf,
  page_size: PageSize,
) {
  proved require numbers.is_valid()

  claim never panics
  claim terminates

  _ = numbers.changes_for(name, token, filter, page_size)
}
