// The same promises for named requests, each of which may have a different filter.
part of proved

// Each read may have any filter.
pub type NamedStep =
  | put(Int, Item<Int, Int>)
  | remove(Int)
  | erase(Int)
  | restart(Size)
  | read(AnyOf, PageSize)

// Takes the steps with a collection, a plain map and a named client, and watches one key. Returns
// false if the client is told something untrue about it, or after a last page holds anything but
// what the plain map and its latest filter say.
pub fn named_client_is_always_right(
  history_limit: Size,
  name: Str,
  steps: [NamedStep],
  key: Int,
) -> Bool {
  claim result

  var numbers = Numbers.new(history_limit), plain = Map<Int, Item<Int, Int>>()
  var client: Named? = none, held: Int? = none
  for step in steps {
    invariant numbers.is_valid() and numbers.journal.get(key) == plain.get(key)
    invariant if client is some(named) { named.is_known_to(numbers, name) } else { held is none }

    // What the client holds follows from its token. No write or page changes that.
    invariant if client is some(named) { named.progress.is_in_step(numbers.journal, key, held) }

    spec before = numbers.journal
    match step {
      :put(written, item) => {
        numbers.put(written, item.labels, item.value)
        plain[written] = item
      }
      :remove(written) => {
        numbers.remove(written)
        plain.swap_remove(written)
      }
      :erase(written) => {
        numbers.erase(written)
        plain.swap_remove(written)
      }
      :restart(limit) => numbers = numbers.restarted(limit)
      :read(filter, page_size) => {
        if read_named(numbers, name, client, filter, page_size) is some((batch, next)) {
          change = batch.changes.first_where(each => each.key() == key)
          proof pages_keep_named_in_step(
            numbers.journal, key, client, filter, held, batch, next.progress, change,
          )
          if batch.changes.count(each => each.key() == key) > 1 or not is_truthful(change, held) {
            return false
          }

          client = next
          held = applied(change, held)
          if not batch.has_more and held != visible_value(plain.get(key), filter) { return false }
        } else {
          client = none
          held = none
        }
      }
    }

    // A write or a restart leaves the views that the token refers to as they were.
    proof if step is not :read(_, _) {
      writes_keep_named_in_step(numbers.journal, before, key, client, held)
    }
  }

  true
}

// Takes the same steps, and returns false if a page has a value that the key hasn't had while it
// matched the filter of that request, since it was last erased. A removal has no value, and the
// promise above shows that it's only of a key that the client holds.
pub fn named_client_only_sees_its_view(
  history_limit: Size,
  name: Str,
  steps: [NamedStep],
  key: Int,
) -> Bool {
  claim result

  var numbers = Numbers.new(history_limit), client: Named? = none, past = Past {}
  for step in steps {
    // The client's token is still good.
    invariant numbers.is_valid() and if client is some(named) { named.is_known_to(numbers, name) }

    // No view has an item that wasn't put.
    invariant only_has(numbers.journal, key, past)

    spec before = numbers.journal
    spec past_before = past
    match step {
      :put(written, item) => {
        numbers.put(written, item.labels, item.value)
        if written == key { past.add(item) }
      }
      :remove(written) => numbers.remove(written)
      :erase(written) => {
        numbers.erase(written)
        if written == key { past.items.clear() }
      }
      :restart(limit) => numbers = numbers.restarted(limit)
      :read(filter, page_size) => {
        answer = read_named(numbers, name, client, filter, page_size)
        if answer is some((batch, _)) {
          proof if progress_with(client, filter) is some(progress) {
            pages_only_have(
              numbers.journal, key, progress.cursor, filter, progress.earlier, past, batch,
            )
          }

          if batch.changes.any(change => change.key() == key and not past.allows(change, filter)) {
            return false
          }
        }

        client = answer?.1
      }
    }

    proof writes_only_add(numbers.journal, before, key, past, past_before)
  }

  true
}

// No text that's sent as a token can stop the server, whatever filter it holds.
pub fn any_named_token_is_answered(
  numbers: Numbers,
  name: Str,
  token: Str?,
  filter: AnyOf,
  page_size: PageSize,
) {
  proved require numbers.is_valid()

  claim never panics
  claim terminates

  _ = numbers.changes_for(name, token, filter, page_size)
}
