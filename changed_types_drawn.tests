// Restores drawn saves with each kind of change to a user's type, and checks that no client is left
// with what the last release sent it. The type may be in just one key, label or value of a save.
// A release here is one of the user's program, and not of this package.
import bytes { Anywhere, Bytes }
import random
import ./changes { Collection, Filter, Same }
import ./helpers { page_in }

// One record, as the last release had it and as the next one might.
data Original is Bytes { amount: u8, rank: u8 = 0 }
data Upgraded { amount: Int, rank: u8 = 0 }
data WithDefault is Bytes { amount: u8, rank: u8 = 0, stars: Int = 3 }
data WithOptional is Bytes { amount: u8, rank: u8 = 0, note: Text? = none }
data WithoutRank { amount: u8 }

Upgraded is Bytes {
  version = 2
  fn upgrade(take old: Original) -> Upgraded {
    Upgraded { amount: Int(old.amount) + 1, rank: old.rank }
  }
}

WithoutRank is Bytes { removed = ["rank"] }

// A key, labels or a value. No release affects a plain one.
type Part<T: Owned> = plain(Int) | record(T)

Part<T: Bytes<Anywhere>> is Bytes<Anywhere>

data NotZero<T: Owned> {}

NotZero<T: Owned> is Bytes<Anywhere>

NotZero<T: Owned + Copy + Same> is Filter {
  fn matches(self, labels: Part<T>) -> Bool { labels is not :plain(0) }
}

type Items<T: Key + Owned + Copy + Same + Bytes<Anywhere>> =
  Collection<Part<T>, Part<T>, NotZero<T>>

// It holds keys and values as bytes, so that it can talk to any release.
data Client { held: Map<List<u8>, List<u8>> = Map(), token: Text? = none }

// Applies one page, and returns true if there's more to read.
fn Client.read<T: Key + Owned + Copy + Same + Bytes<Anywhere>>(edit self, items: Items<T>) -> Bool {
  page = page_in(items.changes_since(@token, NotZero<T> {}, 1))
  for change in page.changes {
    key = bytes.encode(change.key())
    match change {
      :added(_, value) => expect @held.put(key, bytes.encode(value)) is none
      :updated(_, value) => expect @held.put(key, bytes.encode(value)) is not none
      :removed(_) => expect @held.swap_remove(key) is not none
    }
  }

  @token = page.token
  page.has_more
}

fn Client.caught_up<T: Key + Owned + Copy + Same + Bytes<Anywhere>>(
  take self,
  items: Items<T>,
) -> Client {
  while @read(items) {}
  self
}

// What a server owes a client that last read from another run.
type Owed = refusal | answer | either

fn Client.expect_to_get<T: Key + Owned + Copy + Same + Bytes<Anywhere>>(
  self,
  owed: Owed,
  items: Items<T>,
) {
  if items.changes_since(@token, NotZero<T> {}, 1) is :start_over(reason) {
    expect owed != :answer and reason == :unrecognized
  } else {
    expect owed != :refusal
    expect @caught_up(items).held == Client {}.caught_up(items).held
  }
}

const history_limit = 100  // No run here fills it.

// The last release's save, and a client as it was after each page that it read.
data LastRelease { saved: List<u8>, has_record: Bool, clients: List<Client> }

fn draw_part(edit rng: random.Rng) -> Part<Original> {
  number = rng.below(3)
  if rng.below(12) == 0 { :record(Original { amount: u8(number) }) } else { :plain(number) }
}

fn run_last_release(seed: u64) -> LastRelease {
  var rng = random.new(seed), items = Items<Original>.new(history_limit)
  var client = Client {}, clients = List<Client>()

  // A save has each item as it is now, and as it was when it was deleted or relabeled. An
  // erasure only takes the values out of those.
  var current = Map<Part<Original>, [Part<Original>; 3]>(), ended = List<[Part<Original>; 3]>()
  for _ in 0..rng.below(20) {
    if rng.below(2) == 0 {
      _ = client.read(items)
      clients.push(client)
    }

    key = draw_part(edit rng)
    if rng.below(6) == 0 {
      items.erase(key)
      if current.swap_remove(key) is some(was) { ended.push(was) }
      for edit parts in ended {
        if parts[0] == key { parts[2] = :plain(0) }
      }
    } else if rng.below(4) == 0 {
      items.remove(key)
      if current.swap_remove(key) is some(was) { ended.push(was) }
    } else {
      labels = draw_part(edit rng)
      value = draw_part(edit rng)
      items.put(key, labels, value)
      if current.put(key, [key, labels, value]) is some(was) and was[1] != labels {
        ended.push(was)
      }
    }
  }

  clients.push(client.caught_up(items))
  has_record = (current.values() + ended).any(parts => parts.any(part => part is :record(_)))
  LastRelease { saved: items.save(), has_record, clients }
}

fn check_next_release<T: Key + Owned + Copy + Same + Bytes<Anywhere>>(
  last: LastRelease,
  owed: Owed,
) {
  var items = Items<T>.restore(last.saved, history_limit)
  newcomer = Client {}.caught_up(items)
  for run in 0..3 {
    for client in last.clients { client.expect_to_get(owed, items) }
    newcomer.expect_to_get(:answer, items)

    if run > 0 { items.put(:plain(run), :plain(1), :plain(100)) }
    items = Items<T>.restore(items.save(), history_limit)
  }

  rolled_back = Items<Original>.restore(last.saved, history_limit)
  newcomer.expect_to_get(owed, rolled_back)
  for client in last.clients { client.expect_to_get(:answer, rolled_back) }
}

test "a release that reads any part of a save differently refuses every earlier token" (seed: u64) {
  last = run_last_release(seed)
  owed: Owed = if last.has_record { :refusal } else { :either }
  check_next_release<Upgraded>(last, owed)
  check_next_release<WithDefault>(last, owed)
  check_next_release<WithOptional>(last, owed)
  check_next_release<WithoutRank>(last, owed)
}

test "a release with the same types answers every earlier token" (seed: u64) {
  check_next_release<Original>(run_last_release(seed), :answer)
}
