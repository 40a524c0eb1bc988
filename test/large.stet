// Syncs a collection of a million items while it's being written, and prints how long that takes.
import bytes { Bytes }
import changes { Collection, Filter }
import random

const item_count = 1_000_000
const owner_count = 1000
const history_limit = 200_000

// Matches the items of the owners below a number.
data Owners is Bytes { below: Int }

Owners is Filter {
  fn matches(self, labels: Int) -> Bool { labels < @below }
}

type Numbers = Collection<Int, Int, Owners>

// The collection, and beside it a plain map from each key to its owner and value.
type Server { numbers: Numbers, plain: Map<Int, (Int, Int)> = Map(), rng: random.Rng }

fn Server.put(edit self, key: Int, owner: Int, value: Int) {
  @numbers.put(key, owner, value)
  @plain[key] = (owner, value)
}

// Of these writes, 80% are edits, 10% change an owner and 10% are deletions.
fn Server.write_at_random(edit self, count: Int) {
  for _ in 0..count {
    key = @rng.below(item_count)
    match @rng.below(10) {
      0 => {
        @numbers.remove(key)
        @plain.swap_remove(key)
      }
      1 => @put(key, @rng.below(owner_count), 0)
      else => @put(key, @plain.get(key)?.0 else 0, @rng.below(1 << 30))
    }
  }
}

type Client { filter: Owners, held: Map<Int, Int> = Map(), token: Text? = none }

fn Client.sync(edit self, edit server: Server, writes_per_page: Int) {
  loop {
    :page(page) =
      server.numbers.changes_since(@token, @filter, 500) else panic("it had to start over")
    for change in page.changes {
      is_truthful = match change {
        :added(key, value) => @held.put(key, value) is none
        :updated(key, value) => @held.put(key, value) is not none
        :removed(key) => @held.swap_remove(key) is not none
      }

      if not is_truthful { panic("a change doesn't fit what the client holds") }
    }

    @token = page.token
    if not page.has_more { return }
    server.write_at_random(writes_per_page)
  }
}

fn Client.check(self, server: Server) {
  view =
    server.plain.filter_map((key, row) => if row.0 < @filter.below { (key, row.1) } else { none })
  if @held != Map.of_pairs(view) { panic("the client doesn't hold the current view") }
}

fn timed<E>(name: Str, work: fn() fails E) fails E {
  start = Clock.monotonic()
  work()
  Console.print("{name}: {Clock.monotonic() - start}")
}

fn main() {
  var server = Server { numbers: Numbers.new(history_limit), rng: random.new(1) }
  var wide = Client { filter: Owners { below: owner_count } }
  var narrow = Client { filter: Owners { below: 1 } }

  timed("add the items", () => for key in 0..item_count { server.put(key, key % owner_count, key) })
  timed("first sync of 0.1%", () => narrow.sync(edit server, 0))
  timed("first sync of all, amid writes", () => wide.sync(edit server, 100))
  wide.check(server)

  timed("500,000 writes", () => server.write_at_random(500_000))
  timed("save and restore", () => {
    server.numbers = Numbers.restore(server.numbers.save(), history_limit)
  })

  var keys = List<Int>()
  timed("list the keys", () => { keys = server.numbers.keys() })
  if keys.sorted() != server.plain.keys().sorted() { panic("these aren't the current keys") }

  timed("catch up on 0.1%", () => narrow.sync(edit server, 10))
  narrow.check(server)
  timed("catch up on all", () => wide.sync(edit server, 0))
  wide.check(server)
  timed("100,000 idle polls", () => for _ in 0..100_000 { wide.sync(edit server, 0) })

  // One key fills the whole history, which is the worst case for its timeline.
  timed("relabel one key 1,000,000 times", () => for n in 0..1_000_000 { server.put(0, n % 2, n) })
  narrow = Client { filter: narrow.filter }
  timed("first sync of 0.1% after that", () => narrow.sync(edit server, 0))
  narrow.check(server)
}
