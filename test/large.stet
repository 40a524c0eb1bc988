// Syncs a collection of a million items while it's being written, and prints how long that takes.
import bytes { Bytes }
import changes { Collection, Filter }
import random

const item_count = 1_000_000
const owner_count = 1000
const history_limit = 200_000

// Matches the items of the owners below a number.
data Owners is Bytes { below: Int }

Owners is Filter {
  fn matches(self, labels: Int) -> Bool { labels < @below }
}

type Numbers = Collection<Int, Int, Owners>

// The collection, and beside it a plain map from each key to its owner and value.
type Server { numbers: Numbers, plain: Map<Int, (Int, Int)> = Map(), rng: random.Rng }

fn Server.put(edit self, key: Int, owner: Int, value: Int) {
  @numbers.put(key, owner, value)
  @plain[key] = (owner, value)
}

fn Server.erase(edit self, key: Int) {
  @numbers.erase(key)
  @plain.swap_remove(key)
}

// Of these writes, 80% are edits, 10% change an owner and 10% are deletions.
fn Server.write_at_random(edit self, count: Int) {
  for _ in 0..count {
    key = @rng.below(item_count)
    match @rng.below(10) {
      0 => {
        @numbers.remove(key)
        @plain.swap_remove(key)
      }
      1 => @put(key, @rng.below(owner_count), 0)
      else => @put(key, @plain.get(key)?.0 else 0, @rng.below(1 << 30))
    }
  }
}

// One that has a name makes named requests.
type Client {
  filter: Owners,
  name: Text? = none,
  held: Map<Int, Int> = Map(),
  token: Text? = none,
  received: Int = 0,
}

fn Client.sync(edit self, edit server: Server, writes_per_page: Int, erasures_per_page: Int = 0) {
  loop {
    answer = match @name {
      some(name) => server.numbers.changes_for(name, @token, @filter, 500)
      none => server.numbers.changes_since(@token, @filter, 500)
    }

    :page(page) = answer else panic("it had to start over")
    @received += page.changes.size
    for change in page.changes {
      is_truthful = match change {
        :added(key, value) => @held.put(key, value) is none
        :updated(key, value) => @held.put(key, value) is not none
        :removed(key) => @held.swap_remove(key) is not none
      }

      if not is_truthful { panic("a change doesn't fit what the client holds") }
    }

    @token = page.token
    if not page.has_more { return }
    server.write_at_random(writes_per_page)
    for _ in 0..erasures_per_page { server.erase(server.rng.below(item_count)) }
  }
}

fn Client.check(self, server: Server) {
  view =
    server.plain.filter_map((key, row) => if row.0 < @filter.below { (key, row.1) } else { none })
  if @held != Map.of_pairs(view) { panic("the client doesn't hold the current view") }
}

fn timed<E>(name: Str, work: fn() fails E) fails E {
  start = Clock.monotonic()
  work()
  Console.print("{name}: {Clock.monotonic() - start}")
}

// With no writes, a change of filter sends just the difference between its two views.
fn Client.change_filter(edit self, edit server: Server, step: Str, below: Int) {
  @filter = Owners { below }
  @received = 0
  held_before = @held.size
  timed(step, () => @sync(edit server, 0))
  @check(server)
  if @received != (@held.size - held_before).abs() { panic("it was sent what it already had") }
}

fn main() {
  var server = Server { numbers: Numbers.new(history_limit), rng: random.new(1) }
  var wide = Client { filter: Owners { below: owner_count } }
  var narrow = Client { filter: Owners { below: 1 } }

  timed("add the items", () => for key in 0..item_count { server.put(key, key % owner_count, key) })
  timed("first sync of 0.1%", () => narrow.sync(edit server, 0))
  timed("first sync of all, amid writes", () => wide.sync(edit server, 100))
  wide.check(server)

  timed("500,000 writes", () => server.write_at_random(500_000))
  timed("save and restore", () => {
    server.numbers = Numbers.restore(server.numbers.save(), history_limit)
  })

  var keys = List<Int>()
  timed("list the keys", () => { keys = server.numbers.keys() })
  if keys.sorted() != server.plain.keys().sorted() { panic("these aren't the current keys") }

  timed("catch up on 0.1%", () => narrow.sync(edit server, 10))
  narrow.check(server)
  timed("catch up on all", () => wide.sync(edit server, 0))
  wide.check(server)
  timed("100,000 idle polls", () => for _ in 0..100_000 { wide.sync(edit server, 0) })

  var named = Client { filter: Owners { below: 0 }, name: "ann" }
  named.change_filter(edit server, "named first sync of 2%", below: 20)
  named.change_filter(edit server, "change from 2% to 2.1%", below: 21)
  named.change_filter(edit server, "change from 2.1% to all", below: owner_count)
  named.change_filter(edit server, "change from all to 99.9%", below: owner_count - 1)
  timed("100,000 idle named polls", () => for _ in 0..100_000 { named.sync(edit server, 0) })
  named.filter = narrow.filter
  timed("change from 99.9% to 0.1%, amid writes", () => named.sync(edit server, 100))
  named.check(server)

  wide = Client { filter: wide.filter }
  timed("first sync of all, amid erasures", () => wide.sync(edit server, 0, erasures_per_page: 20))
  wide.check(server)
  timed("100,000 erasures", () => for key in 0..100_000 { server.erase(key * 10) })
  timed("save and restore after those", () => {
    server.numbers = Numbers.restore(server.numbers.save(), history_limit)
  })

  timed("catch up on the erasures", () => wide.sync(edit server, 0))
  wide.check(server)

  // One key fills the whole history, which is the worst case for its timeline.
  timed("relabel one key 1,000,000 times", () => for n in 0..1_000_000 { server.put(0, n % 2, n) })
  narrow = Client { filter: narrow.filter }
  timed("first sync of 0.1% after that", () => narrow.sync(edit server, 0))
  narrow.check(server)
  timed("erase that key", () => server.erase(0))
  narrow.sync(edit server, 0)
  narrow.check(server)
}
