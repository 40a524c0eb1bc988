import sim
import tasks
import ./helpers { Color, Colors, apply_strictly, not_blue, only_red, page_in }
import ./projects { Client, Projects, synced }
import ./view { Earlier, Version }

type Fruit = Collection<Text, Int, Colors>

fn stocked(history_limit: Size = 10) -> Fruit {
  var fruit = Fruit.new(history_limit)
  fruit.put("apple", :red, 1)
  fruit.put("cherry", :red, 2)
  fruit.put("lime", :green, 3)
  fruit
}

fn red_page(fruit: Fruit, token: Str?, page_size: PageSize = 10) -> Page<Text, Int> {
  page_in(fruit.changes_since(token, only_red, page_size))
}

test "a returning client gets the net changes to its view, and nothing about other items" {
  var fruit = stocked()
  first = red_page(fruit, none)
  expect first.changes == [:added("apple", 1), :added("cherry", 2)] and not first.has_more

  fruit.put("apple", :green, 1)
  fruit.put("cherry", :red, 4)
  fruit.put("cherry", :red, 5)
  fruit.put("plum", :red, 6)
  fruit.put("tomato", :red, 7)
  fruit.remove("tomato")
  fruit.remove("lime")
  second = red_page(fruit, first.token)
  expect second.changes == [:removed("apple"), :updated("cherry", 5), :added("plum", 6)]
  expect red_page(fruit, second.token) == Page { changes: [], token: second.token, has_more: false }
  expect fruit.size() == 3 and fruit.get("cherry") == 5 and fruit.get("lime") is none
}

test "a page isn't the last if a write came after its round began" {
  var fruit = stocked()
  first = red_page(fruit, none, page_size: 1)
  fruit.put("apple", :red, 9)
  second = red_page(fruit, first.token, page_size: 1)
  third = red_page(fruit, second.token, page_size: 1)
  expect first.has_more and second.has_more and not third.has_more
  expect third.changes == [:updated("apple", 9)]
}

test "an item that changes and changes back is an update, even with the largest page size" {
  var items = Collection<Int, Text, Projects>.new(10)
  items.put(1, "A", "milk")
  items.put(2, "A", "rent")
  var ann = synced(items, "A")
  for value in ["oat milk", "milk"] { items.put(1, "A", value) }
  for project in ["B", "A"] { items.put(2, project, "rent") }
  expect ann.read(items, "A", Int.max_value())
    is Page { changes: [:updated(1, "milk"), :updated(2, "rent")], has_more: false, .. }
}

test "a busy view has no last page until its writes stop, and its client never starts over" {
  var items = Collection<Int, Int, Projects>.new(0), ann = Client<Int> {}
  for value in 1..=100 {
    for key in [1, 2] { items.put(key, "A", value) }
    expect ann.read(items, "A", 1).has_more
  }

  expect ann.read(items, "A", 1).has_more
  expect not ann.read(items, "A", 1).has_more
  expect ann.held == Map.of_pairs([(1, 100), (2, 100)])
}

test "a request can be repeated" {
  fruit = stocked()
  token = red_page(fruit, none, page_size: 1).token
  expect red_page(fruit, token) == red_page(fruit, token)
}

test "a token that the history doesn't cover gets a demand to start over" {
  var fruit = stocked(history_limit: 1)
  token = red_page(fruit, none).token
  fruit.remove("apple")
  fruit.remove("lime")
  expect fruit.changes_since(token, only_red, 10) == :start_over(:too_old)
  expect red_page(fruit, none).changes == [:added("cherry", 2)]
}

test "an empty page renews a token, so other people's deletions don't expire it" {
  var fruit = stocked(history_limit: 1), token = red_page(fruit, none).token
  for _ in 0..10 {
    fruit.put("sloe", :blue, 0)
    fruit.remove("sloe")
    page = red_page(fruit, token)
    expect page.changes.is_empty()
    token = page.token
  }
}

test "a token is only good for its own filter and collection" {
  fruit = stocked()
  token = red_page(fruit, none).token
  expect fruit.changes_since(token, not_blue, 10) == :start_over(:unrecognized)
  expect stocked().changes_since(token, only_red, 10) == :start_over(:unrecognized)
  expect fruit.changes_since("", only_red, 10) == :start_over(:unrecognized)
}

// Anyone who has seen a save can sign what they like.
test "a signed token from beyond the latest write is refused" {
  fruit = stocked()
  ahead = each(4, Int.max_value())
  token = fruit.signer.issue(ahead, Cursor { from: 0, at: 0, to: ahead }, bytes.encode(only_red))
  expect fruit.changes_since(token, only_red, 10) == :start_over(:unrecognized)
}

test "a signed token that has seen an erasure beyond the latest write is refused" {
  fruit = stocked()
  cursor = each(Cursor { ..view.start, from_erased: 4 }, Cursor { ..view.start, to_erased: 4 })
  plain = fruit.signer.issue(3, cursor, bytes.encode(only_red))
  expect fruit.changes_since(plain, only_red, 10) == :start_over(:unrecognized)

  bookmark = Bookmark { version: 3, cursor, filter: filters.encode(only_red) }
  named = fruit.signer.issue_named(bookmark, "ann")
  expect fruit.changes_for("ann", named, each(only_red, not_blue), 10) == :start_over(:unrecognized)
}

test "a signed named token whose position is impossible is refused" {
  fruit = stocked()
  (cursor, earlier_end) = each<(Cursor, Version?)>(
    (Cursor { from: 0, at: 0, to: 4 }, none),
    (Cursor { from: 0, at: 1, to: 4 }, 3),
    (Cursor { from: 0, at: 1, to: 2 }, 3),
    (Cursor { from: 1, at: 1, to: 3 }, 3),
    (Cursor { from: 0, at: 3, to: 3 }, 3),
  )

  earlier = earlier_end.map(to => Earlier {
    filter: filters.encode(not_blue),
    cursor: Cursor { from: 0, at: 0, to },
  })

  bookmark = Bookmark { version: 3, cursor, filter: filters.encode(only_red), earlier }
  token = fruit.signer.issue_named(bookmark, "ann")
  expect fruit.changes_for("ann", token, each(only_red, not_blue), 10) == :start_over(:unrecognized)
}

test "an answer can be sent as JSON" {
  changes: List<Change<Text, Int>> = [:added("a", 1), :updated("b", 2), :removed("c")]
  expect json.encode(Answer<Text, Int>.page(Page { changes, token: "t", has_more: false }))
    == `{"page":{"changes":[{"added":["a",1]},{"updated":["b",2]},{"removed":"c"}],`
      + `"token":"t","has_more":false}}`
  expect json.encode(Answer<Text, Int>.start_over(:too_old)) == `{"start_over":"too_old"}`
}

test "a token outlives restarts, even in the middle of a sync" {
  var fruit = stocked()
  first = red_page(fruit, none, page_size: 1)
  fruit.remove("apple")
  fruit = Fruit.restore(fruit.save(), 10)
  fruit.put("plum", :red, 6)
  second = red_page(fruit, first.token)
  expect second.changes == [:added("cherry", 2)]
  fruit = Fruit.restore(fruit.save(), 10)
  expect red_page(fruit, second.token).changes == [:removed("apple"), :added("plum", 6)]
}

test "a token from each run of the server outlives any number of later runs" {
  var fruit = stocked(), tokens = List<Text>()
  for run in 0..100 {
    tokens.push(red_page(fruit, none).token)
    fruit = Fruit.restore(fruit.save(), 10)
    fruit.put("apple", :red, 100 + run)
  }

  for token in tokens {
    expect red_page(fruit, token).changes == [:updated("apple", 199)]
  }
}

test "a token that saw a write which a restart lost is refused, however many writes follow" {
  var fruit = stocked()
  saved = fruit.save()
  before = red_page(fruit, none, page_size: 1)
  fruit.put("cherry", :red, 99)

  // The first of these ends at the saved version, but its page has the value that will be lost.
  after = [red_page(fruit, before.token), red_page(fruit, none)]
  expect after[0].changes == [:added("cherry", 99)]

  fruit = Fruit.restore(saved, 10)
  for value in 0..3 {
    for page in after {
      expect fruit.changes_since(page.token, only_red, 10) == :start_over(:unrecognized)
    }

    expect red_page(fruit, before.token).changes == [:added("cherry", 2)]
    fruit.put("lime", :green, value)
  }
}

test "the keys leave out a deleted item, though the history remembers it" {
  var numbers = Collection<Int, Int, Colors>.new(10)
  expect numbers.keys().is_empty()

  for key in 1..=3 { numbers.put(key, :red, 0) }
  numbers.remove(2)
  numbers.put(3, :blue, 0)
  expect numbers.keys().sorted() == [1, 3]

  numbers = Collection<Int, Int, Colors>.restore(numbers.save(), 10)
  expect numbers.keys().sorted() == [1, 3]

  numbers.put(2, :red, 0)
  expect numbers.keys().sorted() == [1, 2, 3]
}

test "a server that restores an old save can catch up with its database, as README.md says" {
  var fruit = stocked()
  token = red_page(fruit, none).token
  fruit = Fruit.restore(fruit.save(), 10)

  rows = Map<Text, Int>.of_pairs([("cherry", 2), ("plum", 6)])
  for key, value in rows { fruit.put(key, :red, value) }
  for key in fruit.keys() {
    if not rows.has(key) { fruit.remove(key) }
  }

  expect red_page(fruit, token).changes == [:added("plum", 6), :removed("apple")]
  expect fruit.size() == 2
}

test "two restores of one save share the tokens from before their writes, and no others" {
  saved = stocked().save()
  var one = Fruit.restore(saved, 10), other = Fruit.restore(saved, 10)
  token = red_page(one, none).token
  one.remove("apple")
  other.remove("cherry")
  expect red_page(other, token).changes == [:removed("cherry")]
  expect other.changes_since(red_page(one, token).token, only_red, 10) == :start_over(:unrecognized)
}

test "a restore can lower the history limit" {
  var fruit = stocked()
  token = red_page(fruit, none).token
  for key in ["apple", "cherry", "lime"] { fruit.remove(key) }
  expect red_page(Fruit.restore(fruit.save(), 3), token).changes.size == 2
  expect Fruit.restore(fruit.save(), 2).changes_since(token, only_red, 10) == :start_over(:too_old)
  expect Fruit.restore(fruit.save(), 0).journal.horizon == fruit.journal.version
}

test "a restore can raise the history limit, which doesn't revive a token that had expired" {
  var fruit = stocked(history_limit: 0)
  expired = red_page(fruit, none).token
  fruit.remove("lime")
  live = red_page(fruit, none).token

  fruit = Fruit.restore(fruit.save(), 2)
  expect fruit.changes_since(expired, only_red, 10) == :start_over(:too_old)
  fruit.remove("apple")
  fruit.put("cherry", :blue, 2)
  expect red_page(fruit, live).changes == [:removed("apple"), :removed("cherry")]
  fruit.remove("cherry")
  expect fruit.changes_since(live, only_red, 10) == :start_over(:too_old)
}

test "a save that's damaged, cut short or of other types is refused" {
  saved = stocked().save()
  for at in 0..saved.size {
    var damaged = copy saved
    damaged[at] ^= 1
    expect Fruit.restore(damaged, 10) fails BadSave {}
    expect Fruit.restore(saved[..at], 10) fails BadSave {}
  }

  expect Collection<Int, Int, Colors>.restore(saved, 10) fails BadSave {}
}

shared port Shop = Server { write, answer }

// `rows` is a plain copy of the items, to check the clients against.
type Server { fruit: Fruit, rows: Map<Text, (Color, Int)> = Map() }

fn Server.write(edit self, key: Str, color: Color?, value: Int) {
  match color {
    some(labels) => @fruit.put(key, labels, value)
    none if value % 2 == 0 => @fruit.remove(key)
    none => @fruit.erase(key)
  }

  if color is some(labels) { @rows[key] = (labels, value) } else { @rows.swap_remove(key) }
}

// Also returns the view that the client should hold after a last page.
fn Server.answer(
  self,
  name: Str?,
  token: Str?,
  filter: Colors,
) -> (Answer<Text, Int>, Map<Text, Int>) {
  answer = match name {
    some(who) => @fruit.changes_for(who, token, filter, 2)
    none => @fruit.changes_since(token, filter, 2)
  }

  visible = @rows.filter((_, row) => filter.wanted.has(row.0))
  (answer, Map.of_pairs(visible.map((key, row) => (key, row.1))))
}

fn keep_writing() {
  for value in 0..20 {
    Shop.write("item {Sim.below(6)}", Color.all.get(Sim.below(4)), value)
    _ = tasks.sleep(1ms)
  }
}

// Syncs with each of the filters in turn. A client that has a name makes named requests.
fn keep_syncing(name: Str?, filters: [Colors]) {
  var held = Map<Text, Int>(), token: Text? = none, syncs = 0
  while syncs < 8 {
    (answer, expected) = Shop.answer(name, token, filters[syncs % filters.size])
    match answer {
      :page(page) => {
        apply_strictly(edit held, page.changes)
        token = page.token
        if not page.has_more {
          expect held == expected
          syncs += 1
        }
      }
      :start_over(reason) => {
        expect reason == :too_old
        held.clear()
        token = none
      }
    }

    _ = tasks.sleep(Duration.from_ms(Sim.below(4)))
  }
}

test "several tasks write and sync at the same time" with Shop = Server { fruit: Fruit.new(4) } {
  simulate(only: [], () => {
    _ = tasks.map([true, true, false, false, false], is_writer => {
      if is_writer { keep_writing() } else { keep_syncing(none, [only_red]) }
    })
  })
}

test "several tasks write and change filters at once" with Shop = Server { fruit: Fruit.new(4) } {
  simulate(only: [], () => {
    _ = tasks.map(["writer", "writer", "ann", "ann", "bo"], name => {
      if name == "writer" { keep_writing() } else { keep_syncing(name, [not_blue, only_red]) }
    })
  })
}
