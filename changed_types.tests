// Restores saves that were made with the user's earlier types, and sends tokens from that time.
// These are examples, and changed_types_drawn.tests draws its saves.
import bytes { Bytes }
import ./changes { BadSave, Change, Collection, Filter, Page }
import ./helpers { Colors, only_red, page_in }

// The user's prices were in dollars, and are now in cents.
pub data PriceV1 is Bytes { amount: u16 }
pub data Price { amount: Int }

pub Price is Bytes {
  version = 2
  fn upgrade(take old: PriceV1) -> Price { Price { amount: Int(old.amount) * 100 } }
}

test "a restore upgrades a value that was saved at an earlier version" {
  var prices = Collection<Int, PriceV1, Colors>.new(10)
  prices.put(1, :red, PriceV1 { amount: 5 })
  expect Collection<Int, Price, Colors>.restore(prices.save(), 10).get(1) == Price { amount: 500 }
}

// A collection whose keys, labels and values all have versions.
data UpToV1 is Bytes { amount: Int }
data UpTo is Bytes { amount: Int }

UpToV1 is Filter {
  fn matches(self, labels: PriceV1) -> Bool { labels.amount <= @amount }
}

UpTo is Filter {
  fn matches(self, labels: Price) -> Bool { labels.amount <= @amount }
}

type InDollars = Collection<PriceV1, PriceV1, UpToV1>
type InCents = Collection<Price, Price, UpTo>

fn dollars(amount: u8) -> PriceV1 { PriceV1 { amount } }
fn cents(amount: u8) -> Price { Price { amount: Int(amount) * 100 } }

// A key with its labels and value, or with none to delete it.
type Write = (Small, (Small, Small)?)
type Small = u8 where it < 4

test "an old save reads as if today's types had been written, however often it's restored" (
  writes: List<Write>,
) {
  var older = InDollars.new(3), expected = InCents.new(3)
  for (key, item) in writes {
    if item is some((labels, value)) {
      older.put(dollars(key), dollars(labels), dollars(value))
      expected.put(cents(key), cents(labels), cents(value))
    } else {
      older.remove(dollars(key))
      expected.remove(cents(key))
    }
  }

  var saved = older.save()
  for _ in 0..3 {
    restored = InCents.restore(saved, 3)
    expect bytes.encode(restored.journal) == bytes.encode(expected.journal)
    saved = restored.save()
  }
}

type Dollars = Collection<Int, PriceV1, Colors>
type Cents = Collection<Int, Price, Colors>

// A save of one item at $5, and the token of a client that has it.
fn synced_in_dollars() -> (List<u8>, Text) {
  var prices = Dollars.new(10)
  prices.put(1, :red, PriceV1 { amount: 5 })
  (prices.save(), page_in(prices.changes_since(none, only_red, 10)).token)
}

test "a client has to start over after an upgrade of the values" {
  (saved, token) = synced_in_dollars()
  prices = Cents.restore(saved, 10)
  expect prices.changes_since(token, only_red, 10) == :start_over(:unrecognized)
  expect page_in(prices.changes_since(none, only_red, 10))
    is Page { changes: [:added(1, Price { amount: 500 })], has_more: false, .. }
}

test "later restores refuse a token from before an upgrade, and answer one from after it" {
  (saved, before) = synced_in_dollars()
  var prices = Cents.restore(saved, 10)
  after = page_in(prices.changes_since(none, only_red, 10)).token
  for _ in 0..2 { prices = Cents.restore(prices.save(), 10) }
  expect prices.changes_since(before, only_red, 10) == :start_over(:unrecognized)
  expect page_in(prices.changes_since(after, only_red, 10))
    is Page { changes: [], has_more: false, .. }

  prices.put(1, :red, Price { amount: 600 })
  expect page_in(prices.changes_since(after, only_red, 10)).changes
    == [:updated(1, Price { amount: 600 })]
}

test "a rollback refuses a token from the upgraded server, and answers one from before it" {
  (saved, before) = synced_in_dollars()
  after = page_in(Cents.restore(saved, 10).changes_since(none, only_red, 10)).token
  prices = Dollars.restore(saved, 10)
  expect prices.changes_since(after, only_red, 10) == :start_over(:unrecognized)
  expect page_in(prices.changes_since(before, only_red, 10))
    is Page { changes: [], has_more: false, .. }
}

// The upgrade merges support into sales.
data TeamV1 is Bytes { name: Text }
data Team { name: Text }

Team is Bytes {
  version = 2
  fn upgrade(take old: TeamV1) -> Team {
    Team { name: if old.name == "support" { "sales" } else { old.name } }
  }
}

data InTeamV1 is Bytes { name: Text }
data InTeam is Bytes { name: Text }

InTeamV1 is Filter {
  fn matches(self, labels: TeamV1) -> Bool { labels.name == @name }
}

InTeam is Filter {
  fn matches(self, labels: Team) -> Bool { labels.name == @name }
}

test "clients have to start over after an upgrade of the labels" {
  var older = Collection<Int, Int, InTeamV1>.new(10)
  older.put(1, TeamV1 { name: "sales" }, 10)
  older.put(2, TeamV1 { name: "support" }, 20)
  merged = Collection<Int, Int, InTeam>.restore(older.save(), 10)
  for name in ["sales", "support"] {
    token = page_in(older.changes_since(none, InTeamV1 { name }, 10)).token
    expect merged.changes_since(token, InTeam { name }, 10) == :start_over(:unrecognized)
  }

  expect page_in(merged.changes_since(none, InTeam { name: "sales" }, 10)).changes
    == [:added(1, 10), :added(2, 20)]
  expect page_in(merged.changes_since(none, InTeam { name: "support" }, 10))
    is Page { changes: [], has_more: false, .. }
}

test "the labels of an erased item are upgraded too" {
  var older = InDollars.new(10), expected = InCents.new(10)
  older.put(dollars(1), dollars(2), dollars(3))
  expected.put(cents(1), cents(2), cents(3))
  expect older.erase(dollars(1)) and expected.erase(cents(1))

  restored = InCents.restore(InCents.restore(older.save(), 10).save(), 10)
  expect restored.journal.erasures() == expected.journal.erasures()
}

data Book is Bytes { title: Text }
data RatedBook is Bytes { title: Text, stars: Int = 3 }

test "a client that's between pages has to start over after a field is added" {
  var older = Collection<Int, Book, Colors>.new(10)
  for key in 1..=3 { older.put(key, :red, Book { title: "part {key}" }) }
  token = page_in(older.changes_since(none, only_red, 2)).token
  rated = Collection<Int, RatedBook, Colors>.restore(older.save(), 10)
  expect rated.changes_since(token, only_red, 10) == :start_over(:unrecognized)
  expect page_in(rated.changes_since(none, only_red, 10)).changes
    == [1, 2, 3].map(key => Change.added(key, RatedBook { title: "part {key}", stars: 3 }))
}

data IdV1 is Bytes { number: Int }
data Id { number: Int }

Id is Bytes {
  version = 2
  fn upgrade(take old: IdV1) -> Id { Id { number: old.number / 10 } }
}

test "a client has to start over after an upgrade of the keys" {
  var older = Collection<IdV1, Int, Colors>.new(10)
  for number in [10, 20] { older.put(IdV1 { number }, :red, 0) }
  token = page_in(older.changes_since(none, only_red, 10)).token
  renumbered = Collection<Id, Int, Colors>.restore(older.save(), 10)
  expect renumbered.changes_since(token, only_red, 10) == :start_over(:unrecognized)
  expect renumbered.keys().map(id => id.number).sorted() == [1, 2]
}

test "a save is refused if an upgrade merges two of its keys" {
  var older = Collection<IdV1, Int, Colors>.new(10)
  for number in [10, 11] { older.put(IdV1 { number }, :red, 0) }
  expect Collection<Id, Int, Colors>.restore(older.save(), 10) fails BadSave {}
}

// A save that had the keys 10 and 11, of which 11 is gone.
fn save_without_11(history_limit: Size) -> List<u8> {
  var older = Collection<IdV1, Int, Colors>.new(history_limit)
  for number in [10, 11] { older.put(IdV1 { number }, :red, 0) }
  gone = IdV1 { number: 11 }
  if each(false, true) { older.erase(gone) } else { older.remove(gone) }
  older.save()
}

test "a deleted or erased key can't be merged either, until the history has forgotten it" {
  expect Collection<Id, Int, Colors>.restore(save_without_11(10), 10) fails BadSave {}
  expect Collection<Id, Int, Colors>.restore(save_without_11(0), 0).keys() == [Id { number: 1 }]
}

// It's trimmed when it's read, and not before.
data Name { text: Text }

Name is StandIn {
  fn stand_in(self) -> Text { @text }
  fn from_stand_in(take text: Text) -> Name? { Name { text: text.trim() } }
}

test "a client has to start over if a type's own reader alters a value, though it's the same type" {
  var names = Collection<Int, Name, Colors>.new(10)
  names.put(1, :red, Name { text: "Ann " })
  token = page_in(names.changes_since(none, only_red, 10)).token
  names = Collection<Int, Name, Colors>.restore(names.save(), 10)
  expect names.get(1) == Name { text: "Ann" }
  expect names.changes_since(token, only_red, 10) == :start_over(:unrecognized)
}

test "a type that has an upgrade keeps its tokens if none was needed, whatever the limit" {
  var prices = Cents.new(10)
  prices.put(1, :red, Price { amount: 500 })
  token = page_in(prices.changes_since(none, only_red, 10)).token
  for limit in [0, 10] { prices = Cents.restore(prices.save(), Size(limit)) }
  expect page_in(prices.changes_since(token, only_red, 10))
    is Page { changes: [], has_more: false, .. }
}
