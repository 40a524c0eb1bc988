// Named requests, from clients whose filter is a list of projects.
import bytes { Bytes }
import ./changes { Collection, Filter, Page }
import ./helpers { page_in }
import ./projects { Client, Projects, projects, synced }

type Items = Collection<Int, Int, Projects>

fn four_items(history_limit: Size = 10) -> Items {
  var items = Items.new(history_limit)
  items.put(1, "A", 10)
  items.put(2, "B", 20)
  items.put(3, "B", 30)
  items.put(4, "C", 40)
  items
}

test "a client is only sent the difference when it joins or leaves a project" {
  items = four_items()
  var ann = synced(items, "A", name: "ann")
  expect ann.sync(items, "AB") == [:added(2, 20), :added(3, 30)]
  expect ann.sync(items, "BA") == []
  expect ann.sync(items, "B") == [:removed(1)]
  expect ann.ask(items, "B") is :page(Page { changes: [], has_more: false, .. })
}

test "a client hears nothing new of a project that it has left" {
  var items = four_items(), ann = synced(items, "AB", name: "ann")
  items.put(1, "A", 11)
  items.put(2, "B", 21)
  items.put(5, "B", 50)
  items.remove(3)
  expect ann.sync(items, "AC") == [:updated(1, 11), :removed(2), :removed(3), :added(4, 40)]
}

test "an item that moves along with the filter is an update" {
  var items = four_items(), ann = synced(items, "A", name: "ann")
  items.put(1, "B", 12)
  items.put(4, "A", 40)
  expect ann.sync(items, "B") == [:updated(1, 12), :added(2, 20), :added(3, 30)]
}

test "the filter can change between two pages of a first sync" {
  items = four_items()
  var ann = Client<Int> { name: "ann" }
  expect ann.read(items, "B", 1).changes == [:added(2, 20)]

  var again = copy ann
  expect ann.sync(items, "C") == [:removed(2), :added(4, 40)]
  expect again.sync(items, "BC") == [:added(3, 30), :added(4, 40)]
}

test "a named token is only good under its name" {
  items = four_items()
  ann = synced(items, "A", name: "ann")
  thief = Client<Int> { name: each("bo", "", "an", "ann ", "Ann"), token: ann.token }
  expect thief.ask(items, each("A", "B")) == :start_over(:unrecognized)
  expect items.changes_since(ann.token, projects("A"), 10) == :start_over(:unrecognized)
}

test "a client can move over with a plain token and its filter" {
  items = four_items()
  var cy = Client<Int> {
    name: "cy",
    token: page_in(items.changes_since(none, projects("A"), 10)).token,
  }

  expect cy.ask(items, "AB") == :start_over(:unrecognized)
  expect cy.read(items, "A", 10) is Page { changes: [], has_more: false, .. }
  expect cy.sync(items, "AB") == [:added(2, 20), :added(3, 30)]
}

test "the pages of a change can be repeated, and resumed after a restart and writes" {
  var items = four_items(), ann = synced(items, "A", name: "ann")
  first = ann.ask(items, "B", page_size: 1)
  expect first == :page(ann.read(items, "B", 1)) and page_in(first).changes == [:removed(1)]

  items = Items.restore(items.save(), 10)
  items.put(2, "B", 22)
  items.put(3, "C", 33)
  expect ann.sync(items, "B") == [:added(2, 22), :updated(2, 22), :added(3, 30), :removed(3)]
  expect ann.held == Map.of_pairs([(2, 22)])
}

test "a change of filter neither expires a token nor revives one" {
  var items = four_items(history_limit: 1), ann = synced(items, "A", name: "ann")
  first = copy ann
  items.remove(4)
  expect ann.sync(items, "B") == [:removed(1), :added(2, 20), :added(3, 30)]

  items.remove(3)
  expect first.ask(items, each("A", "B")) == :start_over(:too_old)
  expect Client { ..first, name: "bo" }.ask(items, "A") == :start_over(:unrecognized)
  expect ann.sync(items, "A") == [:added(1, 10), :removed(2), :removed(3)]
}

test "a filter can't change again until the pages of its last change have been read" {
  var items = four_items(), ann = synced(items, "A", name: "ann")
  expect ann.read(items, "B", 2).has_more
  expect ann.ask(items, each("A", "C")) == :start_over(:unrecognized)

  items.put(2, "B", 21)
  expect ann.read(items, "B", 2).has_more
  expect ann.sync(items, "BC") == [:updated(2, 21), :added(4, 40)]
}

test "a token doesn't grow as its filter goes on changing" {
  items = four_items()
  var ann = synced(items, "A", name: "ann"), sizes = Set<Int>()
  for _ in 0..50 {
    for letters in ["B", "C", "A"] {
      sizes.add(ann.read(items, letters, 1).token.size)
      _ = ann.sync(items, letters)
      sizes.add(ann.token?.size else 0)
    }
  }

  expect sizes.size == 2  // One is between the pages of a change, and the other is after them.
}

data Cents { amount: Int }
data WithArchived is Bytes { wanted: List<Text>, has_archived: Bool = false }

Cents is Bytes {
  version = 2
  fn upgrade(take old: Int) -> Cents { Cents { amount: old } }
}

WithArchived is Filter {
  fn matches(self, labels: Text) -> Bool { @wanted.has(labels) }
}

test "a named token is refused after an upgrade of the values, or a new field in the filter" {
  items = four_items()
  var ann = synced(items, "A", name: "ann")
  if each(false, true) { expect ann.read(items, "B", 1).has_more }
  saved = items.save()
  filter = projects(each("A", "B"))

  upgraded = Collection<Int, Cents, Projects>.restore(saved, 10)
  expect upgraded.changes_for("ann", ann.token, filter, 10) == :start_over(:unrecognized)

  refiltered = Collection<Int, Int, WithArchived>.restore(saved, 10)
  expect refiltered.changes_for("ann", ann.token, WithArchived { wanted: filter.wanted }, 10)
    == :start_over(:unrecognized)
}

// Its plain bytes are the same as those of Projects.
data AllBut { wanted: List<Text> }

AllBut is Bytes {
  version = 2
  fn upgrade(take old: Projects) -> AllBut {
    AllBut { wanted: projects("ABC").wanted.filter(project => not old.wanted.has(project)) }
  }
}

AllBut is Filter {
  fn matches(self, labels: Text) -> Bool { not @wanted.has(labels) }
}

test "a named token is refused after an upgrade of the filter, even one that keeps its fields" {
  items = four_items()
  upgraded = Collection<Int, Int, AllBut>.restore(items.save(), 10)
  filter = AllBut { wanted: projects(each("A", "BC")).wanted }
  expect upgraded.changes_for("ann", synced(items, "A", name: "ann").token, filter, 10)
    == :start_over(:unrecognized)
}

data Borrowed is Bytes { project: Str }

Borrowed is Filter {
  fn matches(self, labels: Text) -> Bool { labels == @project }
}

test "a filter that borrows its text can change too" {
  items = Collection<Int, Int, Borrowed>.restore(four_items().save(), 10)
  token = page_in(items.changes_for("ann", none, Borrowed { project: "A" }, 10)).token
  expect page_in(items.changes_for("ann", token, Borrowed { project: "C" }, 10)).changes
    == [:removed(1), :added(4, 40)]
}
