// Erasing a key, as its clients and its saves see it. An item's label is its project.
import random
import ./changes { Change, Collection, Page }
import ./projects { Client, Projects, projects, synced }

type Items = Collection<Int, Text, Projects>
type Changes = List<Change<Int, Text>>

fn three_items(history_limit: Size = 10) -> Items {
  var items = Items.new(history_limit)
  items.put(1, "A", "milk")
  items.put(2, "A", "secret-one")
  items.put(3, "B", "rent")
  items
}

test "an erased item is gone, and is removed from the clients that hold it" {
  var items = three_items(), ann = synced(items, "A"), bo = synced(items, "B")
  expect items.erase(2)
  expect items.size() == 2 and items.keys().sorted() == [1, 3] and items.get(2) is none
  expect ann.sync(items, "A") == [:removed(2)] and bo.sync(items, "B") == []

  var newcomer = Client<Text> {}
  expect newcomer.sync(items, "A") == [:added(1, "milk")]
}

test "a new save doesn't hold an erased value, and nor does one after it's restored" {
  var items = three_items(), ann = synced(items, "A")
  expect items.save().contains("secret-one")
  items.erase(2)
  saved = items.save()
  expect saved.contains("milk") and saved.contains("rent") and not saved.contains("secret-one")

  items = Items.restore(saved, 10)
  expect ann.sync(items, "A") == [:removed(2)]
  expect not items.save().contains("secret-one")
}

test "the values from before each change of labels are erased too" {
  var items = three_items(), ann = synced(items, "A"), bo = synced(items, "B")
  items.put(2, "B", "secret-two")
  items.put(2, "C", "secret-three")
  items.erase(2)
  expect not items.save().contains("secret")
  expect ann.sync(items, "A") == [:removed(2)] and bo.sync(items, "B") == []
}

test "an item that was deleted earlier can be erased" {
  var items = three_items(), ann = synced(items, "A")
  items.remove(2)
  expect items.save().contains("secret-one")
  expect not items.erase(2)
  expect not items.save().contains("secret-one")
  expect ann.sync(items, "A") == [:removed(2)]
  expect ann.ask(items, "A") is :page(Page { changes: [], has_more: false, .. })
}

test "an erased key can be used again" {
  var items = three_items(), ann = synced(items, "A"), absent = copy ann
  items.erase(2)
  expect ann.sync(items, "A") == [:removed(2)]
  items.put(2, "A", "fresh")
  expect ann.sync(items, "A") == [:added(2, "fresh")]
    and absent.sync(items, "A") == [:updated(2, "fresh")]
  expect items.save().contains("fresh") and not items.save().contains("secret-one")
}

test "a change of filter only removes the erased items that the client holds" {
  var items = three_items(), cy = synced(items, "A", name: "cy")
  items.erase(2)
  items.erase(3)
  expect cy.sync(items, "AB") == [:removed(2)]
}

test "an erasure counts once against the history limit, unless the key is unknown" {
  var items = three_items(history_limit: 1)
  ann = synced(items, "A")
  items.erase(2)
  expect ann.ask(items, "A") is :page(Page { changes: [:removed(2)], has_more: false, .. })

  saved = items.save()
  expect not items.erase(9) and items.save() == saved
  expect ann.ask(items, "A") is :page(Page { changes: [:removed(2)], has_more: false, .. })

  items.erase(3)
  expect ann.ask(items, "A") == :start_over(:too_old)
}

test "a client that's between pages carries on, even across restores" {
  var items = three_items(), ann = Client<Text> { name: each<Text?>(none, "ann") }
  expect ann.read(items, "AB", 1).changes == [:added(1, "milk")]
  items.erase(1)
  items.erase(2)

  for changes in [Changes.filled(1, :removed(1)), [:added(3, "rent")], []] {
    items = Items.restore(items.save(), 10)
    page = ann.read(items, "AB", 1)
    expect page.changes == changes and page.has_more != changes.is_empty()
  }
}

test "a client that's between pages after an erasure can move over, and then change its filter" {
  var items = Items.new(10), ann = Client<Text> {}
  items.put(1, "A", "milk")
  items.put(2, "A", "rent")
  items.put(3, "A", "bike")
  items.put(4, "B", "choir")
  expect ann.read(items, "A", 1).changes == [:added(1, "milk")]
  items.erase(1)
  expect ann.read(items, "A", 1).changes == [:removed(1)]

  items = Items.restore(items.save(), 10)
  ann.name = "ann"
  expect ann.ask(items, "B", 20) == :start_over(:unrecognized)
  expect ann.read(items, "A", 1) is Page { changes: [:added(2, "rent")], has_more: true, .. }
  expect ann.read(items, "B", 20)
    is Page { changes: [:removed(2), :added(4, "choir")], has_more: false, .. }
}

test "an older save brings an erased value back" {
  var items = three_items(), ann = synced(items, "A")
  older = items.save()
  items.erase(2)
  _ = ann.sync(items, "A")

  items = Items.restore(older, 10)
  expect items.get(2) == "secret-one" and ann.ask(items, "A") == :start_over(:unrecognized)
}

test "a value that's none isn't taken for an erased one" {
  var items = Collection<Int, Text?, Projects>.new(10)
  for key in [1, 2] { items.put(key, "A", none) }
  items.erase(2)

  items = Collection<Int, Text?, Projects>.restore(items.save(), 10)
  expect items.changes_since(none, projects("A"), 10)
    is :page(Page { changes: [:added(1, none)], .. })
}

// This needs no model. Each value is put once, and is looked for in the pages and the save's bytes.
test "no erased value is sent or saved, and no other item changes" (seed: u64) {
  var rng = random.new(seed), items = Items.new(1000), current = Map<Int, Text>()
  var values = List.filled(5, List<Text>()), erased = Set<Text>()
  var clients = [Client<Text> {}, Client<Text> { name: "ann" }], filters = ["AB", "A"]
  for step in 0..150 {
    key = rng.below(values.size)
    match rng.below(12) {
      0..=3 => {
        value = "<value {step}>"
        items.put(key, ["A", "B", "C"][rng.below(3)], value)
        values[key].push(value)
        current[key] = value
      }
      4 => expect items.remove(key) == (current.swap_remove(key) is not none)
      5 | 6 => {
        expect items.erase(key) == (current.swap_remove(key) is not none)
        erased.extend(values[key])
      }
      7 => {
        saved = items.save()
        expect not erased.any(value => saved.contains(value))
        items = Items.restore(saved, 1000)
      }
      else => {
        who = rng.below(2)
        page = clients[who].read(items, filters[who], 1)
        expect not page.changes.any(change => {
          change is :added(_, value) | :updated(_, value) and erased.has(value)
        })

        if clients[who].name is not none and not page.has_more {
          filters[who] = ["A", "B"][key % 2]
        }
      }
    }

    for each in 0..values.size { expect items.get(each) == current.get(each) }
  }
}
