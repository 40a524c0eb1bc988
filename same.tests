// Keeps labels and values for which `==` doesn't say whether a write changed anything.
import bytes { Anywhere, Bytes }
import json { RawJson }
import random
import sorted { SortedMap }
import ./changes { Collection, Filter, Page, Same }
import ./helpers { Colors, last_page_in, only_red, page_in }
import ./projects { Projects, synced }

// An item's owner is the first of the people on it.
data OwnedBy is Bytes { owner: Int }

OwnedBy is Filter {
  fn matches(self, labels: Set<Int>) -> Bool { labels.keys().first() == @owner }
}

data Below is Bytes { limit: F64 }

Below is Filter {
  fn matches(self, labels: F64) -> Bool { labels < @limit }
}

test "a write that only reorders a value is kept, and sent" {
  var playlists = Collection<Int, Set<Int>, Colors>.new(10)
  playlists.put(1, :red, Set.of([7, 8]))
  first = page_in(playlists.changes_since(none, only_red, 10))
  playlists.put(1, :red, Set.of([8, 7]))
  expect playlists.get(1)?.keys() == [8, 7]
  expect playlists.changes_since(first.token, only_red, 10) is :page(page)
    and page.changes is [:updated(1, songs)]
    and songs.keys() == [8, 7]
}

test "an item leaves a view when its labels are only reordered, and its new value isn't sent" {
  var notes = Collection<Int, Text, OwnedBy>.new(10)
  notes.put(1, Set.of([7, 8]), "for 7")
  first = page_in(notes.changes_since(none, OwnedBy { owner: 7 }, 10))
  notes.put(1, Set.of([8, 7]), "for 8")
  expect notes.changes_since(first.token, OwnedBy { owner: 7 }, 10) is :page(page)
    and page.changes == [:removed(1)]
}

test "edits of an item whose label is a NaN don't expire a token" {
  var readings = Collection<Int, Int, Below>.new(0), cold = Below { limit: 5.0 }
  readings.put(1, 0.0 / 0.0, 0)
  first = page_in(readings.changes_since(none, cold, 10))
  readings.put(1, 0.0 / 0.0, 1)
  expect readings.changes_since(first.token, cold, 10) is :page(_)
}

fn raw(text: Str) -> RawJson { RawJson.read_json(text) else panic("it's JSON") }

test "a raw JSON value is only sent again if more than its spacing has changed" {
  var rows = Collection<Int, RawJson, Colors>.new(10)
  rows.put(1, :red, raw(`["x y", 1]`))
  first = page_in(rows.changes_since(none, only_red, 20))

  rows = Collection<Int, RawJson, Colors>.restore(rows.save(), 10)
  for text in [`["x y", 1]`, "[\"x y\",\n1]"] {
    rows.put(1, :red, raw(text))
    expect rows.changes_since(first.token, only_red, 20)
      is :page(Page { changes: [], has_more: false, .. })
  }

  rows.put(1, :red, raw(`["xy", 1]`))
  expect rows.changes_since(first.token, only_red, 20) is :page(page)
    and page.changes == [:updated(1, raw(`["xy", 1]`))]
}

data Tagged { tags: RawJson }
data Everything is Bytes {}

Everything is Filter {
  fn matches(self, _labels: Tagged) -> Bool { true }
}

test "putting the same raw JSON labels again after a restore doesn't expire a token" {
  var rows = Collection<Int, Int, Everything>.new(10)
  for key in 1..=11 { rows.put(key, Tagged { tags: raw("[1, 2]") }, 0) }
  first = page_in(rows.changes_since(none, Everything {}, 20))

  rows = Collection<Int, Int, Everything>.restore(rows.save(), 10)
  for key in 1..=11 { rows.put(key, Tagged { tags: raw("[1, 2]") }, 0) }
  expect rows.changes_since(first.token, Everything {}, 20)
    is :page(Page { changes: [], has_more: false, .. })
}

// A float, a Set or raw JSON, inside each kind of type that can hold one.
type Sample =
  | number(F64)
  | narrow(F32)
  | set(Set<Int>)
  | map(Map<Int, F64>)
  | sorted_map(SortedMap<Int, F64>)
  | list(List<F64>)
  | deque(Deque<F64>)
  | array([F64; 2])
  | tuple((Int, F64))
  | record(Point)
  | optional(F64?)
  | boxed(Box<F64>)
  | frozen(Frozen<F64>)
  | meters(Meters)
  | lent(Gauge)
  | raw(HeldJson)

Sample is Bytes

data Point { name: Text, x: F64 }
type Meters = distinct F64

// Its field is private, so it's only compared exactly because it's lent.
type Gauge { level: F64 }

Gauge is Bytes
Gauge is Same { may read }

type HeldJson =
  | bare(RawJson)
  | set(Set<RawJson>)
  | map_key(Map<(Int, RawJson), Int>)
  | map_value(Map<Int, RawJson>)
  | sorted_map(SortedMap<Int, RawJson>)
  | sequences(List<Deque<[RawJson; 1]>>)
  | wrappers(Box<Frozen<Tagged?>>)
  | as_text(json.AsText<RawJson>)
  | lent(Attachment)

type Attachment { body: RawJson }

Attachment is Bytes
Attachment is Same { may read }

fn holders_of(value: RawJson) -> List<HeldJson> {
  var sorted_map = SortedMap<Int, RawJson>.new()
  _ = sorted_map.put(1, value)
  [
    :bare(value),
    :set(Set.of([value])),
    :map_key(Map.of_pairs([((1, value), 1)])),
    :map_value(Map.of_pairs([(1, value)])),
    :sorted_map(sorted_map),
    :sequences([Deque.of([[value]])]),
    :wrappers(Box.of(Frozen.of(some(Tagged { tags: value })))),
    :as_text(json.AsText(value)),
    :lent(Attachment { body: value }),
  ]
}

fn samples() -> List<Sample> {
  var all: List<Sample> = [:optional(none), :record(Point { name: "other", x: 0.0 })]
  for x in [0.0, -0.0, 0.0 / 0.0] {
    all.append([
      :number(x),
      :narrow(F32(x)),
      :array([1.0, x]),
      :tuple((1, x)),
      :record(Point { name: "", x }),
      :optional(x),
      :boxed(Box.of(x)),
      :frozen(Frozen.of(x)),
      :meters(Meters(x)),
      :lent(Gauge { level: x }),
    ])

    key_lists: List<List<Int>> = [[], [1], [2], [1, 2], [2, 1]]
    for keys in key_lists {
      var sorted_map = SortedMap<Int, F64>.new()
      for key in keys { _ = sorted_map.put(key, x) }
      numbers = keys.map(key => if key == 1 { x } else { 1.0 })
      all.append([
        :set(Set.of(keys)),
        :map(Map.of(keys, key => (key, x))),
        :sorted_map(sorted_map),
        :list(numbers),
        :deque(Deque.of(numbers)),
      ])
    }
  }

  for text in [`["x y",1]`, `[ "x y", 1 ]`, `["xy", 1]`] {
    all.append(holders_of(raw(text)).map(held => Sample.raw(held)))
  }

  all
}

// Matches the labels that are written as these bytes, so it sees every difference that there is.
data WrittenAs is Bytes { written: List<u8> }

WrittenAs is Filter {
  fn matches(self, labels: Sample) -> Bool { bytes.encode(labels) == @written }
}

fn are_alike(a: Sample, b: Sample) -> Bool { bytes.encode(a) == bytes.encode(b) }

test "a new value is kept and sent exactly when it can be told from the old one" {
  all = samples()
  for before in all {
    for after in all {
      var items = Collection<Int, Sample, Colors>.new(0)
      items.put(1, :red, before)
      first = page_in(items.changes_since(none, only_red, 10))
      items.put(1, :red, after)
      page = page_in(items.changes_since(first.token, only_red, 10))

      expect items.get(1) is some(kept) and are_alike(kept, after)
      if are_alike(before, after) {
        expect page.changes.is_empty()
      } else {
        expect page.changes is [:updated(1, sent)] and are_alike(sent, after)
      }
    }
  }
}

test "new labels count as a change exactly when a filter can tell them from the old ones" {
  all = samples()
  for before in all {
    for after in all {
      filter = WrittenAs { written: bytes.encode(before) }
      var items = Collection<Int, Int, WrittenAs>.new(1)
      items.put(1, before, 10)
      first = page_in(items.changes_since(none, filter, 10))
      items.put(1, after, 20)
      page = page_in(items.changes_since(first.token, filter, 10))

      is_kept = are_alike(before, after)
      expect page.changes == [if is_kept { :updated(1, 20) } else { :removed(1) }]

      // The history has room for this deletion only if the labels didn't count.
      items.remove(1)
      expect (items.changes_since(first.token, filter, 10) is :page(_)) == is_kept
    }
  }
}

test "a token outlives a restore with the same types, whatever the labels and values hold" {
  for sample in samples() {
    filter = WrittenAs { written: bytes.encode(sample) }
    var items = Collection<Int, Sample, WrittenAs>.new(0)
    items.put(1, sample, sample)
    first = page_in(items.changes_since(none, filter, 10))
    items = Collection<Int, Sample, WrittenAs>.restore(items.save(), 0)
    expect items.changes_since(first.token, filter, 10) is :page(page) and page.changes.is_empty()
  }
}

test "putting a row again after a restore records nothing, whatever its labels and value hold" {
  for sample in samples() {
    var items = Collection<Int, Sample, WrittenAs>.new(0)
    items.put(1, sample, sample)
    items = Collection<Int, Sample, WrittenAs>.restore(items.save(), 0)
    saved = items.save()
    items.put(1, sample, sample)
    expect items.save() == saved
  }
}

// Unlike an Attachment, it doesn't lend its private field.
type Sealed { body: RawJson }

Sealed is Bytes

// The page that a client gets after a restart, once the value that it holds has been put again.
fn page_after_putting_again<V: Owned + Copy + Same + Bytes<Anywhere>>(value: V) -> Page<Int, V> {
  var items = Collection<Int, V, Projects>.new(10)
  items.put(1, "A", value)
  ann = synced(items, "A")
  items = Collection<Int, V, Projects>.restore(items.save(), 10)
  items.put(1, "A", value)
  last_page_in(ann.ask(items, "A", 20))
}

test "the spacing of raw JSON in a private field is a difference, unless the field is lent" {
  body = raw("[1, 2]")
  expect page_after_putting_again(Sealed { body }).changes == [:updated(1, Sealed { body })]
  expect page_after_putting_again(Attachment { body }).changes.is_empty()
}

// Some differ only inside a string or in how they're spelled, and some end in an escape.
const json_values = [
  `"a b"`,
  `"ab"`,
  `"a  b"`,
  `"a\u0020b"`,
  `"\" "`,
  `"\""`,
  `"\\"`,
  `"\\ "`,
  "1",
  "1.0",
  "null",
]

fn spaced(tokens: [Str], edit rng: random.Rng) -> RawJson {
  var text = ""
  for token in tokens { text.add("{token}{["", " ", "\t", "\r\n  "][rng.below(4)]}") }
  raw(text)
}

test "raw JSON is sent again exactly when its tokens differ, however it's spaced" (seed: u64) {
  var rng = random.new(seed), rows = Collection<Int, RawJson, Colors>.new(0)
  var token: Text? = none, last = List<Str>()
  name = json_values[rng.below(8)]
  for _ in 0..50 {
    tokens: List<Str> = if last.is_empty() or rng.below(2) == 0 {
      ["\{", name, ":", "[", json_values[rng.below(json_values.size)], ",", "1", "]", "}"]
    } else {
      last
    }

    rows.put(1, :red, spaced(tokens, edit rng))
    page = page_in(rows.changes_since(token, only_red, 10))
    expect page.changes.is_empty() == (tokens == last)

    token = page.token
    last = tokens
    if rng.below(4) == 0 {
      rows = Collection<Int, RawJson, Colors>.restore(rows.save(), 0)
    }
  }
}
