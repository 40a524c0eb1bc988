// A slow, plain collection for tests to compare with. It keeps a whole copy of the items after
// every write, and compares copies.
import random
import ./helpers { Color, Colors }
import ./view { Change, Cursor, start }

pub data Row { color: Color, value: Int, written: Int }

pub data Model {
  history_limit: Size,
  copies: List<Map<Int, Row>> = [Map()],
  removals: List<Int> = [],         // The version of each deletion, erasure and change of color.
  forgotten: Int = 0,               // How many of those have ever been over the limit.
  erasures: List<(Int, Int)> = [],  // Each one's key and version.
}

pub fn Model.version(self) -> Int { @copies.size - 1 }

pub fn Model.rows(self) -> read Map<Int, Row> { @copies[@version()] }

pub fn Model.put(edit self, key: Int, color: Color, value: Int) {
  var rows = copy @rows()
  if rows.get(key) is some(row) and row.color == color and row.value == value { return }
  if rows.get(key) is some(row) and row.color != color { @removals.push(@copies.size) }
  rows[key] = Row { color, value, written: @copies.size }
  @copies.push(rows)
  @set_history_limit(@history_limit)
}

pub fn Model.remove(edit self, key: Int) -> Bool {
  var rows = copy @rows()
  if rows.swap_remove(key) is none { return false }
  @removals.push(@copies.size)
  @copies.push(rows)
  @set_history_limit(@history_limit)
  true
}

pub fn Model.erase(edit self, key: Int) -> Bool {
  had_item = @remove(key)
  if not had_item {
    if @remembered_values(key).is_empty() { return false }
    @removals.push(@copies.size)
    @copies.push(@rows())
    @set_history_limit(@history_limit)
  }

  @erasures.push((key, @version()))
  had_item
}

// Whether the item that a key had at a version was erased by a later one.
fn Model.is_erased(self, key: Int, version: Int, erased: Int) -> Bool {
  @erasures.any(erasure => erasure.0 == key and version < erasure.1 <= erased)
}

// The key's current value, and the last before each removal that's remembered, unless it's erased.
pub fn Model.remembered_values(self, key: Int) -> Set<Int> {
  versions = @removals[@forgotten..].map(removal => removal - 1) + [@version()]
  Set.of(versions.filter_map(version => {
    if @copies[version].has(key) and not @is_erased(key, version, @version()) {
      @last_value(key, version)
    } else {
      none
    }
  }))
}

pub fn Model.set_history_limit(edit self, limit: Size) {
  @history_limit = limit
  @forgotten = max(@forgotten, @removals.size - limit)
}

// Mostly a key keeps its color, so that edits are as common as moves.
pub fn Model.draw_color(self, key: Int, edit rng: random.Rng) -> Color {
  kept = if rng.below(2) == 0 { @rows().get(key)?.color } else { none }
  kept else Color.all[rng.below(3)]
}

pub fn Model.covers(self, cursor: Cursor) -> Bool {
  oldest_needed = if cursor.from > 0 { cursor.from } else { cursor.to }
  cursor == start or @removals[..@forgotten].all(removal => removal <= oldest_needed)
}

// It leaves out the items that had been erased by version `erased`.
fn Model.view(self, version: Int, erased: Int, filter: Colors) -> Map<Int, Row> {
  @copies[version].filter((key, row) => {
    filter.wanted.has(row.color) and not @is_erased(key, version, erased)
  })
}

pub fn Model.current_values(self, filter: Colors) -> Map<Int, Int> {
  Map.of_pairs(@view(@version(), @version(), filter).map((key, row) => (key, row.value)))
}

// The last value that an item had before it lost the color that it had at a version.
fn Model.last_value(self, key: Int, version: Int) -> Int {
  var row = @copies[version][key]
  for rows in @copies[version..] {
    if rows.get(key)?.color != row.color { break }
    row = rows[key]
  }

  row.value
}

// The changes of the round that a cursor resumes or begins.
pub fn Model.net_changes(self, cursor: Cursor, filter: Colors) -> Set<Change<Int, Int>> {
  (from, erased, to) = if cursor.at < cursor.to {
    (cursor.from, cursor.from_erased, cursor.to)
  } else {
    (cursor.to, cursor.to_erased, @version())
  }

  before = @view(from, erased, filter)
  after = @view(to, @version(), filter)
  var changes = Set<Change<Int, Int>>()
  for key, row in after {
    if not before.has(key) {
      changes.add(:added(key, @last_value(key, to)))
    } else if row.written > from {
      changes.add(:updated(key, @last_value(key, to)))
    }
  }

  for key, _ in before {
    if not after.has(key) { changes.add(:removed(key)) }
  }

  changes
}

// Expects each change, with its value, to be a net change of the round that a cursor resumes or
// begins, or to remove an item that was erased between that round's pages.
pub fn Model.check_page(self, changes: [Change<Int, Int>], cursor: Cursor, filter: Colors) {
  expected = @net_changes(cursor, filter)
  for change in changes {
    is_withdrawn =
      change is :removed(key) and cursor.at < cursor.to and @is_erased(key, cursor.to, @version())
    expect expected.has(change) or is_withdrawn
  }
}

// Expects each change to be a step toward a filter's view at a version, with the value that it has
// there. An update is only allowed for a key that would have been sent anyway.
pub fn Model.check_change_of_filter(
  self,
  changes: [Change<Int, Int>],
  version: Int,
  filter: Colors,
  sent_anyway: Set<Int>,
) {
  wanted = @view(version, @version(), filter)
  for change in changes {
    match change {
      :added(key, value) | :updated(key, value) => {
        expect wanted.has(key) and value == @last_value(key, version)
        expect change is :added(_, _) or sent_anyway.has(key)
      }
      :removed(key) => expect not wanted.has(key)
    }
  }
}
