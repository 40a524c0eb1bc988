// A slow, plain collection for tests to compare with. It keeps a whole copy of the items after
// every write, and compares copies.
import random
import ./helpers { Color, Colors }
import ./view { Change, Cursor, start }

pub data Row { color: Color, value: Int, written: Int }

pub data Model {
  history_limit: Size,
  copies: List<Map<Int, Row>> = [Map()],
  removals: List<Int> = [],  // The version of each deletion and change of color.
  forgotten: Int = 0,        // How many of those have ever been over the limit.
}

pub fn Model.version(self) -> Int { @copies.size - 1 }

pub fn Model.rows(self) -> read Map<Int, Row> { @copies[@version()] }

pub fn Model.put(edit self, key: Int, color: Color, value: Int) {
  var rows = copy @rows()
  if rows.get(key) is some(row) and row.color == color and row.value == value { return }
  if rows.get(key) is some(row) and row.color != color { @removals.push(@copies.size) }
  rows[key] = Row { color, value, written: @copies.size }
  @copies.push(rows)
  @set_history_limit(@history_limit)
}

pub fn Model.remove(edit self, key: Int) -> Bool {
  var rows = copy @rows()
  if rows.swap_remove(key) is none { return false }
  @removals.push(@copies.size)
  @copies.push(rows)
  @set_history_limit(@history_limit)
  true
}

pub fn Model.set_history_limit(edit self, limit: Size) {
  @history_limit = limit
  @forgotten = max(@forgotten, @removals.size - limit)
}

// Mostly a key keeps its color, so that edits are as common as moves.
pub fn Model.draw_color(self, key: Int, edit rng: random.Rng) -> Color {
  kept = if rng.below(2) == 0 { @rows().get(key)?.color } else { none }
  kept else Color.all[rng.below(3)]
}

pub fn Model.covers(self, cursor: Cursor) -> Bool {
  oldest_needed = if cursor.from > 0 { cursor.from } else { cursor.to }
  cursor == start or @removals[..@forgotten].all(removal => removal <= oldest_needed)
}

fn Model.view(self, version: Int, filter: Colors) -> Map<Int, Row> {
  @copies[version].filter((_, row) => filter.wanted.has(row.color))
}

pub fn Model.current_values(self, filter: Colors) -> Map<Int, Int> {
  Map.of_pairs(@view(@version(), filter).map((key, row) => (key, row.value)))
}

// The last value that an item had before it lost the color that it had at a version.
fn Model.last_value(self, key: Int, version: Int) -> Int {
  var row = @copies[version][key]
  for rows in @copies[version..] {
    if rows.get(key)?.color != row.color { break }
    row = rows[key]
  }

  row.value
}

pub fn Model.net_changes(self, from: Int, to: Int, filter: Colors) -> Set<Change<Int, Int>> {
  before = @view(from, filter)
  after = @view(to, filter)
  var changes = Set<Change<Int, Int>>()
  for key, row in after {
    if not before.has(key) {
      changes.add(:added(key, @last_value(key, to)))
    } else if row.written > from {
      changes.add(:updated(key, @last_value(key, to)))
    }
  }

  for key, _ in before {
    if not after.has(key) { changes.add(:removed(key)) }
  }

  changes
}

// Expects each change, with its value, to be a net change of the round that a cursor resumes or
// begins.
pub fn Model.check_page(self, changes: [Change<Int, Int>], cursor: Cursor, filter: Colors) {
  expected = if cursor.at < cursor.to {
    @net_changes(cursor.from, cursor.to, filter)
  } else {
    @net_changes(cursor.to, @version(), filter)
  }

  for change in changes { expect expected.has(change) }
}

// Expects each change to be a step toward a filter's view at a version, with the value that it has
// there. An update is only allowed for a key that would have been sent anyway.
pub fn Model.check_change_of_filter(
  self,
  changes: [Change<Int, Int>],
  version: Int,
  filter: Colors,
  sent_anyway: Set<Int>,
) {
  wanted = @view(version, filter)
  for change in changes {
    match change {
      :added(key, value) | :updated(key, value) => {
        expect wanted.has(key) and value == @last_value(key, version)
        expect change is :added(_, _) or sent_anyway.has(key)
      }
      :removed(key) => expect not wanted.has(key)
    }
  }
}
