import random
import ./helpers { Color, Colors, apply_strictly, not_blue, only_red }
import ./view { start }

type Numbers = Journal<Int, Color, Int>

fn three_red() -> Numbers {
  var journal = Numbers.new()
  for key in 1..=3 { journal.put(key, :red, key * 10) }
  journal
}

test "a page resumes where the last one stopped, and a full last page is known to be last" {
  journal = three_red()
  first = journal.read_page(start, only_red, 2)
  expect first.changes == [:added(1, 10), :added(2, 20)] and first.cursor.at < journal.version
  second = journal.read_page(first.cursor, only_red, 1)
  expect second.changes == [:added(3, 30)] and second.cursor.at == journal.version
}

test "an unsent item that's edited between pages still arrives as an addition" {
  var journal = three_red()
  first = journal.read_page(start, only_red, 2)
  journal.put(3, :red, 31)
  expect journal.read_page(first.cursor, only_red, 9).changes == [:added(3, 31)]
}

test "items that are deleted between pages are removed, whether or not they'd been sent" {
  var journal = three_red()
  first = journal.read_page(start, only_red, 2)
  expect journal.remove(1) and journal.remove(3)
  second = journal.read_page(first.cursor, only_red, 9)
  expect second.changes == [:added(3, 30)]
  expect journal.read_page(second.cursor, only_red, 9).changes == [:removed(1), :removed(3)]
}

test "a write that changes nothing isn't recorded" {
  var journal = three_red()
  journal.put(1, :red, 10)
  expect not journal.remove(4)
  expect journal.version == 3
}

test "edits don't make the log grow" {
  var journal = three_red()
  for value in 0..1000 { journal.put(1, :red, value) }
  expect journal.log.size == 4
}

// The model keeps a whole copy of the collection after every write, and compares copies.
data Row { color: Color, value: Int, written: Int }

type Model { copies: List<Map<Int, Row>> = [Map()] }

fn Model.version(self) -> Int { @copies.size - 1 }

fn Model.put(edit self, key: Int, color: Color, value: Int) {
  var rows = copy @copies[@version()]
  if rows.get(key) is some(row) and row.color == color and row.value == value { return }
  rows[key] = Row { color, value, written: @copies.size }
  @copies.push(rows)
}

fn Model.remove(edit self, key: Int) -> Bool {
  var rows = copy @copies[@version()]
  if rows.swap_remove(key) is none { return false }
  @copies.push(rows)
  true
}

fn Model.view(self, version: Int, filter: Colors) -> Map<Int, Row> {
  @copies[version].filter((_, row) => filter.wanted.has(row.color))
}

fn Model.net_changes(self, since: Int, filter: Colors) -> Set<Change<Int, Int>> {
  before = @view(since, filter)
  now = @view(@version(), filter)
  var changes = Set<Change<Int, Int>>()
  for key, row in now {
    if not before.has(key) {
      changes.add(:added(key, row.value))
    } else if row.written > since {
      changes.add(:updated(key, row.value))
    }
  }

  for key, _ in before {
    if not now.has(key) { changes.add(:removed(key)) }
  }

  changes
}

type Client { filter: Colors, cursor: Cursor = start, held: Map<Int, Int> = Map() }

// Reads and applies one page, and returns its changes.
fn Client.read(
  edit self,
  journal: Numbers,
  model: Model,
  page_size: PageSize,
) -> List<Change<Int, Int>> {
  batch = journal.read_page(@cursor, @filter, page_size)
  expect batch.changes.size <= page_size
  apply_strictly(edit @held, batch.changes)
  @cursor = batch.cursor
  if @cursor.at == journal.version {
    current = model.view(model.version(), @filter).map((key, row) => (key, row.value))
    expect @held == Map.of_pairs(current)
  }

  batch.changes
}

// Reads to the end with no writes in between.
fn Client.catch_up(edit self, journal: Numbers, model: Model, page_size: PageSize) {
  before = @cursor
  var changes = @read(journal, model, page_size), pages = 1
  while @cursor.at < journal.version {
    changes.append(@read(journal, model, page_size))
    pages += 1
    expect pages <= 2 * key_count
  }

  if before.at == before.to {
    expected = model.net_changes(before.to, @filter)
    expect Set.of(changes) == expected and changes.size == expected.size
    expect pages == max(1, expected.size.ceil_div(page_size))
  }
}

const key_count = 6

test "clients that page while others write agree with the model" (seed: u64) {
  var rng = random.new(seed), journal = Numbers.new(), model = Model {}
  var clients = [Client { filter: only_red }, Client { filter: not_blue }]
  for _ in 0..300 {
    key = rng.below(key_count)
    edit client = clients[rng.below(2)]
    match rng.below(12) {
      0..=5 => {
        // Mostly a key keeps its color, so that edits are as common as moves.
        kept = if rng.below(2) == 0 { model.copies[model.version()].get(key)?.color } else { none }
        color = kept else Color.all[rng.below(3)]
        value = rng.below(4)
        journal.put(key, color, value)
        model.put(key, color, value)
      }
      6 => expect journal.remove(key) == model.remove(key)
      7 => client.catch_up(journal, model, 1 + rng.below(3))
      else => _ = client.read(journal, model, 1 + rng.below(2))
    }

    rows = model.copies[model.version()]
    expect journal.size == rows.size and journal.get(key)?.value == rows.get(key)?.value
  }
}
