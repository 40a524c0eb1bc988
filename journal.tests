import random
import ./helpers { Color, Colors, apply_strictly, not_blue, only_red }
import ./view { start }

type Numbers = Journal<Int, Color, Int>

fn red_page(journal: Numbers, cursor: Cursor, page_size: PageSize) -> Batch<Int, Int> {
  journal.read_page(cursor, only_red, page_size) else panic("the cursor is too old")
}

fn three_red(history_limit: Size = 2) -> Numbers {
  var journal = Numbers.new(history_limit)
  for key in 1..=3 { journal.put(key, :red, key * 10) }
  journal
}

test "a page resumes where the last one stopped, and a full last page is known to be last" {
  journal = three_red()
  first = red_page(journal, start, 2)
  expect first.changes == [:added(1, 10), :added(2, 20)] and first.has_more
  second = red_page(journal, first.cursor, 1)
  expect second.changes == [:added(3, 30)] and not second.has_more
}

test "an unsent item that's edited between pages still arrives as an addition" {
  var journal = three_red()
  first = red_page(journal, start, 2)
  journal.put(3, :red, 31)
  expect red_page(journal, first.cursor, 9).changes == [:added(3, 31)]
}

test "items that are deleted between pages are removed, whether or not they'd been sent" {
  var journal = three_red()
  first = red_page(journal, start, 2)
  expect journal.remove(1) and journal.remove(3)
  second = red_page(journal, first.cursor, 9)
  expect second.changes == [:added(3, 30)]
  expect red_page(journal, second.cursor, 9).changes == [:removed(1), :removed(3)]
}

test "a write that changes nothing isn't recorded" {
  var journal = three_red()
  journal.put(1, :red, 10)
  expect not journal.remove(4)
  expect journal.version == 3
}

test "edits don't make the log grow" {
  var journal = three_red()
  for value in 0..1000 { journal.put(1, :red, value) }
  expect journal.log.size == 4
}

test "a cursor is answered until one removal more than the limit has happened" {
  var journal = three_red(history_limit: 2)
  cursor = red_page(journal, start, 9).cursor
  expect journal.remove(1)
  journal.put(2, :blue, 20)
  expect red_page(journal, cursor, 9).changes == [:removed(1), :removed(2)]
  expect journal.remove(3)
  expect journal.read_page(cursor, only_red, 9) is none
}

test "additions and edits never expire a cursor, even with no history" {
  var journal = three_red(history_limit: 0)
  cursor = red_page(journal, start, 9).cursor
  for value in 0..1000 { journal.put(1, :red, value) }
  journal.put(4, :red, 40)
  expect red_page(journal, cursor, 9).changes == [:updated(1, 999), :added(4, 40)]
}

test "a first sync isn't held back by what was forgotten before it began" {
  var journal = three_red(history_limit: 0)
  expect journal.remove(2)
  first = red_page(journal, start, 1)
  expect first.changes + red_page(journal, first.cursor, 1).changes
    == [:added(1, 10), :added(3, 30)]
}

test "a cursor can expire between pages" {
  var journal = three_red(history_limit: 0)
  first = red_page(journal, start, 1)
  expect journal.remove(1)
  expect journal.read_page(first.cursor, only_red, 9) is none
}

test "forgotten keys leave nothing behind" {
  var journal = Numbers.new(5)
  for key in 0..1000 {
    journal.put(key, :red, 0)
    journal.put(key, :blue, 0)
    journal.put(key, :blue, 1)
    expect journal.remove(key)
  }

  expect journal.history.size == 5 and journal.timelines.size == 3 and journal.log.size == 8
}

// The model keeps a whole copy of the collection after every write, and compares copies.
data Row { color: Color, value: Int, written: Int }

type Model { history_limit: Size, copies: List<Map<Int, Row>> = [Map()], removals: List<Int> = [] }

fn Model.version(self) -> Int { @copies.size - 1 }

fn Model.put(edit self, key: Int, color: Color, value: Int) {
  var rows = copy @copies[@version()]
  if rows.get(key) is some(row) and row.color == color and row.value == value { return }
  if rows.get(key) is some(row) and row.color != color { @removals.push(@copies.size) }
  rows[key] = Row { color, value, written: @copies.size }
  @copies.push(rows)
}

fn Model.remove(edit self, key: Int) -> Bool {
  var rows = copy @copies[@version()]
  if rows.swap_remove(key) is none { return false }
  @removals.push(@copies.size)
  @copies.push(rows)
  true
}

fn Model.remembers(self, version: Int) -> Bool {
  @removals.count(removal => removal > version) <= @history_limit
}

fn Model.view(self, version: Int, filter: Colors) -> Map<Int, Row> {
  @copies[version].filter((_, row) => filter.wanted.has(row.color))
}

fn Model.net_changes(self, since: Int, filter: Colors) -> Set<Change<Int, Int>> {
  before = @view(since, filter)
  now = @view(@version(), filter)
  var changes = Set<Change<Int, Int>>()
  for key, row in now {
    if not before.has(key) {
      changes.add(:added(key, row.value))
    } else if row.written > since {
      changes.add(:updated(key, row.value))
    }
  }

  for key, _ in before {
    if not now.has(key) { changes.add(:removed(key)) }
  }

  changes
}

type Client { filter: Colors, cursor: Cursor = start, held: Map<Int, Int> = Map() }

// Reads and applies one page, and returns its changes. If it has to start over, it returns none.
fn Client.read(
  edit self,
  journal: Numbers,
  model: Model,
  page_size: PageSize,
) -> List<Change<Int, Int>>? {
  oldest_needed = if @cursor.from > 0 { @cursor.from } else { @cursor.to }
  answer = journal.read_page(@cursor, @filter, page_size)
  expect (answer is not none) == (@cursor == start or model.remembers(oldest_needed))
  batch = answer else {
    self = Client { filter: @filter }
    return none
  }

  expect batch.changes.size <= page_size
  apply_strictly(edit @held, batch.changes)
  @cursor = batch.cursor
  expect batch.has_more == (@cursor.at < model.version())
  if not batch.has_more {
    current = model.view(model.version(), @filter).map((key, row) => (key, row.value))
    expect @held == Map.of_pairs(current)
  }

  batch.changes
}

// Reads to the end with no writes in between.
fn Client.catch_up(edit self, journal: Numbers, model: Model, page_size: PageSize) {
  before = @cursor
  var changes = @read(journal, model, page_size) else return
  var pages = 1
  while @cursor.at < journal.version {
    changes.append(@read(journal, model, page_size) else panic("nothing was written since"))
    pages += 1
    expect pages <= 2 * key_count
  }

  if before.at == before.to {
    expected = model.net_changes(before.to, @filter)
    expect Set.of(changes) == expected and changes.size == expected.size
    expect pages == max(1, expected.size.ceil_div(page_size))
  }
}

const key_count = 6

test "clients that page while others write agree with the model" (seed: u64) {
  var rng = random.new(seed)
  history_limit = [0, 1, 3, 8, 1000][rng.below(5)]
  var journal = Numbers.new(history_limit), model = Model { history_limit }
  var clients = [Client { filter: only_red }, Client { filter: not_blue }]
  for _ in 0..300 {
    key = rng.below(key_count)
    edit client = clients[rng.below(2)]
    match rng.below(12) {
      0..=5 => {
        // Mostly a key keeps its color, so that edits are as common as moves.
        kept = if rng.below(2) == 0 { model.copies[model.version()].get(key)?.color } else { none }
        color = kept else Color.all[rng.below(3)]
        value = rng.below(4)
        journal.put(key, color, value)
        model.put(key, color, value)
      }
      6 => expect journal.remove(key) == model.remove(key)
      7 => client.catch_up(journal, model, 1 + rng.below(3))
      else => _ = client.read(journal, model, 1 + rng.below(2))
    }

    rows = model.copies[model.version()]
    expect journal.size == rows.size and journal.get(key)?.value == rows.get(key)?.value

    // What's kept beyond the items is at most two entries for each removal in the history.
    expect journal.history.size == min(history_limit, model.removals.size)
    expect journal.timelines.size <= rows.size + journal.history.size
    expect journal.log.size <= 2 * (rows.size + journal.history.size)
  }
}
