import random
import ./helpers { Color, Colors, apply_strictly, not_blue, only_red }
import ./model { Model }

type Numbers = Journal<Int, Color, Int>

fn red_page(journal: Numbers, cursor: Cursor, page_size: PageSize) -> Batch<Int, Int> {
  journal.read_page(cursor, only_red, page_size) else panic("the cursor is too old")
}

fn three_red(history_limit: Size = 2) -> Numbers {
  var journal = Numbers.new(history_limit)
  for key in 1..=3 { journal.put(key, :red, key * 10) }
  journal
}

test "a page resumes where the last one stopped, and a full last page is known to be last" {
  journal = three_red()
  first = red_page(journal, start, 2)
  expect first.changes == [:added(1, 10), :added(2, 20)] and first.has_more
  second = red_page(journal, first.cursor, 1)
  expect second.changes == [:added(3, 30)] and not second.has_more
}

test "an unsent item that's edited between pages still arrives as an addition" {
  var journal = three_red()
  first = red_page(journal, start, 2)
  journal.put(3, :red, 31)
  expect red_page(journal, first.cursor, 9).changes == [:added(3, 31)]
}

test "items that are deleted between pages are removed, whether or not they'd been sent" {
  var journal = three_red()
  first = red_page(journal, start, 2)
  expect journal.remove(1) and journal.remove(3)
  second = red_page(journal, first.cursor, 9)
  expect second.changes == [:added(3, 30)]
  expect red_page(journal, second.cursor, 9).changes == [:removed(1), :removed(3)]
}

test "an unsent item that leaves the view between pages doesn't bring its new value" {
  var journal = three_red()
  first = red_page(journal, start, 2)
  journal.put(3, :red, 31)
  journal.put(3, :blue, 98)
  journal.put(3, :blue, 99)
  expect red_page(journal, first.cursor, 9).changes == [:added(3, 31)]
}

test "an item that's erased between pages is removed if it was sent, and else never mentioned" {
  var journal = three_red(history_limit: 4)
  first = red_page(journal, start, 1)
  if each(false, true) { expect journal.remove(1) and journal.remove(3) }
  for key in [1, 3] { _ = journal.erase(key) }

  second = red_page(journal, first.cursor, 9)
  expect second.changes == [:removed(1), :added(2, 20)]
  expect red_page(journal, second.cursor, 9) is Batch { changes: [], has_more: false, .. }
}

test "the removals of erased items are paged too" {
  var journal = three_red()
  first = red_page(journal, start, 2)
  expect journal.erase(2) and journal.erase(1)
  journal.put(1, :red, 11)

  var cursor = first.cursor
  for change in [Change<Int, Int>.removed(2), :removed(1), :added(3, 30), :added(1, 11)] {
    page = red_page(journal, cursor, 1)
    expect page.changes == [change] and page.has_more == (change != :added(1, 11))
    cursor = page.cursor
  }
}

test "a client that's paging isn't held up by an erasure before every page" {
  var journal = Numbers.new(100)
  for key in 0..20 { journal.put(key, :red, key) }

  var cursor = red_page(journal, start, 2).cursor
  for key in 2..19 {
    expect journal.erase(key - 2)
    page = red_page(journal, cursor, 2)
    expect page.changes == [:removed(key - 2), :added(key, key)]
    cursor = page.cursor
  }
}

test "only an erasure that drops a value is recorded" {
  var journal = three_red(history_limit: 9)
  expect journal.erase(1) and journal.remove(2) and not journal.erase(2)
  expect journal.history.size == 3

  for key in [1, 2, 4] { expect not journal.erase(key) }
  expect journal.history.size == 3 and journal.version == 6 and not journal.timelines.has(4)
}

test "a write that changes nothing isn't recorded" {
  var journal = three_red()
  journal.put(1, :red, 10)
  expect not journal.remove(4)
  expect journal.version == 3
}

test "edits don't make the log grow" {
  var journal = three_red()
  for value in 0..1000 { journal.put(1, :red, value) }
  expect journal.log.size == 4
}

test "a cursor is answered until one removal more than the limit has happened" {
  var journal = three_red(history_limit: 2)
  cursor = red_page(journal, start, 9).cursor
  expect journal.remove(1)
  journal.put(2, :blue, 20)
  expect red_page(journal, cursor, 9).changes == [:removed(1), :removed(2)]
  expect journal.remove(3)
  expect journal.read_page(cursor, only_red, 9) is none
}

test "additions and edits never expire a cursor, even with no history" {
  var journal = three_red(history_limit: 0)
  cursor = red_page(journal, start, 9).cursor
  for value in 0..1000 { journal.put(1, :red, value) }
  journal.put(4, :red, 40)
  expect red_page(journal, cursor, 9).changes == [:updated(1, 999), :added(4, 40)]
}

test "a first sync isn't held back by what was forgotten before it began" {
  var journal = three_red(history_limit: 0)
  expect journal.remove(2)
  first = red_page(journal, start, 1)
  expect first.changes + red_page(journal, first.cursor, 1).changes
    == [:added(1, 10), :added(3, 30)]
}

test "a cursor can expire between pages" {
  var journal = three_red(history_limit: 0)
  first = red_page(journal, start, 1)
  expect journal.remove(1)
  expect journal.read_page(first.cursor, only_red, 9) is none
}

test "a change of filter is paged like any other round, and needs the earlier cursor's history" {
  var journal = three_red(history_limit: 1)
  journal.put(4, :green, 40)
  earlier = Earlier { filter: only_red, cursor: red_page(journal, start, 9).cursor }
  expect journal.remove(2)

  first = journal.read_page(start, not_blue, 1, earlier) else panic("one removal is remembered")
  expect first.changes == [:added(4, 40)] and first.has_more
  expect journal.read_page(first.cursor, not_blue, 1, earlier)
    is some(Batch { changes: [:removed(2)], has_more: false, .. })

  expect journal.remove(3)
  expect journal.read_page(first.cursor, not_blue, 1, earlier) is none
}

test "forgotten keys leave nothing behind" {
  var journal = Numbers.new(5)
  for key in 0..1000 {
    journal.put(key, :red, 0)
    journal.put(key, :blue, 0)
    journal.put(key, :blue, 1)
    expect journal.remove(key)
  }

  expect journal.history.size == 5 and journal.timelines.size == 3 and journal.log.size == 8
}

test "erased keys leave nothing behind once they're forgotten" {
  var journal = Numbers.new(2)
  for key in 0..1000 {
    journal.put(key, :red, 0)
    if key % 2 == 1 { expect journal.remove(key) }
    _ = journal.erase(key)
  }

  expect journal.history.size == 2 and journal.timelines.size == 1 and journal.log.size == 3
}

test "erasures are refused if they don't fit the journal" {
  var journal = three_red()
  erased = Erased { labels: Color.red, version: 3 }
  expect not journal.restore_erasures(Erasures { states: [(each<Version>(0, 1, 4), erased)] })
}

type Client { filter: Colors, cursor: Cursor = start, held: Map<Int, Int> = Map() }

// Reads and applies one page, and returns its changes. If it has to start over, it returns none.
fn Client.read(
  edit self,
  journal: Numbers,
  model: Model,
  page_size: PageSize,
) -> List<Change<Int, Int>>? {
  answer = journal.read_page(@cursor, @filter, page_size)
  expect (answer is not none) == model.covers(@cursor)
  batch = answer else {
    self = Client { filter: @filter }
    return none
  }

  expect batch.changes.size <= page_size
  model.check_page(batch.changes, @cursor, @filter)
  apply_strictly(edit @held, batch.changes)
  @cursor = batch.cursor
  expect batch.has_more == (@cursor.at < model.version())
  if not batch.has_more { expect @held == model.current_values(@filter) }

  batch.changes
}

// Reads to the end with no writes in between.
fn Client.catch_up(edit self, journal: Numbers, model: Model, page_size: PageSize) {
  before = @cursor
  var changes = @read(journal, model, page_size) else return
  var pages = 1
  while @cursor.at < journal.version {
    changes.append(@read(journal, model, page_size) else panic("nothing was written since"))
    pages += 1
    expect pages <= 2 * key_count
  }

  if before.at == before.to {
    expected = model.net_changes(before, @filter)
    expect Set.of(changes) == expected and changes.size == expected.size
    expect pages == max(1, expected.size.ceil_div(page_size))
  }
}

fn Journal.remembered_values<K, Labels, V: Key>(self, key: K) -> Set<V> {
  timeline = @timelines.get(key) else return Set()
  Set.of(timeline.states.filter_map(state => state.item?.value))
}

const key_count = 6

test "clients that page while others write agree with the model" (seed: u64) {
  var rng = random.new(seed)
  history_limit = [0, 1, 3, 8, 1000][rng.below(5)]
  var journal = Numbers.new(history_limit), model = Model { history_limit }
  var clients = [Client { filter: only_red }, Client { filter: not_blue }]
  erases = rng.below(2) == 0
  for _ in 0..300 {
    key = rng.below(key_count)
    edit client = clients[rng.below(2)]
    match rng.below(12) {
      0..=5 => {
        color = model.draw_color(key, edit rng)
        value = rng.below(4)
        journal.put(key, color, value)
        model.put(key, color, value)
      }
      6 => expect journal.remove(key) == model.remove(key)
      8 if erases => expect journal.erase(key) == model.erase(key)
      7 => client.catch_up(journal, model, 1 + rng.below(3))
      else => _ = client.read(journal, model, 1 + rng.below(2))
    }

    rows = model.rows()
    expect journal.size == rows.size and journal.get(key)?.value == rows.get(key)?.value
    expect journal.remembered_values(key) == model.remembered_values(key)

    // What's kept beyond the items is at most two entries for each removal in the history.
    expect journal.history.size == min(history_limit, model.removals.size)
    expect journal.timelines.size <= rows.size + journal.history.size
    expect journal.log.size <= 2 * (rows.size + journal.history.size)
  }
}
