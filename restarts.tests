// Compares the public Collection with the model, on drawn runs that mix writes, paging and restores
// of new and old saves, and for named clients, changes of filter.
import bytes
import codec
import random
import ./changes { Collection, PageSize }
import ./helpers { Color, Colors, apply_strictly, not_blue, only_red, page_in }
import ./model { Model }
import ./tokens { Bookmark }
import ./view { Cursor, Version, start }

type Numbers = Collection<Int, Int, Colors>

const key_count = 6
const history_limits: [Size; 5] = [0, 1, 3, 8, 1000]

// `authors` has the run of the server that wrote each version. It tells a write that was lost from
// the one that later took its number.
type Server { numbers: Numbers, model: Model, erases: Bool, authors: List<Int> = [0], run: Int = 0 }

fn Server.new(history_limit: Size, edit rng: random.Rng) -> Server {
  erases = rng.below(2) == 0
  Server { numbers: Numbers.new(history_limit), model: Model { history_limit }, erases }
}

data Save { bytes: List<u8>, model: Model, authors: List<Int> }

fn Server.write(edit self, edit rng: random.Rng) {
  key = rng.below(key_count)
  if @erases and rng.below(5) == 0 {
    expect @numbers.erase(key) == @model.erase(key)
  } else if rng.below(6) == 0 {
    expect @numbers.remove(key) == @model.remove(key)
  } else {
    // A value's tens are its color, so a client can tell if it's from outside its filter.
    color = @model.draw_color(key, edit rng)
    value = 10 * Int(color) + rng.below(3)
    @numbers.put(key, color, value)
    @model.put(key, color, value)
  }

  @authors.grow_to(@model.copies.size, @run)
}

fn Server.save(self) -> Save {
  Save { bytes: @numbers.save(), model: @model, authors: @authors }
}

fn Server.restart(edit self, save: Save, history_limit: Size) {
  numbers = Numbers.restore(save.bytes, history_limit)
  self = Server {
    numbers,
    model: save.model,
    erases: @erases,
    authors: save.authors,
    run: @run + 1,
  }

  @model.set_history_limit(history_limit)
}

data Client {
  filter: Colors,
  held: Map<Int, Int> = Map(),
  token: Text? = none,
  authors: List<Int> = [],  // The server's, when it issued the token.
}

// A token isn't encrypted, so its cursor can be read from behind its signature.
fn Client.cursor(self) -> Cursor {
  decoded = codec.from_base64(@token else return start) else panic("a token is base64")
  if bytes.try_decode<(Version, Version, Version, Version)>(decoded[16..])
      is some((_, from, at, to)) {
    return Cursor { from, at, to }
  }

  (_, from, at, to, from_erased, to_erased) = bytes.try_decode<(
    Version,
    Version,
    Version,
    Version,
    Version,
    Version,
  )>(decoded[16..]) else panic("a token holds four versions or six")
  Cursor { from, at, to, from_erased, to_erased }
}

// Reads and applies one page, or starts over. Returns true if there's more to read.
fn Client.read(edit self, server: Server, page_size: PageSize) -> Bool {
  saw_lost_write = server.authors.first_items(@authors.size) != @authors
  match server.numbers.changes_since(@token, @filter, page_size) {
    :page(page) => {
      expect not saw_lost_write and server.model.covers(@cursor())
      expect page.changes.size <= page_size
      server.model.check_page(page.changes, @cursor(), @filter)
      apply_strictly(edit @held, page.changes)
      expect @held.all((_, value) => @filter.wanted.any(color => Int(color) == value / 10))
      if not page.has_more { expect @held == server.model.current_values(@filter) }

      @token = page.token
      @authors = server.authors
      page.has_more
    }
    :start_over(reason) => {
      expect saw_lost_write or not server.model.covers(@cursor())
      expect reason == if saw_lost_write { :unrecognized } else { :too_old }
      self = Client { filter: @filter }
      true
    }
  }
}

// At worst, a client finishes one round and then reads another, a key at a time.
fn Client.catch_up(edit self, server: Server, page_size: PageSize) {
  var pages = 1
  while @read(server, page_size) {
    pages += 1
    expect pages <= 2 * key_count
  }
}

test "clients agree with the model across restores of new and old saves" (seed: u64) {
  var rng = random.new(seed)
  history_limit = history_limits[rng.below(5)]
  var server = Server.new(history_limit, edit rng)
  var saves: List<Save> = [server.save()]
  var clients = [Client { filter: only_red }, Client { filter: not_blue }]

  // These are copies of the clients as they once were, which come back much later.
  var absent: List<Client> = [clients[0]]
  for _ in 0..200 {
    edit client = clients[rng.below(2)]
    next_limit = if rng.below(4) == 0 { history_limits[rng.below(5)] } else { history_limit }
    match rng.below(24) {
      0..=10 => server.write(edit rng)
      11 => saves.push(server.save())
      12 | 13 => server.restart(server.save(), next_limit)
      14 => {
        age = if rng.below(2) == 0 { 0 } else { rng.below(saves.size) }
        server.restart(saves[saves.size - 1 - age], next_limit)
      }
      15 => client.catch_up(server, 1 + rng.below(3))
      16 | 17 => {
        var returning = copy absent[rng.below(absent.size)]
        returning.catch_up(server, 1 + rng.below(3))
      }
      else => {
        _ = client.read(server, 1 + rng.below(2))
        absent.push(client)
      }
    }

    rows = server.model.rows()
    expect server.numbers.size() == rows.size
    expect server.numbers.keys().sorted() == rows.keys().sorted()
    for key in 0..key_count { expect server.numbers.get(key) == rows.get(key)?.value }
  }
}

// A change of filter whose pages a client is still reading.
data Changing { left_at: Cursor, version: Int, sent_anyway: Set<Int> }

data NamedClient {
  name: Text,
  filter: Colors = only_red,  // The one that its token was issued for.
  held: Map<Int, Int> = Map(),
  token: Text? = none,
  authors: List<Int> = [],
  changing: Changing? = none,
}

fn NamedClient.cursor(self) -> Cursor {
  decoded = codec.from_base64(@token else return start) else panic("a token is base64")
  bytes.try_decode<Bookmark>(decoded[16..])?.cursor else panic("a token holds a bookmark")
}

// The keys that it would be sent if it kept its filter.
fn NamedClient.keys_due(self, server: Server) -> Set<Int> {
  var keys = Set<Int>(), token = copy @token
  while server.numbers.changes_for(@name, token, @filter, 10) is :page(page) {
    keys.extend(page.changes.map(change => change.key()))
    if not page.has_more { break }
    token = page.token
  }

  keys
}

// Reads and applies one page, or starts over. Returns true if there's more to read.
fn NamedClient.read(edit self, server: Server, filter: Colors, page_size: PageSize) -> Bool {
  is_new = @token is not none and filter != @filter
  is_refused =
    server.authors.first_items(@authors.size) != @authors or (is_new and @changing is not none)
  if is_new and not is_refused {
    version = server.model.version()
    @changing = Changing { left_at: @cursor(), version, sent_anyway: @keys_due(server) }
  }

  is_covered =
    not is_refused and [@cursor(), @changing?.left_at else start].all(at => server.model.covers(at))
  match server.numbers.changes_for(@name, @token, filter, page_size) {
    :page(page) => {
      expect is_covered and page.changes.size <= page_size
      if @changing is some(changing) {
        server.model.check_change_of_filter(
          page.changes, changing.version, filter, changing.sent_anyway,
        )
      } else {
        server.model.check_page(page.changes, @cursor(), filter)
      }

      apply_strictly(edit @held, page.changes)
      if not page.has_more { expect @held == server.model.current_values(filter) }

      @filter = filter
      @token = page.token
      @authors = server.authors
      if @cursor().at == @changing?.version { @changing = none }
      page.has_more
    }
    :start_over(reason) => {
      expect not is_covered and reason == if is_refused { :unrecognized } else { :too_old }
      self = NamedClient { name: @name, filter }
      true
    }
  }
}

fn NamedClient.catch_up(edit self, server: Server, filter: Colors, page_size: PageSize) {
  var pages = 1
  while @read(server, filter, page_size) {
    pages += 1
    expect pages <= 2 * key_count
  }
}

// It may be empty, and two of them may differ only in their order.
fn draw_filter(edit rng: random.Rng) -> Colors {
  var wanted = Color.all.filter(_ => rng.below(3) > 0)
  rng.shuffle(edit wanted)
  Colors { wanted }
}

test "named clients agree with the model as their filters change, across restores" (seed: u64) {
  var rng = random.new(seed)
  history_limit = history_limits[rng.below(5)]
  var server = Server.new(history_limit, edit rng)
  var saves: List<Save> = [server.save()]
  var clients = [NamedClient { name: "ann" }, NamedClient { name: "" }]
  var absent: List<NamedClient> = [clients[0]]
  for _ in 0..200 {
    edit client = clients[rng.below(2)]
    filter = if rng.below(3) == 0 { draw_filter(edit rng) } else { copy client.filter }
    match rng.below(24) {
      0..=9 => server.write(edit rng)
      10 => saves.push(server.save())
      11 => server.restart(server.save(), history_limits[rng.below(5)])
      12 => server.restart(saves[saves.size - 1], history_limit)
      13 => client.catch_up(server, filter, 1 + rng.below(3))
      14..=16 => {
        var returning = copy absent[rng.below(absent.size)]
        returning.catch_up(server, if rng.below(2) == 0 { filter } else { returning.filter }, 1)
      }
      else => {
        _ = client.read(server, filter, 1 + rng.below(2))
        absent.push(client)
        expect server.numbers.changes_for("bo", client.token else "", client.filter, 1)
          == :start_over(:unrecognized)
      }
    }
  }
}

test "a client that keeps its filter gets the same pages, whenever it moves over" (seed: u64) {
  var rng = random.new(seed)
  history_limit = history_limits[rng.below(5)]
  var server = Server.new(history_limit, edit rng)
  var plain: Text? = none, named: Text? = none
  for _ in 0..100 {
    for _ in 0..rng.below(4) { server.write(edit rng) }
    if rng.below(10) == 0 { named = plain }

    page_size = 1 + rng.below(2)
    answer = server.numbers.changes_for("ann", named, not_blue, page_size)
    match server.numbers.changes_since(plain, not_blue, page_size) {
      :page(expected) => {
        page = page_in(answer)
        expect page.changes == expected.changes and page.has_more == expected.has_more
        plain = expected.token
        named = page.token
      }
      refusal => {
        expect answer == refusal
        plain = none
        named = none
      }
    }
  }
}
