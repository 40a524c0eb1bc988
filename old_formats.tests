// Saves and tokens that this package's earlier releases wrote. Clients keep tokens for months, so
// every later release has to read them all. The tests are in the order of the releases:
//
// 1. The first release. A save has no mark and no versions, and a plain token has four numbers.
// 2. The release that began to write versions. A save begins with a mark.
// 3. The release that added named tokens.
// 4. The release that added erasures. A save may list them, a plain token may have six numbers, and
//    a named one has two more fields.
//
// The last two tests have saves whose labels weren't written whole, as those releases allowed.
import bytes { Bytes }
import codec
import ./changed_types { Price }
import ./changes { Collection, Filter, Page }
import ./helpers { Colors, last_page_in, only_red, page_in }
import ./projects { Client, Projects }
import ./whole { Email }

// Some of these saves were made in a test, so their secret is the first that any test draws. This
// uses that draw up, or a new secret couldn't be told from theirs.
fn earlier_save(text: Str) -> List<u8> {
  _ = Random.bytes(32)
  codec.from_base64(text) else panic("it's base64")
}

type Fruit = Collection<Text, Int, Colors>

// Its client holds "apple" and "cherry". The save has since deleted the one and edited the other.
const fruit_token = "t71WH_m-41OezwDAl2WIqmQCAgIC"

fn unversioned_fruit_save() -> List<u8> {
  text = "gQd+oQJtD9iQWCBPty6HmR/odIrxKyzRHN/6aaFrAWGep5bW+b4t/DidagCHU04AbiaRkpquy+bo/PpkRWFwcGxl"
    + "gv8JLT0DogKrHN6sAYKUkVCpAcAowAPgRmNoZXJyeYL/CS09BKECqxzerAKClJFQqQPAKMBoAUVhcHBsZQJGY2hl"
    + "cnJ5A0VhcHBsZQRGY2hlcnJ5CgBBAwQB3xDZYlbMo1EuASS8kOWCzuq8BPx25qaRL85ihZUPQTQ="
  earlier_save(text)
}

test "a save and a token from the first release still work" {
  fruit = Fruit.restore(unversioned_fruit_save(), 10)
  expect page_in(fruit.changes_since(fruit_token, only_red, 10)).changes
    == [:removed("apple"), :updated("cherry", 3)]
}

test "a token from the first release outlives an erasure, and a save in today's format" {
  var fruit = Fruit.restore(unversioned_fruit_save(), 10)
  fruit.erase("cherry")
  fruit = Fruit.restore(fruit.save(), 10)
  expect last_page_in(fruit.changes_since(fruit_token, only_red, 20)).changes
    == [:removed("apple"), :removed("cherry")]
}

// The first two releases each saved one item at 500 cents, and both issued this token.
const price_token = "wWOYjd0MZyx0xxi5mkHOTGQBAQEB"

fn unversioned_price_save() -> List<u8> {
  text = "gQd+oQJtD9iQWCA47fZuWNLPacQdoa34LGw1Ftyf9vucomd0cUQ0Aqe1KwCHU04AbiaRkpquy+bo/PpiAYL/CS09"
    + "AaECqxzerAGClJFQqYHMORn0AcAowGIBAQoAQAEBCQoUr8DPJZ9Sy5Afl4ugdxvjUdHXPwNFWxPKLu3LMyo="
  earlier_save(text)
}

test "a save from the first release, which has no versions, is read as today's types" {
  var saved = unversioned_price_save()
  for _ in 0..2 {
    prices = Collection<Int, Price, Colors>.restore(saved, 10)
    expect prices.get(1) == Price { amount: 500 }
    expect page_in(prices.changes_since(price_token, only_red, 10)).changes.is_empty()
    saved = prices.save()
  }
}

data TaxedPrice is Bytes { amount: Int, tax: Int = 0 }

test "a client has to start over if a field was added since a save from the first release" {
  prices = Collection<Int, TaxedPrice, Colors>.restore(unversioned_price_save(), 10)
  expect prices.changes_since(price_token, only_red, 10) == :start_over(:unrecognized)
}

fn versioned_price_save() -> List<u8> {
  text = "Y2hhbmdlcyAygQd+oQJtD9iQWCA47fZuWNLPacQdoa34LGw1Ftyf9vucomd0cUQ0Aqe1KwCHU04AbiaRkpquy+bo"
    + "/PpiAYL/CS09AaECqxzerAGClJFQqYIAAMw5Ahn0AcAowGIBAQoAQAEBDT09JnSaA+nKJ7htG4on/F7lVWs1i3It"
    + "9bLl5hNuwzM="
  earlier_save(text)
}

test "a save from the release that began to write versions still works" {
  prices = Collection<Int, Price, Colors>.restore(versioned_price_save(), 10)
  expect prices.get(1) == Price { amount: 500 }
  expect page_in(prices.changes_since(price_token, only_red, 10)).changes.is_empty()
}

test "today's release writes the same bytes for a save and a token with no erasures" {
  var prices = Collection<Int, Price, Colors>.new(10)
  prices.put(1, :red, Price { amount: 500 })
  expect prices.save() == versioned_price_save()
  expect page_in(prices.changes_since(none, only_red, 10)).token == price_token
}

// The token is from between the pages of a change from A to B.
test "a named token from the release that added them still works" {
  saved = "Y2hhbmdlcyAygQd+oQJtD9iQWCD+3YnOB5381K6PZc09MX070nOdlX5ZGNS824rIHYinaACHU04AbiaRkpquy+"
    + "bo/PpkAYL/CS09AaECqxzerAGClJFQqQpBQQKC/wktPQKhAqsc3qwCgpSRUKkUQUJkAQECAgoAQAICteT1bjP6"
    + "4KaVEpgx6hIGxtt5A3c1Mz0p0YG38JEa1nM="
  token = "lSbcWtPlnnjmyO--ARiJPITqoJavOdHm6IKWrznRRoENcmFBQYNhCrgVrUICAgJGgQ1yYUFCg2EKuBWtQgIAAQI"
  items = Collection<Int, Int, Projects>.restore(earlier_save(saved), 10)
  expect Client<Int> { name: "ann", token }.ask(items, "B")
    is :page(Page { changes: [:added(2, 20)], has_more: false, .. })
}

fn save_with_erasures() -> List<u8> {
  text = "Y2hhbmdlcyAygQd+oQJtD9iQWCA47fZuWNLPacQdoa34LGw1Ftyf9vucomd0cUQ0Aqe1KwCHU04AbiaRkpqu"
    + "y+bo/PpmAYL/CS09BKICqxzerAHgBOACgv8JLT0FogKrHN6sAuAF4AOC/wktPQOhAqsc3qwDgpSRUKlEcmVu"
    + "dEFCagEBAgIDAwQBBQIKAEIEBQUBgS09YmIBglCp5uhBQQRiAoJQqeboQUEFM6XYLNcXn6ZPdXjGHEDHmJSu"
    + "LVr38csX3IcbodMAP9I="
  earlier_save(text)
}

// Each one's client had read 1 when 1 and 2 were erased, and has since been told to remove it.
const plain_after_erasures = "CvOwryzTmygDkDRFPP9ODmYFAAIDAAU"

const named_after_erasures =
  "InKca8A8ACVtNLzf9YYNbITqoJavOdHm6OBIgQ1yYkFBQUKFYQq4Ffs2rUKB3wMABQIABQ"

test "a save and tokens from the release that added erasures still work" {
  items = Collection<Int, Text, Projects>.restore(save_with_erasures(), 10)
  (name, token) = each<(Text?, Text)>((none, plain_after_erasures), ("cy", named_after_erasures))
  var client = Client<Text> { name, token }
  expect client.sync(items, "AB") == [:added(3, "rent")]
}

test "today's release writes the same bytes for a save and tokens with erasures" {
  var items = Collection<Int, Text, Projects>.new(10)
  items.put(1, "A", "milk")
  items.put(2, "A", "secret")
  items.put(3, "B", "rent")
  var clients = [Client<Text> {}, Client<Text> { name: "cy" }]
  for edit client in clients { _ = client.read(items, "AB", 1) }
  for key in [1, 2] { items.erase(key) }
  for edit client in clients { _ = client.read(items, "AB", 1) }

  expect items.save() == save_with_erasures()
  expect clients[0].token == plain_after_erasures and clients[1].token == named_after_erasures
}

data PlacedV1 { project: Text, hidden: Bool = false }
data Placed { project: Text, hidden: Bool }

PlacedV1 is Bytes { skip hidden }

Placed is Bytes {
  version = 2
  fn upgrade(take old: PlacedV1) -> Placed { Placed { project: old.project, hidden: false } }
}

data VisibleIn is Bytes { project: Text }

VisibleIn is Filter {
  fn matches(self, labels: Placed) -> Bool { labels.project == @project and not labels.hidden }
}

// The save has 1 in A, as a PlacedV1.
test "labels can be upgraded from a version that skipped a field, and clients start over" {
  saved = "Y2hhbmdlcyAygQd+oQJtD9iQWCA6kt/lzx8fhYpbfy0pRpiidmjXuRgs19zTlmaQOyiU+ACHU04AbiaRkpqu"
    + "y+bo/PpiAYL/CS09AaECqxzerAGClJFQqURtaWxrgQN2QUFiAQEKAEABAdhSgfFvZ9SDk7xljhkzESocxta3"
    + "mX0Gcpfj6vFvNV9B"
  items = Collection<Int, Text, VisibleIn>.restore(earlier_save(saved), 10)
  filter = VisibleIn { project: "A" }
  expect items.changes_since("gr-P9I-xdbHH4ULJg6bc22QBAQEB", filter, 20)
    == :start_over(:unrecognized)
  expect last_page_in(items.changes_since(none, filter, 20)).changes == [:added(1, "milk")]
}

data Address { text: Text }

Address is Bytes {
  version = 2
  fn upgrade(take old: Email) -> Address { Address { text: old.text } }
}

data SentTo is Bytes { address: Text }

SentTo is Filter {
  fn matches(self, labels: Address) -> Bool { labels.text == @address }
}

// The save has 1 for "Ann@x.org", as an Email.
test "labels can be upgraded from a stand-in that lost something, and put again to mend them" {
  saved = "Y2hhbmdlcyAygQd+oQJtD9iQWCCKEj8g/RtNjfEs4xUwJprfXrdi/6KhO2dkh/oaM4dWMwCHU04AbiaRkpqu"
    + "y+bo/PpiAYL/CS09AaECqxzerAGClJFQqURtaWxrSWFubkB4Lm9yZ2IBAQoAQAEBsVOs2KNzzvpwrOXVuDwy"
    + "67EgRYFH4Z4dG7wl7ElUwtA="
  var items = Collection<Int, Text, SentTo>.restore(earlier_save(saved), 10)
  filter = SentTo { address: "Ann@x.org" }
  expect items.changes_since("UaWndiOWgFIp_n51OY2v3WQBAQEB", filter, 20)
    == :start_over(:unrecognized)
  expect last_page_in(items.changes_since(none, filter, 20)).changes == []

  items.put(1, Address { text: "Ann@x.org" }, "milk")
  expect last_page_in(items.changes_since(none, filter, 20)).changes == [:added(1, "milk")]
}
