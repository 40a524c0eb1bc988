// Erases one key over and over, and checks that this stays quick and still drops every value.
import bytes { Bytes }
import changes { Collection, Filter }
import random

const history_limit = 100_000

data Everything is Bytes {}

Everything is Filter {
  fn matches(self, _labels: Text) -> Bool { true }
}

type Items = Collection<Int, Text, Everything>

// The last is an erasure, or a deletion in the run that it's compared with.
type Step = put_in_a | put_in_b | put_other_key | remove | drop

// Takes the steps 200,000 times, with a restart halfway. Returns none if that outlasts the limit.
fn time_of(steps: [Step], erases: Bool, limit: Duration) -> Duration? {
  var items = Items.new(history_limit)
  start = Clock.monotonic()

  // The key begins with a long history, in case the steps add none.
  for n in 0..history_limit { items.put(1, "{n}", "milk") }
  for n in 0..200_000 {
    for step in steps {
      match step {
        :put_in_a => items.put(1, "A", "milk {n}")
        :put_in_b => items.put(1, "B", "rent")
        :put_other_key => items.put(n + 2, "A", "milk")
        :drop if erases => items.erase(1)
        :remove | :drop => items.remove(1)
      }
    }

    if n == 100_000 { items = Items.restore(items.save(), history_limit) }
    if Clock.monotonic() - start > limit { return none }
  }

  Clock.monotonic() - start
}

// The limit leaves room for a busy machine. Passing over the key's history takes 100 times as long.
fn check_speed(steps: [Step]) {
  deleting = time_of(steps, erases: false, limit: 60s) else panic("deleting is slow")
  erasing = time_of(steps, erases: true, limit: deleting * 5 + 2s) else {
    Console.print("{steps}: {deleting} to delete")
    panic("erasing takes far longer than deleting")
  }

  Console.print("{steps}: {deleting} to delete, {erasing} to erase")
}

fn check_secrets_go() {
  var items = Items.new(history_limit)
  deadline = Clock.monotonic() + 10s
  for _ in 0..200_000 {
    items.put(1, "A", "milk")
    items.erase(1)
    if Clock.monotonic() > deadline { panic("200,000 erasures take over 10 s") }
  }

  items.put(1, "A", "secret-one")
  items.put(1, "B", "secret-two")
  items.remove(1)
  items = Items.restore(items.save(), history_limit)
  items.erase(1)
  if items.save().contains("secret") { panic("an erased value was saved") }
}

fn main() {
  check_speed([:drop])
  check_speed([:put_in_a, :drop])

  var rng = random.new(1)
  for _ in 0..8 {
    drawn = List.filled_by(1 + rng.below(5), _ => Step.all[rng.below(Step.all.size)])
    check_speed(drawn + [Step.drop])
  }

  check_secrets_go()
}
