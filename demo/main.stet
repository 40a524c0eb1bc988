// A server with everyone's tasks, and a phone that keeps a copy of Ann's open ones.
import bytes { Bytes }
import changes { Change, Collection, Filter }

// What filters can see of a task. Its title is the value, so editing that uses no history.
data Labels { owner: Text, is_done: Bool = false }

data OpenTasks is Bytes { owner: Text }

OpenTasks is Filter {
  fn matches(self, labels: Labels) -> Bool { labels.owner == @owner and not labels.is_done }
}

type Tasks = Collection<Int, Text, OpenTasks>

// A real phone would save these two together after each page.
type Phone { titles: Map<Int, Text> = Map(), token: Text? = none }

fn Phone.sync(edit self, server: Tasks) {
  loop {
    match server.changes_since(@token, OpenTasks { owner: "ann" }, page_size: 2) {
      :page(page) => {
        for change in page.changes { @apply(change) }
        @token = page.token
        if not page.has_more { break }
      }
      :start_over(reason) => {
        Console.print("  start over: {reason.name}")
        self = Phone {}
      }
    }
  }

  Console.print("  the phone has: {@titles.values().sorted().join(", ")}")
}

fn Phone.apply(edit self, change: Change<Int, Text>) {
  Console.print("  {change}")
  match change {
    :added(id, title) | :updated(id, title) => @titles[id] = title
    :removed(id) => @titles.swap_remove(id)
  }
}

fn main() {
  history_limit = 3  // A real server would keep many thousands.
  var server = Tasks.new(history_limit), phone = Phone {}

  Console.print("The first sync")
  server.put(1, Labels { owner: "ann" }, "buy milk")
  server.put(2, Labels { owner: "ann" }, "call Bo")
  server.put(3, Labels { owner: "ann" }, "pay rent")
  server.put(4, Labels { owner: "bo" }, "fix bike")
  phone.sync(server)

  Console.print("Minutes later")
  server.put(1, Labels { owner: "ann" }, "buy oat milk")
  server.put(2, Labels { owner: "ann", is_done: true }, "call Bo")
  server.put(5, Labels { owner: "ann" }, "a mistake")
  server.remove(5)
  server.remove(4)
  phone.sync(server)

  Console.print("Months later")
  server.remove(3)
  for id in 6..10 {
    server.put(id, Labels { owner: "bo" }, "a chore")
    server.remove(id)
  }

  phone.sync(server)
}
