import ./helpers { Color, Colors, not_blue, only_red }

fn round(from: Version, to: Version) -> Cursor { Cursor { from, at: from, to } }

// Created red at 1, edited at 2, turned green at 4, deleted at 6, created red at 8, edited at 9.
fn eventful() -> Timeline<Color, Text> {
  var timeline = Timeline<Color, Text>.new()
  timeline.begin_state(1, Item<Color, Text> { labels: :red, value: "draft" })
  timeline.overwrite(2, "first")
  timeline.begin_state(4, Item<Color, Text> { labels: :green, value: "second" })
  timeline.begin_state(6, none)
  timeline.begin_state(8, Item<Color, Text> { labels: :red, value: "draft" })
  timeline.overwrite(9, "third")
  timeline
}

test "an item that's created and edited is one addition" {
  expect eventful().net_change(7, round(0, 3), only_red) == :added(7, "first")
}

test "a new label is a removal only where it stops matching" {
  expect eventful().net_change(7, round(3, 4), only_red) == :removed(7)
  expect eventful().net_change(7, round(3, 4), not_blue) == :updated(7, "second")
}

test "an item that was in the view at neither end isn't reported" {
  expect eventful().net_change(7, round(0, 6), only_red) is none
  expect eventful().net_change(7, round(4, 6), only_red) is none
}

test "an item that's deleted and created again is one update" {
  expect eventful().net_change(7, round(2, 9), only_red) == :updated(7, "third")
}

fn left_at(filter: Colors, from: Version, at: Version, to: Version) -> Earlier<Colors> {
  Earlier { filter, cursor: Cursor { from, at, to } }
}

test "a change of filter adds what wasn't held, and removes only what was" {
  expect eventful().net_change(7, round(0, 5), not_blue, left_at(only_red, 5, 5, 5))
    == :added(7, "second")
  expect eventful().net_change(7, round(0, 5), only_red, left_at(not_blue, 5, 5, 5)) == :removed(7)
  expect eventful().net_change(7, round(0, 5), only_red, left_at(not_blue, 0, 3, 5)) is none
}

test "a client that's between pages holds what it did before, until it has read the key" {
  expect eventful().net_change(7, round(0, 9), not_blue, left_at(only_red, 3, 3, 5))
    == :updated(7, "third")
  expect eventful().net_change(7, round(0, 9), not_blue, left_at(only_red, 3, 4, 5))
    == :added(7, "third")
}

test "a change of filter only updates an item whose latest write is unread, and in its round" {
  for unread in [left_at(only_red, 8, 8, 8), left_at(only_red, 8, 8, 9)] {
    expect eventful().net_change(7, round(0, 9), not_blue, unread) == :updated(7, "third")
  }

  expect eventful().net_change(7, round(0, 9), not_blue, left_at(only_red, 9, 9, 9)) is none
  expect eventful().net_change(7, round(0, 8), not_blue, left_at(only_red, 8, 8, 8)) is none
}

test "a key is due when its last state in the round began, or else at its latest write" {
  expect eventful().due(round(0, 3)) == 1
  expect eventful().due(round(0, 7)) == 6
  expect eventful().due(round(0, 9)) == 8
  expect eventful().due(round(8, 9)) == 9
  expect eventful().due(round(1, 3)) == 9
}

test "a state is forgotten once it has ended by the horizon, and the deletion after it too" {
  var timeline = eventful()
  expect timeline.forget_oldest(3) is none
  expect timeline.forget_oldest(4) == 1 and timeline.forget_oldest(5) is none
  expect timeline.forget_oldest(6) == 4 and timeline.forget_oldest(6) == 6
  expect timeline.forget_oldest(99) is none
}

test "a timeline gives back memory as it's forgotten, and keeps its newer states" {
  var timeline = Timeline<Color, Text>.new()
  for version in 1..=100 { timeline.begin_state(version, none) }
  for version in 1..=98 {
    expect timeline.forget_oldest(98) == version
    expect timeline.peak / 4 <= timeline.states.size
  }

  expect timeline.states.map(state => state.since) == [99, 100]
}

// The same, and then erased at 10.
fn erased() -> Timeline<Color, Text> {
  var timeline = eventful()
  timeline.begin_state(10, none)
  timeline.erase_values()
  timeline
}

test "an erased item is never sent, and is removed where it was held" {
  expect eventful().has_values_fast() and not erased().has_values_fast()
  expect erased().net_change(7, round(0, each<Version>(1, 4, 9, 10)), not_blue) is none
  expect erased().net_change(7, round(3, each<Version>(4, 9, 10)), not_blue) == :removed(7)
  expect erased().net_change(7, round(4, 10), only_red) is none
}

test "a view that already leaves out an erased item doesn't lose it again" {
  expect erased().net_change(7, Cursor { ..round(3, 10), from_erased: 9 }, only_red) == :removed(7)
  expect erased().net_change(7, Cursor { ..round(3, 10), from_erased: 10 }, only_red) is none

  left = Earlier { filter: only_red, cursor: Cursor { from: 0, at: 2, to: 3, to_erased: 10 } }
  expect erased().net_change(7, round(0, 10), not_blue, left) is none
  expect erased().net_change(7, round(0, 10), not_blue, left_at(only_red, 0, 2, 3)) == :removed(7)
}

test "a second erasure only takes the newer values" {
  var timeline = erased()
  timeline.begin_state(11, Item<Color, Text> { labels: :red, value: "fresh" })
  expect timeline.net_change(7, round(9, 11), only_red) == :updated(7, "fresh")

  timeline.begin_state(12, none)
  timeline.erase_values()
  expect timeline.states.filter_map(state => state.erased?.version) == [10, 10, 10, 12]
}

test "an erased state is kept for as long as it would have been" {
  var timeline = erased()
  expect timeline.forget_oldest(3) is none and timeline.forget_oldest(4) == 1
}
