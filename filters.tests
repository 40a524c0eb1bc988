// One filter, as the last release had it and as the next one might.
data Window is Bytes { days: u8, project: Text = "" }
data WithDefault is Bytes { days: u8, project: Text = "", has_archived: Bool = false }
data WithOptional is Bytes { days: u8, project: Text = "", owner: Text? = none }
data WithOtherField is Bytes { days: Text, project: Text = "" }
data WithoutProject { days: u8 }
data Upgraded { days: u8, project: Text = "" }

WithoutProject is Bytes { removed = ["project"] }

// Only its version tells this from a Window.
Upgraded is Bytes {
  version = 2
  fn upgrade(take old: Window) -> Upgraded { Upgraded { days: old.days, project: old.project } }
}

test "a filter reads back as itself" (window: Window, upgraded: Upgraded) {
  expect decode<Window>(encode(window)) == window
  expect decode<Upgraded>(encode(upgraded)) == upgraded
}

test "a filter isn't read by a release that would read it differently" (window: Window) {
  written = encode(window)
  expect decode<WithDefault>(written) is none and decode<WithOptional>(written) is none
  expect decode<WithOtherField>(written) is none and decode<WithoutProject>(written) is none
  expect decode<Upgraded>(written) is none
}

test "a filter isn't read after a rollback of its upgrade" (upgraded: Upgraded) {
  expect decode<Window>(encode(upgraded)) is none
}

test "an upgrade is noticed in a record inside the filter" (window: Window) {
  windows: List<Window> = [window]
  expect decode<List<Upgraded>>(encode(windows)) is none
}

type Scope = mine | project(Text)
type WiderScope = mine | project(Text) | team(Int)

Scope is Bytes
WiderScope is Bytes

test "a filter is still read if its type has changed in a way that doesn't affect it" {
  expect decode<WiderScope>(encode(Scope.project("A"))) == :project("A")
}
