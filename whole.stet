// Stops the build of a program that relies on a type's bytes, if they may leave something out.
//
// A token knows a filter by its bytes alone, and a save has nothing else of a key or labels. No
// test at run time can find what isn't in them, since two values that differ only there are written
// alike.
import bytes { Anywhere, Bytes }
import format { Declared, Layout, Written }

// Dates, queues and some more of Stet's own types don't declare their stand-ins lossless, and a
// user can't do it for them. Their full names begin with these, which Stet keeps for its own code.
// They have to be listed, since a user's restricted folder has names like "mail/mail.Email".
const stets_own = [
  "std/", "client/", "extra/", "server/", "math/math.", "random/random.", "sorted/sorted.",
]

// Naming this refuses a filter that isn't written whole.
pub const check_filter<F: Bytes<Anywhere>>: () =
  check(bytes.layout<F, Anywhere>, harm: "a token couldn't tell a change of this filter")

// Naming this refuses keys or labels that aren't.
pub const check_saved<K: Bytes<Anywhere>, Labels: Bytes<Anywhere>>: () = {
  check(bytes.layout<K, Anywhere>, harm: "a restore could alter these keys")
  check(bytes.layout<Labels, Anywhere>, harm: "a restore could alter these labels")
}

fn check(layout: Layout, harm: Str) fails Refused {
  var seen = Set<Int>()
  check_written(layout.root, layout, edit seen, harm)
}

// This follows what's written today, since `layout.types` also has the earlier versions.
// allow(may-not-terminate): It enters each declared type once, and only while a program is built.
fn check_written(written: Written, layout: Layout, edit seen: Set<Int>, harm: Str) fails Refused {
  match written {
    :named(position) => if seen.add(position) {
      declared = layout.types[position]
      is_trusted = stets_own.any(prefix => declared.full_name.starts_with(prefix))
      if not is_trusted { check_declared(declared, harm) }
      for part in declared.laid.parts() { check_written(part, layout, edit seen, harm) }
    }
    :json_text(inner) => check(inner, harm)
    else => for part in written.parts() { check_written(part, layout, edit seen, harm) }
  }
}

fn check_declared(declared: Declared, harm: Str) fails Refused {
  (flaw, remedy) = match declared.laid {
    :record(record) if record.skipped is [field, ..] =>
      ("skips `{field}`", "Write that field too, or take it out of the type.")
    :stand_in(_, is_lossless) if not is_lossless => (
      "has a stand-in that isn't declared lossless",
      "Have its stand-in hold all of the value unchanged, and then say `is_lossless = true` there.",
    )
    else => return
  }

  fail Refused {
    message: "`{declared.full_name.trim_prefix("./")}` {flaw}, so it isn't written whole, and "
      + "{harm}. {remedy} If it's already in use, see \"Types that are written whole\" in the "
      + "changes package's README.md.",
  }
}
