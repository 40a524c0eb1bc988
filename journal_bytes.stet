// What a journal gives to a save: its own record, and a list of the erasures that this leaves out.
// save_format.stet lays those out, and says why they're apart.
part of journal

import bytes { Anywhere, Bytes }
import ./timeline { Erased }

pub Journal<K: Bytes<Anywhere>, Labels: Bytes<Anywhere>, V: Bytes<Anywhere>> is Bytes<Anywhere> {
  is_saved = true    // So that a restore can upgrade the user's records.
  skip last_erasure  // `restore_erasures` works it out again.
}

// Each erased state, and the version at which it began.
pub data Erasures<Labels: Owned> { states: List<(Version, Erased<Labels>)> }

pub Erasures<Labels: Bytes<Anywhere>> is Bytes<Anywhere> { is_saved = true }

pub fn Journal.erasures(self) -> Erasures<Labels> {
  var states = List<(Version, Erased<Labels>)>()
  for _, timeline in @timelines {
    for state in timeline.states {
      if state.erased is some(erased) { states.push((state.since, erased.value)) }
    }
  }

  Erasures { states }
}

// Puts back what the journal's record leaves out. Returns false if these aren't its erasures.
pub fn Journal.restore_erasures(edit self, take erasures: Erasures<Labels>) -> Bool {
  for (since, erased) in take erasures.states {
    @last_erasure = max(@last_erasure, erased.version)
    key = @log.get(since) else return false
    edit timeline = @timelines.get(key) else return false
    if not timeline.mark_erased(since, erased) { return false }
  }

  true
}
