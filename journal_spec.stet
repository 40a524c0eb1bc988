// The definitions that the claims about a journal's writes are written in. None are compiled.
part of journal

pub spec fn Journal.history_size(self) -> Int { @history.size }

// At a million writes a second, the versions last for 290,000 years. The log's size is written out,
// so that lowering the code's limit breaks the proofs.
pub spec fn Journal.has_room(self) -> Bool { @version < Int.max_value() and @log.size < 1 << 47 }

// The versions of the deletions, erasures and changes of labels that are remembered, in order.
pub spec fn Journal.remembered(self) -> [Int] { @history.items() }

// The journal remembers as many of the latest of `removals` as its limit allows. Its horizon is at
// the last one that it doesn't, or is still `horizon` if it remembers them all.
pub spec fn Journal.keeps_latest(self, removals: [Int], horizon: Int) -> Bool {
  excess = max(0, removals.size - @history_limit)
  @remembered() == removals[excess..]
    and @horizon == if excess == 0 { horizon } else { removals[excess - 1] }
}

// A write keeps the history limit, and leaves the history within it, unless it changes nothing.
pub spec fn Journal.respects_limit_of(self, before: Journal<K, Labels, V>) -> Bool {
  @history_limit == before.history_limit
    and (identical(self, before) or @history_size() <= @history_limit)
}

// A write leaves the history alone, unless it's a deletion, an erasure or a change of labels.
pub spec fn Journal.has_history_after(
  self,
  before: Journal<K, Labels, V>,
  is_removal: Bool,
) -> Bool {
  removals = if is_removal { before.remembered() + [@version] } else { before.remembered() }
  @history_limit == before.history_limit
    and @keeps_latest(removals, before.horizon)
    and if is_removal { @version == before.version + 1 }
}

pub spec fn Journal.timeline(self, key: K) -> Timeline<Labels, V> {
  @timelines.get(key) else Timeline.new()
}

pub spec fn Journal.has_values(self, key: K) -> Bool {
  @timelines.get(key) is some(timeline) and timeline.has_values()
}

pub spec fn Journal.is_valid(self) -> Bool {
  @log.is_valid()
    and @horizon <= @version
    and @last_erasure <= @version
    and (every version: Version {
      if @log.get(version) is some(key) { version <= @version and @timelines.has(key) }
    })
    and (every key, timeline in @timelines {
      is_logged(timeline, @log, key)
        and timeline.written <= @version
        and timeline.is_erased_until(@last_erasure)
    })
    and @size == @timelines.entry_list().count(entry => entry.value.current() is not none)
    and (every version in @history.items() {
      @log.get(version) is some(key) and @timeline(key).began_at(version) == version
    })
    and every i, version in @history.items() {
      @horizon < version <= @version and every j in 0..i { @history.items()[j] < version }
    }
}

// The log has this key at every version where it can be due, and at no others.
spec fn is_logged<K: Key + Owned + Copy, Labels: Owned + Copy + Same, V: Owned + Copy>(
  timeline: Timeline<Labels, V>,
  log: SortedMap<Version, K>,
  key: K,
) -> Bool {
  timeline.is_valid()
    and (timeline.states.size == 0 or log.get(timeline.written) == key)
    and (every version: Version {
      if log.get(version) == key { timeline.can_be_due(version) }
    })
    and has_states_logged(timeline, log, key)
}

// The log has this key where each of its states began, and where each was erased.
spec fn has_states_logged<K: Key + Owned + Copy, Labels: Owned + Copy + Same, V: Owned + Copy>(
  timeline: Timeline<Labels, V>,
  log: SortedMap<Version, K>,
  key: K,
) -> Bool {
  every state in timeline.states.items() {
    log.get(state.since) == key
      and if state.erased is some(erased) { log.get(erased.version) == key }
  }
}

// The log still has the entries of every other key.
spec fn keeps_others<K: Key + Owned + Copy>(
  log: SortedMap<Version, K>,
  before: SortedMap<Version, K>,
  key: K,
) -> Bool {
  every version: Version {
    if before.get(version) is some(other) and other != key { log.get(version) == other }
  }
}

// The log has gained no entries, and lost none after the horizon.
spec fn only_forgets<K: Key + Owned + Copy>(
  log: SortedMap<Version, K>,
  before: SortedMap<Version, K>,
  horizon: Int,
) -> Bool {
  every version: Version {
    identical(log.get(version), before.get(version))
      or (version <= horizon and not log.has(version))
  }
}

// This journal is `before` after at most one write, and has the same past back to its horizon.
pub spec fn Journal.continues(self, before: Journal<K, Labels, V>) -> Bool {
  before.version <= @version <= before.version + 1 and @horizon >= before.horizon and every key: K {
    @timeline(key).continues(before.timeline(key), @horizon, before.version)
  }
}

// This journal is `before` with some of its history forgotten, and nothing written.
pub spec fn Journal.keeps_views_of(self, before: Journal<K, Labels, V>) -> Bool {
  @version == before.version and @horizon >= before.horizon and every key: K {
    @timeline(key).keeps_views_of(before.timeline(key), @horizon)
      and identical(@get(key), before.get(key))
      and (@get(key) is none or @timeline(key).written == before.timeline(key).written)
  }
}

// No key remembers an item that it didn't in `before`, apart from its current one.
pub spec fn Journal.only_adds_current(self, before: Journal<K, Labels, V>) -> Bool {
  every key: K { @timeline(key).only_adds_current(before.timeline(key)) }
}

pub spec fn Journal.has_same_items(self, before: Journal<K, Labels, V>, except: K) -> Bool {
  every key: K { except == key or identical(@get(key), before.get(key)) }
}
