// `stet accept` wrote this. Don't edit it (stet doc SCHEMAS).
stet 55
program src/main.stet
holds 3d4715b7efbd4930 sorted/sorted.SortedMap<sync/changes/view.Version,./src/main.Id> in bytes

type ./from_deps/sync_changes/changes.Unversioned<./src/main.Id,./src/main.Labels,./src/main.Task> in bytes by std/format.Coded<std/bytes.Format<std/bytes.Anywhere>>
  sum -	7d6795703525129612ec6f6792fdacf8 read
  step 1 9a3aef51	-	8a9cf88c32dc9d7c	new

type ./from_deps/sync_changes/filters.Versioned<./src/main.InProjects> in bytes by std/format.Coded<std/bytes.Format<std/bytes.Anywhere>>
  sum -	adb30cb8a9728d54b9c994b3fe910e97 read
  step 1 9a3aef51	-	753505cbd7ae913d	new

type ./from_deps/sync_changes/journal.Erasures<./src/main.Labels> in bytes by std/format.Coded<std/bytes.Format<std/bytes.Anywhere>>
  sum -	bc62d5041c93c0f92e647953c8a8138f read
  step 1 9a3aef51	-	cc1bfbff6576957d	new

type ./from_deps/sync_changes/journal.Journal<./src/main.Id,./src/main.Labels,./src/main.Task> in bytes by std/format.Coded<std/bytes.Format<std/bytes.Anywhere>>
  sum -	f9cad0d9af9c808a9bafb2451040cf29 read
  step 1 9a3aef51	-	8455bf6fb6df5419	new

type ./from_deps/sync_changes/tokens.Signer in bytes by std/format.Coded<std/bytes.Format<std/bytes.Anywhere>>
  sum -	e1d97a53262ec9206a54582f8cde983e read
  step 1 9a3aef51	-	a0be30e7b376ece7	new

type ./src/main.Id in bytes by std/format.Coded<std/bytes.Format<std/bytes.Anywhere>>
  sum -	7f86e2cdcc540db8378402cbbdda75a7
  step 1 9a3aef51	-	8d91627966e6a110	new

type ./src/main.InProjects in bytes by std/format.Coded<std/bytes.Format<std/bytes.Anywhere>>
  sum -	a21aaddfb8e3c0581e8e9bbab99caefb
  step 1 9a3aef51	-	48d4bc8629360a25	new

type ./src/main.Labels in bytes by std/format.Coded<std/bytes.Format<std/bytes.Anywhere>>
  sum -	7271a33c6ccfc881ba2574fcf991b36c
  step 1 9a3aef51	-	b81c51a2b76afbe5	new

type ./src/main.Task in bytes by std/format.Coded<std/bytes.Format<std/bytes.Anywhere>>
  sum -	442e92975a3f8ab96e7e05ac261f5fe6
  step 1 9a3aef51	-	ee79092b6630b697	new

copy from_deps/sync_changes/changes.stet	import
  import bytes { Anywhere, Bytes }
  import ./journal { Journal }
  import ./same

copy from_deps/sync_changes/changes.stet	Same
  pub trait Same = same.Same

copy from_deps/sync_changes/changes.stet	Unversioned
  type Unversioned<K: Key + Owned + Copy, Labels: Owned + Copy + Same, V: Owned + Copy + Same> =
    distinct Journal<K, Labels, V>

copy from_deps/sync_changes/changes.stet	Unversioned is Bytes < Anywhere >
  Unversioned<K: Bytes<Anywhere>, Labels: Bytes<Anywhere>, V: Bytes<Anywhere>> is Bytes<Anywhere>

copy from_deps/sync_changes/filters.stet	import
  import bytes { Anywhere, Bytes }

copy from_deps/sync_changes/filters.stet	Versioned
  type Versioned<F> = distinct F

copy from_deps/sync_changes/filters.stet	Versioned is Bytes < Anywhere >
  Versioned<F: Bytes<Anywhere>> is Bytes<Anywhere> { is_saved = true }

copy from_deps/sync_changes/journal.stet	import
  import bytes { Anywhere, Bytes }
  import sorted { SortedMap }
  import ./same { Same }
  import ./timeline { Erased, Timeline }
  import ./view { Version }

copy from_deps/sync_changes/journal.stet	Journal
  pub type Journal<K: Key + Owned + Copy, Labels: Owned + Copy + Same, V: Owned + Copy + Same> {
    timelines: Map<K, Timeline<Labels, V>>,

    log: SortedMap<Version, K>,

    history: Deque<Version>,
    pub readonly history_limit: Size,

    pub readonly horizon: Version,
    pub readonly version: Version,
    pub readonly size: Size,

    last_erasure: Version = 0,
  }

copy from_deps/sync_changes/journal.stet	Journal is Bytes < Anywhere >
  pub Journal<K: Bytes<Anywhere>, Labels: Bytes<Anywhere>, V: Bytes<Anywhere>> is Bytes<Anywhere> {
    is_saved = true
    skip last_erasure
  }

copy from_deps/sync_changes/journal.stet	Erasures
  pub data Erasures<Labels: Owned> { states: List<(Version, Erased<Labels>)> }

copy from_deps/sync_changes/journal.stet	Erasures is Bytes < Anywhere >
  pub Erasures<Labels: Bytes<Anywhere>> is Bytes<Anywhere> { is_saved = true }

copy from_deps/sync_changes/same.stet	import
  import json { RawJson }
  import sorted { SortedMap }
  import type_parts { Array }

copy from_deps/sync_changes/same.stet	Same
  pub trait Same: Equal reads { is_same(self, other: Self) -> Bool uses nothing }

copy from_deps/sync_changes/same.stet	F64 is Same
  F64 is Same {
    fn is_same(self, other: Self) -> Bool { @bits() == other.bits() }
  }

copy from_deps/sync_changes/same.stet	F32 is Same
  F32 is Same {
    fn is_same(self, other: Self) -> Bool { @bits() == other.bits() }
  }

copy from_deps/sync_changes/same.stet	RawJson is Same
  RawJson is Same {
    fn is_same(self, other: Self) -> Bool { self == other or @json() == other.json() }
  }

copy from_deps/sync_changes/same.stet	List is Same
  List<T: Same> is Same {
    fn is_same(self, other: Self) -> Bool { are_same(self, other) }
  }

copy from_deps/sync_changes/same.stet	Array is Same
  Array<T: Same, n> is Same {
    fn is_same(self, other: Self) -> Bool { are_same(self, other) }
  }

copy from_deps/sync_changes/same.stet	are_same
  fn are_same<T: Same>(items: [T], others: [T]) -> Bool {
    items.size == others.size and every i in 0..items.size { items[i].is_same(others[i]) }
  }

copy from_deps/sync_changes/same.stet	Deque is Same
  Deque<T: Same> is Same {
    fn is_same(self, other: Self) -> Bool {
      @size == other.size and every i in 0..@size { self[i].is_same(other[i]) }
    }
  }

copy from_deps/sync_changes/same.stet	Set is Same
  Set<K: Key + Same> is Same {
    fn is_same(self, other: Self) -> Bool {
      @size == other.size and every i in 0..@size { @key_at(i).is_same(other.key_at(i)) }
    }
  }

copy from_deps/sync_changes/same.stet	Map is Same
  Map<K: Key + Same, V: Same> is Same {
    fn is_same(self, other: Self) -> Bool {
      @size == other.size and every i in 0..@size {
        @key_at(i).is_same(other.key_at(i)) and @value_at(i).is_same(other.value_at(i))
      }
    }
  }

copy from_deps/sync_changes/same.stet	SortedMap is Same
  SortedMap<K, V: Same> is Same {
    fn is_same(self, other: Self) -> Bool {
      @size == other.size
        and @iter().all((key, value) => other.get(key) is some(theirs) and value.is_same(theirs))
    }
  }

copy from_deps/sync_changes/same.stet	every record of Same is Same
  every record of Same is Same {
    fn is_same(self, other: Self) -> Bool {
      for part in Self {
        if not self[part].is_same(other[part]) { return false }
      }

      true
    }
  }

copy from_deps/sync_changes/same.stet	every wrapper of Same is Same
  every wrapper of Same is Same {
    fn is_same(self, other: Self) -> Bool {
      for part in Self {
        if not self[part].is_same(other[part]) { return false }
      }

      true
    }
  }

copy from_deps/sync_changes/same.stet	every variant of Same is Same
  every variant of Same is Same {
    fn is_same(self, other: Self) -> Bool {
      match self {
        for case(values) => {
          case(others) = other else return false
          for part in case {
            if not values[part].is_same(others[part]) { return false }
          }

          true
        }
      }
    }
  }

copy from_deps/sync_changes/same.stet	every other type is Same
  every other type is Same {
    fn is_same(self, other: Self) -> Bool { self == other }
  }

copy from_deps/sync_changes/timeline.stet	import
  import bytes { Anywhere, Bytes }
  import ./same { Same }
  import ./view { Version }

copy from_deps/sync_changes/timeline.stet	Item
  pub data Item<Labels: Owned, V: Owned> { labels: Labels, value: V }

copy from_deps/sync_changes/timeline.stet	Erased
  pub data Erased<Labels: Owned> { labels: Labels, version: Version }

copy from_deps/sync_changes/timeline.stet	State
  pub data State<Labels: Owned, V: Owned> {
    since: Version,
    item: Item<Labels, V>?,
    erased: Box<Erased<Labels>>? = none,
  }

copy from_deps/sync_changes/timeline.stet	State is Bytes < Anywhere >
  pub State<Labels: Bytes<Anywhere>, V: Bytes<Anywhere>> is Bytes<Anywhere> { skip erased }

copy from_deps/sync_changes/timeline.stet	Timeline
  pub type Timeline<Labels: Owned + Copy + Same, V: Owned + Copy> {
    pub readonly states: Deque<State<Labels, V>>,
    pub readonly written: Version,
    peak: Size = 0,
  }

copy from_deps/sync_changes/timeline.stet	Timeline is Bytes < Anywhere >
  pub Timeline<Labels: Bytes<Anywhere>, V: Bytes<Anywhere>> is Bytes<Anywhere> { skip peak }

copy from_deps/sync_changes/tokens.stet	import
  import bytes { Bytes }
  import ./view { Version }

copy from_deps/sync_changes/tokens.stet	Epoch
  data Epoch { first_version: Version, secret: List<u8> }

copy from_deps/sync_changes/tokens.stet	Signer
  pub type Signer { epochs: List<Epoch> }

copy from_deps/sync_changes/tokens.stet	Signer is Bytes
  pub Signer is Bytes

copy from_deps/sync_changes/view.stet	Version
  pub type Version = Int where it >= 0

copy src/main.stet	import
  import bytes { Bytes }

copy src/main.stet	InProjects
  data InProjects is Bytes { projects: List<Text> }

copy src/main.stet	Labels
  data Labels is Bytes { project: Text }

copy src/main.stet	Task
  data Task is Bytes { title: Text }

copy src/main.stet	Id
  data Id is Bytes { n: Int }
