#!/bin/sh
# Builds programs as a user would, and checks that just those with a type that isn't written whole
# are refused.
set -euf

package=$PWD
project=$(mktemp -d)
trap 'rm -rf "$project"' EXIT
cd "$project"

cp "$package/package.stet" .
stet add "$package" sync/changes
echo "  may use Random" >>package.stet

# Someone else's package and a restricted folder, whose types mustn't pass for Stet's own.
mkdir mail
cp "$package/package.stet" mail
cat >mail/mail.stet <<'END'
pub module

pub data Domain { name: Text }

pub Domain is StandIn {
  fn stand_in(self) -> Text { @name.lower_ascii() }
  fn from_stand_in(take name: Text) -> Domain? { Domain { name } }
}
END
stet add ./mail acme/mail
mkdir post
cp mail/mail.stet post/post.stet
echo "folder post restricted" >>package.stet

cat >types.stet <<'END'
import bytes { Anywhere, Bytes }
import json { Json }
import sync/changes { Filter, Same }

pub data Access { user: Int, projects: List<Text> = [] }

pub Access is Bytes { skip projects }

pub Access is Filter {
  fn matches(self, labels: Text) -> Bool { @projects.has(labels) }
}

pub data Viewer { shows_done: Bool, blocked: List<Text> = [] }

pub Viewer is StandIn {
  fn stand_in(self) -> Bool { @shows_done }
  fn from_stand_in(take shows_done: Bool) -> Viewer? { Viewer { shows_done } }
}

pub Viewer is Filter {
  fn matches(self, labels: Text) -> Bool {
    not @blocked.has(labels) and (@shows_done or labels != "done")
  }
}

pub data Email { text: Text }

pub Email is StandIn {
  fn stand_in(self) -> Text { @text.lower_ascii() }
  fn from_stand_in(take text: Text) -> Email? { Email { text } }
}

pub data Placed { project: Text, hidden: Bool = false }

pub Placed is Bytes { skip hidden }

// A filter for any type of labels.
pub data Every<T> {}

pub Every<T> is Bytes<Anywhere>

pub Every<T: Owned + Copy + Same> is Filter {
  fn matches(self, _labels: T) -> Bool { true }
}

// A filter that holds any type.
pub data Holding<T> { held: T }

pub Holding<T: Bytes<Anywhere>> is Bytes<Anywhere>

pub Holding<T> is Filter {
  fn matches(self, _labels: Text) -> Bool { true }
}

pub type Either<T> = plain(Int) | other(Text, T)
pub type Distinct<T> = distinct T
pub type Refined<T> = List<T> where it.size < 10

pub data Wrapped<T> { held: T }

pub Wrapped<T: Copy + Owned> is StandIn {
  is_lossless = true
  fn stand_in(self) -> T { @held }
  fn from_stand_in(take held: T) -> Wrapped<T>? { Wrapped { held } }
}

pub data Upgraded<T> { held: T? }

pub Upgraded<T: Bytes<Anywhere> + Copy> is Bytes<Anywhere> {
  version = 2
  fn upgrade(take old: Holding<T>) -> Upgraded<T> { Upgraded { held: old.held } }
}

pub data Document<T> { held: T }

pub Document<T: Json> is Json

// Only its earlier version holds the type.
pub data Replaced<T> {}

pub Replaced<T: Bytes<Anywhere> + Copy> is Bytes<Anywhere> {
  version = 2
  fn upgrade(take _old: Holding<T>) -> Replaced<T> { Replaced {} }
}

// It's written as its text, which can't be looked into.
pub data Code { text: Text }

pub Code is Shown, FromText {
  fn text(self) -> Text { @text }
  fn read(text: Str) -> Code? { Code { text } }
}
END

# Each way for one type to hold another, which goes in place of the @.
holders='@ @? List<@> [@;2] (Int,@) Map<Int,@> Deque<@> SortedMap<Int,@> Box<@> Frozen<@>
  Either<@> Distinct<@> Refined<@> Wrapped<@> Upgraded<@> List<Map<Text,Deque<Either<@>?>>>'

# Builds a program that makes one use of a type. It's never run, so it needs no real values.
build() {
  case $1 in
    plain) body='_ = Collection<Int, Text, T>.new(10).changes_since(none, some_value(), 20)' ;;
    named) body='_ = Collection<Int, Text, T>.new(10).changes_for("ann", none, some_value(), 20)' ;;
    save_labels) body='_ = Collection<Int, Text, Every<T>>.new(10).save()' ;;
    save_keys) body='_ = Collection<T, Text, Every<Int>>.new(10).save()' ;;
    restore_labels) body='_ = Collection<Int, Text, Every<T>>.restore([], 10)' ;;
    restore_keys) body='_ = Collection<T, Text, Every<Int>>.restore([], 10)' ;;
    values) body='_ = Collection<Int, T, Every<Int>>.restore([], 10).save()' ;;
    unsaved) body='_ = Collection<T, T, Every<T>>.new(10).changes_for("ann", none, Every {}, 20)' ;;
    unasked) body='_ = Collection<Int, Text, T>.restore([], 10).save()' ;;
  esac

  cat >main.stet <<END
import acme/mail
import addr
import bitset
import bytes
import json
import math
import post
import random
import sorted { SortedMap, SortedSet }
import sync/changes { Collection }
import time
import uuid
import ./types { $(sed -En 's/^pub (data|type) ([A-Za-z0-9]*).*/\2,/p' types.stet | tr '\n' ' ')}

type T = $2

fn some_value() -> T { bytes.try_decode<T>([]) else panic("it's never run") }

fn main() { $body }
END
  stet build --dev main.stet -o program >log 2>&1
}

status=0

complain() {
  echo "$1"
  cat log
  status=1
}

# refused USE TYPE CULPRIT: the message has to name the culprit, and say what to do.
refused() {
  if build "$1" "$2"; then
    complain "$1 $2: it builds"
  elif ! grep -q "\.$3\` .*isn't written whole.*README" log; then
    complain "$1 $2: the message doesn't explain $3"
  fi
}

# builds USE TYPE
builds() {
  build "$1" "$2" || complain "$1 $2: it doesn't build"
}

# holding HOLDER TYPE
holding() {
  echo "Holding<$1>" | sed "s/@/$2/"
}

for use in plain named; do
  refused $use Access Access
  refused $use "Holding<List<Access>>" Access
  refused $use Viewer Viewer
done

for use in save restore; do
  refused ${use}_labels Email Email
  refused ${use}_keys Email Email
  refused ${use}_labels Placed Placed
  refused ${use}_keys Placed Placed
done

for flawed in Email Placed; do
  builds values $flawed
  builds unsaved $flawed
  builds unasked "Holding<$flawed>"
  builds restore_labels "Replaced<$flawed>"
  builds restore_keys "Replaced<$flawed>"
done

for holder in $holders; do
  builds plain "$(holding "$holder" Int)"
  refused plain "$(holding "$holder" Access)" Access
  refused plain "$(holding "$holder" Viewer)" Viewer

  builds restore_labels "$(holding "$holder" Int)"
  refused save_labels "$(holding "$holder" Placed)" Placed
  refused restore_labels "$(holding "$holder" Email)" Email
done

for holder in '@?' 'List<@>' '(Int,@)' 'Either<@>' 'Distinct<@>' 'Wrapped<@>' 'Upgraded<@>'; do
  builds restore_keys "$(holding "$holder" Int)"
  refused save_keys "$(holding "$holder" Email)" Email
done

for holder in 'Set<@>' 'Map<@,Int>'; do
  refused plain "$(holding "$holder" Email)" Email
  refused save_labels "$(holding "$holder" Email)" Email
done

refused plain "Holding<json.AsText<Document<Deque<Viewer>>>>" Viewer
refused plain "Holding<mail.Domain>" Domain
refused plain "Holding<post.Domain>" Domain
refused plain "Holding<(Replaced<Viewer>, Viewer)>" Viewer

for trusted in "Replaced<Access>" "Replaced<Viewer>" Code "json.AsText<Document<Deque<Int>>>" \
  "(time.Date, time.TimeOfDay, time.Timestamp, time.NanoDuration, uuid.Uuid, addr.Addr, i128)" \
  "(SortedSet<Int>, Heap<Int>, bitset.BitSet, math.ExactSum, random.Rng, json.RawJson, json.Tree)"
do
  builds named "Holding<$trusted>"
done

exit $status
