#!/bin/sh
# Checks that a user's program still builds if it ran `stet accept` with an earlier release of this
# package. test/accepted is the saved/ folder that this wrote. It names the package's saved types by
# their modules, so moving or renaming one would stop the user's build.
set -eu

package=$PWD
project=$(mktemp -d)
trap 'rm -rf "$project"' EXIT
cd "$project"

cp "$package/package.stet" .
stet add "$package" sync/changes
echo "  may use Random" >>package.stet

mkdir -p src saved/src
cp "$package"/test/accepted/*.saved saved
cp "$package/test/accepted/src/main.steps" saved/src

cat >src/main.stet <<'END'
import bytes { Bytes }
import sync/changes { Collection, Filter }

data InProjects is Bytes { projects: List<Text> }
data Labels is Bytes { project: Text }
data Task is Bytes { title: Text }
data Id is Bytes { n: Int }

InProjects is Filter {
  fn matches(self, labels: Labels) -> Bool { @projects.has(labels.project) }
}

type Tasks = Collection<Id, Task, InProjects>

fn main() {
  tasks = Tasks.restore(Tasks.new(10).save(), 10)
  filter = InProjects { projects: ["A"] }
  _ = tasks.changes_since(none, filter, 10)
  _ = tasks.changes_for("ann", none, filter, 10)
}
END

stet build --dev src/main.stet -o program

# Nor is there anything new to accept, which would stop the user's release.
stet accept 2>&1 | grep "already recorded"
