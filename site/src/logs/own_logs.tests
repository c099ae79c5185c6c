import ../rules/brush { Brush }
import ../rules/ledger { Ledger }
import ./sample_files { as_text, june, lines_from, march, with_sails }

fn file(lines: [Text]) -> RawFile { RawFile { name: "log.csv", text: as_text(lines) } }

fn opened(raw_files: [RawFile]) -> OwnLogs {
  var logs = OwnLogs()
  logs.open(raw_files)
  logs
}

test "her names are in alphabetical order, whatever their case and accents" {
  expect alphabetical(["Zoe", "eve", "Émile", "Anna", "Eve", "Zoe", "ben"])
    == ["Anna", "ben", "Émile", "Eve", "eve", "Zoe"]
}

test "each stretch keeps its own file's sail and watch" {
  earliest = lines_from("2027-01-01 00:00:00", 60, values: "90,5,12,90,1,Z1,Ben")
  logs = opened([june(), earliest, march()].map(lines => file(lines)))
  names = logs.boat()
  expect logs.season().stretches.map(it => "{names.sail(it.sail).code} {names.watch(it.watch)}")
    == ["Z1 Ben", "FR0 Anna", "FR0 Anna", "MH0 Ben"]
  expect names.sail_names.map(it => it.code) == ["FR0", "MH0", "Z1"]
}

test "each of ten sails has a color of its own" {
  names = opened([file(with_sails(march(), 10))]).boat().sail_names
  expect Set.of(names.map(it => "{it.color}")).size == 10
}

test "files that are chosen together are checked against each other, and none is opened" {
  var logs = opened([file(june())])
  bad = each(file(march()), RawFile { name: "log.xlsx", text: none })
  expect logs.open([file(march()), bad]) fails Refusal { .. }
  expect logs.files == opened([file(june())]).files
}

// Of these, the first two touch, the third overlaps both, and the last has so many sails that it
// only fits beside one other.
fn sample(which: Which) -> RawFile {
  file(match which {
    0 => lines_from("2027-03-01 09:50:00", 70, values: "90,5,12,90,1,MH0,Cy")
    1 => lines_from("2027-03-01 10:01:40", 70, values: "90,6,12,90,1,FR0,Anna")
    2 => lines_from("2027-03-01 10:00:00", 70, values: "90,7,12,90,1,A1,Ben")
    else => with_sails(lines_from("2027-02-01 23:55:00", 80), 9)
  })
}

type Which = Int where 0 <= it < 4
type Step = open_one(Which) | open_two(Which, Which) | remove(Which)

fn can_be_open(which: [Which]) -> Bool {
  Set.of(which).size == which.size
    and not (which.has(2) and (which.has(0) or which.has(1)))
    and not (which.has(3) and which.size > 2)
}

test "the same files give the same season, however they were opened" (steps: List<Step>) {
  var logs = OwnLogs(), model = List<Which>()
  for step in steps {
    added: List<Which> = match step {
      :open_one(which) => [which]
      :open_two(one, another) => [one, another]
      :remove(which) => {
        logs.remove(opened([sample(which)]).files[0].logbook.start)
        model.retain(other => other != which)
        []
      }
    }

    if can_be_open(model + added) {
      logs.open(added.map(sample))
      model += added
    } else {
      expect logs.open(added.map(sample)) fails Refusal { .. }
    }
  }

  afresh = opened(model.sorted().map(sample))
  expect logs.files == afresh.files and logs.boat() == afresh.boat()
  if model.is_empty() { return }
  expect logs.season().stretches == afresh.season().stretches
  expect Ledger(logs.season(), Brush {}) == Ledger(afresh.season(), Brush {})
}
