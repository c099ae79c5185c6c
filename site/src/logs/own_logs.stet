// The files that she has open. All that the page shows of them is worked out afresh from this list,
// which is kept in the order that they were sailed, so how they were opened leaves no trace.
import unicode
import ../rules/boat { Boat, Sail, SailName, Watch, most_sails }
import ../rules/logbook { Logbook, Reading, Time }
import ../rules/season { Season }
import ../rules/terms
import ./log_file { LogFile, Refusal, read_log }

const colors: [Literal; most_sails] = [
  "sky", "orange", "green", "violet", "yellow", "pink", "blue", "brown", "lime", "orchid",
]

// A file as it came from her disk. It has no text if that couldn't be read.
pub data RawFile { name: Text, text: Text? }

pub type OwnLogs { pub readonly files: List<LogFile> }
  claim are_in_order(@files) and @files.sum(file => terms.length(file.logbook)) <= 60 * 86_400

// Each passage has some length, and is over before the next begins.
spec fn are_in_order(files: [LogFile]) -> Bool {
  every later in 0..files.size {
    terms.length(files[later].logbook) > 0 and every earlier in 0..later {
      terms.ends_before(files[earlier].logbook, files[later].logbook)
    }
  }
}

pub fn OwnLogs.new() -> OwnLogs { OwnLogs { files: [] } }

// Opens all of the files, or none of them.
pub fn OwnLogs.open(edit self, raw_files: [RawFile]) {
  claim if fails {
    identical(self, old self)
  } else {
    @files.size == old @files.size + raw_files.size
  }

  claim every file in old @files {
    any kept in @files { identical(kept, file) }
  }

  var files = copy @files
  for next in raw_files {
    text = next.text else fail Refusal {
      file: next.name,
      line: none,
      problem: "it can't be read as UTF-8 text. In a spreadsheet, save it as CSV UTF-8",
    }

    file = read_log(next.name, text, files)
    files.insert(files.partition_point(other => other.logbook.start < file.logbook.start), file)
  }

  @files = files
}

// A passage is known by its start, since two files may have one name.
pub fn OwnLogs.remove(edit self, start: Time) {
  claim identical(@files, (old @files).filter(file => file.logbook.start != start))

  @files.retain(file => file.logbook.start != start)
}

pub fn OwnLogs.boat(self) -> Boat {
  sails = @sails()
  Boat {
    sail_names: List.filled_by(sails.size, at => SailName { code: sails[at], color: colors[at] }),
    watch_names: @watches(),
  }
}

pub fn OwnLogs.season(self) -> Season {
  require @files.size > 0
  claim result.seconds() == @files.sum(file => terms.length(file.logbook))

  (sails, watches) = (@sails(), @watches())
  Season(@files.map(file => renumber(file, sails, watches)))
}

fn OwnLogs.sails(self) -> List<Text> { alphabetical(@files.flat_map(file => file.sails)) }
fn OwnLogs.watches(self) -> List<Text> { alphabetical(@files.flat_map(file => file.watches)) }

// Has each name once. Case and accents only settle a tie.
fn alphabetical(names: [Text]) -> List<Text> {
  var distinct_names = List<Text>()
  for name in names {
    if not distinct_names.has(name) { distinct_names.push(name) }
  }

  distinct_names.sorted_by(name => (plain_letters(name), copy name))
}

fn plain_letters(name: Str) -> Text {
  var letters = ""
  for letter in unicode.nfd(unicode.lower(name)).chars {
    if unicode.mark_category(letter) is none { letters.push_char(letter) }
  }

  letters
}

// A file's log, with the numbers that its sails and watches have among all of the files.
fn renumber(file: LogFile, all_sails: [Text], all_watches: [Text]) -> Logbook {
  claim result.start == file.logbook.start and result.readings.size == file.logbook.readings.size
  claim every at, reading in result.readings {
    reading?.is_filled_in == file.logbook.readings[at]?.is_filled_in
  }

  sails = file.sails.map(name => Sail(place_of(name, all_sails)))
  watches = file.watches.map(name => Watch(place_of(name, all_watches)))
  readings = file.logbook.readings.map(found => found.map(reading => Reading {
    ..reading,
    sail: sails[Int(reading.sail)],
    watch: watches[Int(reading.watch)],
  }))

  Logbook { start: file.logbook.start, readings }
}

fn place_of(name: Str, names: [Text]) -> Int { names.find(name) else panic("every name is listed") }

// Whatever was opened and removed on the way, the same files are kept in the same list.
pub proof fn the_same_files_are_kept_alike(one: OwnLogs, another: OwnLogs) {
  require are_all_in(one.files, another.files) and are_all_in(another.files, one.files)
  claim identical(one.files, another.files)

  there_is_one_order(one.files, another.files)
}

spec fn are_all_in(files: [LogFile], others: [LogFile]) -> Bool {
  every file in files {
    any other in others { identical(file, other) }
  }
}

proof fn there_is_one_order(one: [LogFile], another: [LogFile]) {
  require are_in_order(one) and are_in_order(another)
  require are_all_in(one, another) and are_all_in(another, one)
  claim identical(one, another)

  if one.size > 0 {
    // Both lists begin with the earliest passage.
    prove another.size > 0 and identical(one[0], another[0])
    there_is_one_order(one[1..], another[1..])
  }
}
