// Says what goes in one of her files, and offers an example.
import icons { Icon }
import ../logs/example_file { example_file }
import ../logs/log_file {
  Column, awa_bounds, heading_bounds, longest_sail, longest_watch, most_days, speed_bounds,
  wave_bounds,
}
import ../rules/boat { most_sails, most_watches }
import ../rules/dropouts { longest_dropout }

fn meaning(column: Column) -> Text {
  match column {
    :time => "The ship's clock, as 2027-03-01 09:50:00, on a multiple of ten seconds, and later than the row before"
    :heading => "{heading_bounds.in_words()} degrees"
    :boat_speed => "{speed_bounds.in_words()} knots"
    :aws => "Apparent wind speed, {speed_bounds.in_words()} knots"
    :awa => "Apparent wind angle, {awa_bounds.in_words()} degrees, negative to port"
    :waves => "{wave_bounds.in_words()} meters"
    :sail => "Your name for the sail, of up to {longest_sail} characters"
    :watch => "Your name for the watch, of up to {longest_watch} characters"
  }
}

fn download_example() {
  Files.download(Files.from_bytes("worked-example.csv", "text/csv", example_file().bytes))
}

pub view FileGuide() {
  <details class="file-guide">
    <summary>"What goes in a file, with an example"</summary>
    <p>
      "Save each passage from a spreadsheet as CSV UTF-8, with commas between its cells. Its header "
      "names these columns in any order, and others are ignored."
    </p>
    <dl>
      for column in Column.all {
        <dt><code>{column.name}</code></dt>
        <dd>{meaning(column)}</dd>
      }
    </dl>
    <p>
      "A passage has a row every ten seconds. Between two whole rows, a run of up to "
      "{longest_dropout} that are missing, or have an empty value other than their time, is a "
      "dropout, and is filled in from the row before it. A longer run is a gap, all of it, and so "
      "is any run at a passage's start or end. A dropout also stays a gap, wherever it lies, if "
      "its own rows record a turn or a sail change."
    </p>
    <p>
      "Your files may together have {most_sails} sails, {most_watches} watches and {most_days} days "
      "of passages, and no two may overlap in time."
    </p>
    <button class="small" on.click={download_example()}>
      <Icon name={icons.download}/>
      "Download the worked example"
    </button>
  </details>
}
