// Opens her own logs, and lists those that are open.
import icons { Icon }
import uploads
import ../logs/log_file { Refusal }
import ../logs/own_logs { RawFile }
import ../rules/logbook { Time, seconds_per_reading }
import ../state
import ./file_guide { FileGuide }
import ./times { passage_dates }
import ./words { duration }

var refusal: Refusal? = none

pub action open_files(files: List<File>) {
  queue if running

  if files.is_empty() { return }
  var raw_files = List<RawFile>()
  for file in files {
    text = await Files.read_text(file)
    raw_files.push(RawFile { name: Files.name(file), text })
  }

  @refusal = none
  state.open_files(raw_files) catch refused {
    @refusal = refused
    Window.scroll_into_view("own-files")
  }
}

fn remove(start: Time) {
  state.remove_file(start)
  @refusal = none
  Window.focus("open-files")
}

fn refusal_text(refused: Refusal) -> Text {
  place = if refused.line is some(line) { " at line {line}" } else { "" }
  "{refused.file} is refused{place}: {refused.problem}. Nothing was opened."
}

pub view OwnFiles() {
  <section class="panel own-files" id="own-files" aria-labelledby="own-files-title">
    <header>
      <hgroup>
        <h2 id="own-files-title">"Your own boat"</h2>
        <p>
          "Choose CSV files or drop them on the page, one for each passage. They never leave this "
          "browser, and a reload forgets them."
        </p>
      </hgroup>
      <span class="muted" role="status">
        if open_files.running { "Opening…" }
      </span>
      <uploads.FileButton
        id="open-files"
        class="primary"
        accept=".csv,text/csv"
        on.files={open_files(value)}
      >
        <Icon name={icons.folder_open}/>
        "Open logs"
      </uploads.FileButton>
    </header>
    if @refusal is some(refused) {
      <p class="alert danger" role="alert">{refusal_text(refused)}</p>
    }
    if not state.own_logs.files.is_empty() {
      <ul class="passages" aria-label="Open passages">
        for file in state.own_logs.files key file.logbook.start {
          <Passage
            name={file.name}
            start={file.logbook.start}
            readings={file.logbook.readings.size}
            seconds_filled_in={file.logbook.seconds_filled_in()}
          />
        }
      </ul>
      <p class="leveling">
        "Your speeds are leveled to the middle of each cell by our designer's predictions, which "
        "weren't made for your boat."
      </p>
    }
    <FileGuide/>
  </section>
}

view Passage(name: Str, start: Time, readings: Size, seconds_filled_in: Int) {
  <li>
    <div>
      <b>{name}</b>
      <small>
        "{passage_dates(start, start + readings)}, {duration(readings * seconds_per_reading)}"
      </small>
      if seconds_filled_in > 0 {
        <small>"{seconds_filled_in.with_commas()} s filled in"</small>
      }
    </div>
    <button class="icon ghost small" aria-label="Remove {name}" on.click={remove(start)}>
      <Icon name={icons.x}/>
    </button>
  </li>
}
