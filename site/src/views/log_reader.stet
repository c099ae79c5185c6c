// Leafs through the log itself, two hours at a time.
import icons { Icon }
import ../state { readings_per_page }
import ./trace { Trace }
import ./triangle { Triangle }
import ./words { clock, time_of_day }

// The time at which each page begins. A passage's last page may be short.
live pages = state.season.surveys.flat_map(
  survey => List.filled_by(
    survey.samples.size.ceil_div(readings_per_page),
    page => survey.logbook.start + page * readings_per_page,
  )
)

pub view LogCard() {
  live page = @pages.partition_point(first => first <= state.time) - 1
  live last_page = @pages.size - 1
  live ends = time_of_day(state.passage_start + state.page_end)
  live period = "{clock(@pages[@page], state.is_own)}–{@ends}"

  fn turn_to(page: Int) { state.read_at(@pages[page]) }

  <section class="panel log-card" id="log" aria-labelledby="log-title">
    <header>
      <hgroup>
        <h2 id="log-title">"In the log"</h2>
        <p>
          "Colored stretches are kept, and gray pieces are cut. Click to read any moment, or step "
          "a minute with ← and →, and ten seconds with ↓ and ↑."
        </p>
      </hgroup>
      <div class="pager">
        <button
          class="icon ghost"
          aria-label="Earlier"
          disabled={@page == 0}
          on.click={turn_to(@page - 1)}
        >
          <Icon name={icons.chevron_left}/>
        </button>
        <input
          type="range"
          aria-label="Page of the log"
          aria-valuetext={@period}
          min="0"
          max={@last_page}
          value={@page}
          on.input={turn_to(value)}
        />
        <button
          class="icon ghost"
          aria-label="Later"
          disabled={@page == @last_page}
          on.click={turn_to(@page + 1)}
        >
          <Icon name={icons.chevron_right}/>
        </button>
        <output>{@period}</output>
      </div>
    </header>
    <div class="log-body">
      <div><Trace/></div>
      <Triangle/>
    </div>
  </section>
}
