// Leafs through the log itself, two hours at a time.
import icons { Icon }
import ../state
import ./trace { Trace }
import ./triangle { Triangle }
import ./times { clock, time_of_day }

pub view LogCard() {
  live last_page = state.page_count - 1
  live period = "{clock(state.page.start)}–{time_of_day(state.page.end())}"

  <section class="panel log-card" id="log" aria-labelledby="log-title">
    <header>
      <hgroup>
        <h2 id="log-title">"In the log"</h2>
        <p>
          "Colored stretches are kept, and gray pieces are cut. Click to read any moment, or step "
          "a minute with ← and →, and ten seconds with ↓ and ↑."
        </p>
      </hgroup>
      <div class="pager">
        <button
          class="icon ghost"
          aria-label="Earlier"
          disabled={state.page_number == 0}
          on.click={state.turn_to(state.page_number - 1)}
        >
          <Icon name={icons.chevron_left}/>
        </button>
        <input
          type="range"
          aria-label="Page of the log"
          aria-valuetext={@period}
          min="0"
          max={@last_page}
          value={state.page_number}
          on.input={state.turn_to(value)}
        />
        <button
          class="icon ghost"
          aria-label="Later"
          disabled={state.page_number == @last_page}
          on.click={state.turn_to(state.page_number + 1)}
        >
          <Icon name={icons.chevron_right}/>
        </button>
        <output>{@period}</output>
      </div>
    </header>
    <div class="log-body">
      <div><Trace/></div>
      <Triangle/>
    </div>
  </section>
}
