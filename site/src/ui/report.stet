// The report at the end of the day, which compares it with the same day left to run by itself.
import widgets/dialog { Dialog }
import ../rules/cover { easy_reach }
import ../rules/site { Area }
import ../sim/clock { closing_time, whole_minutes }
import ../sim/festival { Festival }
import ../sim/review { tally }
import ../state
import ./timeline { Span }

fn left_alone(played: Festival) -> Festival {
  var festival = Festival(played.forecast, played.seed)
  festival.run_until(closing_time)
  festival
}

fn minutes_flagged(festival: Festival, area: Area) -> Int {
  whole_minutes(festival.diary.time_flagged(area, festival.now))
}

fn total_minutes_flagged(festival: Festival) -> Int {
  Area.all.sum(area => minutes_flagged(festival, area))
}

pub view Report() {
  var unattended = left_alone(state.festival)
  live ours = tally(state.festival.visitors.all())
  live theirs = tally(@unattended.visitors.all())

  <Dialog aria-labelledby="report-title" class="report" on.close={state.close_dialog()}>
    <h2 id="report-title">
      if @ours.gave_up == 0 {
        "Nobody had to give up"
      } else {
        "{@ours.gave_up.with_noun("person", "people")} gave up waiting"
      }
    </h2>
    <p class="muted">
      "The festival has closed, and its toilets were used {@ours.served} times. Beside your figures are those for the same crowd and the same rain, with no coordinator."
    </p>
    <dl class="stats">
      <Figure name="Gave up" ours={@ours.gave_up} theirs={@theirs.gave_up}/>
      <Figure
        name="Flagged, all areas"
        ours={total_minutes_flagged(state.festival)}
        theirs={total_minutes_flagged(@unattended)}
        unit=" min"
      />
      <Figure
        name="Longest wait"
        ours={whole_minutes(@ours.longest_wait)}
        theirs={whole_minutes(@theirs.longest_wait)}
        unit=" min"
      />
      <Figure
        name="Longest journey"
        ours={@ours.longest_journey}
        theirs={@theirs.longest_journey}
        unit=" m"
      />
    </dl>
    <div class="strips">
      <Strips title="With you" festival={state.festival}/>
      <Strips title="Left alone" festival={@unattended}/>
    </div>
    <p class="key">
      "From 14:00 to 23:00:"
      <span class="is-near">"within {easy_reach} m"</span>
      <span class="is-far">"further off"</span>
      <span class="is-cut_off">"no reachable toilet"</span>
    </p>
    <footer>
      <button autofocus on.click={state.close_dialog()}>"Look over the site"</button>
      <button class="primary" on.click={state.show_dialog(:new_day)}>"Play another day"</button>
    </footer>
  </Dialog>
}

view Figure(name: Str, ours: Int, theirs: Int, unit: Str = "") {
  <div>
    <dt>{name}</dt>
    <dd class="ours" class.success={ours < theirs} class.danger={ours > theirs}>"{ours}{unit}"</dd>
    <dd class="theirs">"{theirs}{unit} if left alone"</dd>
  </div>
}

view Strips(title: Str, festival: Festival) {
  <section>
    <h3>{title}</h3>
    for area in Area.all {
      <div class="strip" data-area={area.name}>
        <span>{area.label}</span>
        <ol class="is-near">
          for outage in festival.diary.outages(area, festival.now) key outage.from {
            <Span
              from={outage.from}
              to={outage.to}
              tip="Flagged"
              aria-label={area.label}
              class="outage is-{outage.cover.name}"
            />
          }
        </ol>
        <small>"{minutes_flagged(festival, area)} min"</small>
      </div>
    }
  </section>
}
