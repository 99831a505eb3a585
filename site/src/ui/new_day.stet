// The dialog that starts the day again.
import widgets/dialog { Dialog }
import ../sim/forecast { Forecast }
import ../state

pub view NewDay() {
  var forecast = state.festival.forecast
  var has_new_crowd = false

  <Dialog aria-labelledby="new-day-title" on.close={state.close_dialog()}>
    <h2 id="new-day-title">"Start a new day"</h2>
    <form on.submit={state.start_day(@forecast, @has_new_crowd)}>
      <fieldset>
        <legend>"Forecast"</legend>
        for choice in Forecast.all {
          <label>
            <input
              type="radio"
              name="forecast"
              aria-label={choice.label}
              checked={@forecast == choice}
              on.change={@forecast = choice}
            />
            <span><b>"{choice.label}. "</b>{choice.outlook}</span>
          </label>
        }
      </fieldset>
      <label><input type="checkbox" checked={edit @has_new_crowd}/>"Bring a different crowd"</label>
      if state.festival.is_under_way() {
        <p class="warning">"This ends the day that you're playing."</p>
      }
      <footer>
        <button type="button" on.click={state.close_dialog()}>"Cancel"</button>
        <button class="primary">"Open the gates"</button>
      </footer>
    </form>
  </Dialog>
}
