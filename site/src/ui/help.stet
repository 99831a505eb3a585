// The welcome on the first screen, and the fuller help behind it.
import icons { Icon }
import widgets/dialog { Dialog }
import widgets/shortcuts
import ../rules/cover { easy_reach }
import ../rules/ground { stock_of_mats }
import ../rules/schedule { due_percent }
import ../sim/clock { time_text, whole_minutes }
import ../sim/festival { clean_minutes }
import ../sim/forecast { minutes_ahead }
import ../sim/trip { patience }
import ../state
import ./keys

pub view Welcome() {
  first_shower = state.festival.forecast.rainfall().first() else return

  <section class="welcome">
    <h2>"You're today's coordinator"</h2>
    <p>
      "Keep a toilet within reach of every wheelchair user until 23:00. "
      "Rain is due at {time_text(first_shower.from)}. "
      <b>"Click a path"</b>
      " to lay mats, or "
      <b>"a toilet"</b>
      " to send the truck. Press Play when you're ready."
    </p>
  </section>
}

pub view Help() {
  <Dialog aria-labelledby="help-title" class="help" on.close={state.close_dialog()}>
    <h2 id="help-title" tabindex="-1" autofocus>"How it works"</h2>
    <div class="columns">
      <section>
        <h3>"Reach"</h3>
        <p>
          "Distances follow only the paths that are step-free and passable now. An area is flagged as soon as it has no open toilet within {easy_reach} m. "
          "People give up after waiting for {whole_minutes(patience)} minutes."
        </p>
        <h3>"Servicing"</h3>
        <p>
          "Levels are estimated from door counts, so a tank can fill sooner than it seems. A unit is due at {due_percent}%, and the truck goes first to the one whose users would have furthest to go if it closed."
        </p>
        <p>
          "Pumping shuts a unit, so the last one in reach of an area, or of anyone who's looking for a toilet, is held open. Lay mats to give them a second, or send the truck as an emergency."
        </p>
        <p>
          "With "
          <b>"Clean after pumping"</b>
          " on, each unit that's emptied stays shut for {clean_minutes} more minutes. A clean is cut short, or missed, if the unit is anyone's last in reach."
        </p>
        <h3>"Mats"</h3>
        <p>
          "You have {stock_of_mats} m. Lift them from paths that have dried, and lay them where the crowd is going next. An area is warned up to {minutes_ahead} minutes before mud leaves it with no toilet within {easy_reach} m."
        </p>
      </section>
      <section>
        <h3>"On the map"</h3>
        <Legend/>
        <h3 class="wide-only">"Keys"</h3>
        <shortcuts.Sheet commands={keys.commands} class="wide-only"/>
      </section>
    </div>
    <AboutThePlan/>
    <footer><button class="primary" on.click={state.close_dialog()}>"Got it"</button></footer>
  </Dialog>
}

view AboutThePlan() {
  <section class="about-the-plan">
    <h3>"The plan"</h3>
    <p>
      <b>"Plan the mats"</b>
      " tries every way of laying your {stock_of_mats} m, and shows you the best. Nothing moves unless you say so, and then it all moves at once. The best has the least of the first of these, and each later one breaks a tie:"
    </p>
    <ol>
      <li>"People who are looking for a toilet, and can reach no working one now."</li>
      <li>"The truck having no way to the yard, soon."</li>
      <li>"The crowd in areas that can reach no working toilet now."</li>
      <li>"The crowd in areas with no working toilet within {easy_reach} m, soon."</li>
      <li>"Due or full units that the truck can't reach, or an area can't spare, soon."</li>
      <li>"The crowd in areas that can reach fewer than two working toilets, soon."</li>
      <li>"Metres laid and lifted."</li>
    </ol>
    <p>
      "For “soon”, a bare path counts only if it's passable now and stays so for {minutes_ahead} minutes. The plan goes by the programme and the estimates, so ask again as the crowd moves and tanks fill."
    </p>
  </section>
}

view Legend() {
  <ul class="legend">
    <li><i class="dot"><Icon name={icons.map_pin}/></i>"Where an area is measured from"</li>
    <li><i class="dot"><Icon name={icons.accessibility}/></i>"Someone on their way to a toilet"</li>
    <li><i class="way"></i>"The way to the nearest open toilet"</li>
    <li><i class="drive"></i>"The truck's route"</li>
    <li><i class="mud"></i>"A path, from dry to deep in mud"</li>
    <li><i class="mat"></i>"Mats"</li>
    <li><i class="dot barred"><Icon name={icons.accessibility}/></i>"Too muddy for wheelchairs"</li>
    <li><i class="dot barred"><Icon name={icons.truck}/></i>"Too muddy for the truck"</li>
  </ul>
}
