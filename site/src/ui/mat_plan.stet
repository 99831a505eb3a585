// The best layout of mats for the whole site, which the coordinator can take or leave.
import fields
import icons { Icon }
import extra/data_table
import widgets/dialog { Dialog }
import ../map/move_map { MoveMap }
import ../rules/cover { easy_reach }
import ../rules/ground { stock_of_mats }
import ../rules/site { Area, Path }
import ../rules/routes { length }
import ../sim/proposal { Drawback, Proposal, people_with_no_toilet }
import ../state
import ./warnings { Warnings }
import ./words { nearest_text, path_names, unit_name }

pub view PlanButton() {
  <button
    class="plan-button"
    disabled={state.festival.is_over()}
    on.click={state.show_dialog(:plan)}
  >
    <Icon name={icons.map}/>"Plan the mats"
  </button>
}

pub view MatPlan() {
  var proposal = Proposal(state.festival, state.festival.situation().best_layout())

  <Dialog
    aria-labelledby="plan-title"
    class="mat-plan"
    class.is-a-move={@proposal.is_a_move()}
    on.close={state.close_dialog()}
  >
    <h2 id="plan-title" tabindex="-1" autofocus>
      if @proposal.is_a_move() {
        "A better layout for the mats"
      } else {
        "The mats are where they should be"
      }
    </h2>
    if @proposal.is_a_move() {
      <Move proposal={@proposal}/>
    } else {
      <p>"No other way of laying your {stock_of_mats} m would do better just now."</p>
    }
    <footer>
      <button on.click={state.close_dialog()}>"Leave them"</button>
      if @proposal.is_a_move() {
        <button class="primary" on.click={state.move_mats(@proposal.layout)}>
          "Move the mats"
        </button>
      }
    </footer>
  </Dialog>
}

view Move(proposal: Proposal) {
  live is_warned = not proposal.after.warnings().is_empty()

  for drawback in proposal.drawbacks key drawback {
    <p class="drawback alert danger">{drawback_text(drawback)}</p>
  }
  <div class="move">
    <section>
      <Order verb="Lift" paths={proposal.lifted}/>
      <Order verb="Lay" paths={proposal.laid}/>
      <MoveMap proposal={proposal}/>
    </section>
    <section>
      <Distances proposal={proposal}/>
      <p class="people">
        "People who can reach no working toilet: "
        <b>
          "{people_with_no_toilet(state.festival)} now, {people_with_no_toilet(proposal.after)} after"
        </b>
      </p>
      <h3>
        if @is_warned { "Warnings that would remain" } else { "No warning would remain" }
      </h3>
      <Warnings festival={proposal.after}/>
    </section>
  </div>
}

view Order(verb: Str, paths: [Path]) {
  <p class="order">
    <b>"{verb} "</b>
    if paths.is_empty() { "nothing" } else { "{path_names(paths)} ({length(paths)} m)" }
  </p>
}

fn drawback_text(drawback: Drawback) -> Text {
  match drawback {
    :area_flagged(area, :cut_off) => "{area.label} would lose its last toilet."
    :area_flagged(area, _) => "{area.label} would have no toilet within {easy_reach} m."
    :truck_cut_off => "The truck would be cut off from the yard."
    :truck_still_cut_off => "The truck would still be cut off from the yard."
    :visit_ends(unit) => "The truck's visit to {unit_name(unit)} would end."
  }
}

data Row { area: Text, now: Text, after: Text }
Row is fields.Fields

view Distances(proposal: Proposal) {
  live rows = Area.all.map(area => Row {
    area: area.label,
    now: nearest_text(state.festival.dispatch.nearest(area)),
    after: nearest_text(proposal.after.dispatch.nearest(area)),
  })

  live columns = [
    data_table.column("area", "Nearest open toilet", sortable: false),
    data_table.column("now", "Now", sortable: false),
    data_table.column("after", "After", sortable: false),
  ]
  live table = data_table.table(@rows, row => row.area, @columns)

  <data_table.Table table={@table} label="Distances" cards={false} class="compact">
    view cell(row, field) {
      <span class.is-changed={field == "after" and row.after != row.now}>
        {@table.cell_text(row, field)}
      </span>
    }
  </data_table.Table>
}
