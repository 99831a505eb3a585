// The stock of mats, and a table of the paths that can take them.
import fields
import extra/data_table
import ../rules/ground { Ground, deepest_mud, mud_limit, stock_of_mats, takes_mats }
import ../rules/site { Path }
import ../state
import ./orders { is_repeat, toggle_mats }
import ./words { mats_order, path_condition }

data Row { path: Path, name: Text, mud: Int, condition: Text }
Row is fields.Fields

fn percent_of_deepest(mud: Int) -> Int { mud * 100 / deepest_mud }

fn row_for(ground: Ground, path: Path) -> Row {
  Row {
    path,
    name: path.label,
    mud: percent_of_deepest(ground.mud_on(path)),
    condition: path_condition(ground, path),
  }
}

pub view MatsPanel() {
  live ground = state.festival.ground()
  live rows = Path.all.filter(takes_mats).map(path => row_for(@ground, path))
  live columns = [
    data_table.column("name", "Path"),
    data_table.column("mud", "Mud", numeric: true),
    data_table.column("condition", "State"),
    data_table.column("path", "Mats", sortable: false),
  ]
  live table = data_table.table(@rows, row => "{row.path.name}", @columns, default_sort: "name")

  <p class="stock"><b>"{@ground.spare_mats()} m"</b>" of {stock_of_mats} m left to lay"</p>
  <p class="muted">
    "Mud stops wheelchairs at {percent_of_deepest(mud_limit(:wheelchair))}%, "
    "and the truck at {percent_of_deepest(mud_limit(:truck))}%. "
    "Mats keep a path open to both, though the truck never fits down a trail."
  </p>
  <data_table.Table table={@table} label="Soft paths" cards={false} class="compact soft-paths">
    view cell(row, field) { <Cell row={row} field={field}/> }
  </data_table.Table>
}

view Cell(row: Row, field: Str) {
  live has_mats = state.festival.ground().mats.has(row.path)

  match field {
    "name" => "{row.name}"
    "mud" => <span class="mud">"{row.mud}%"</span>
    "condition" => <span
      class="badge"
      class.warning={@has_mats}
      class.danger={not state.festival.ground().is_open(row.path, :wheelchair)}
    >
      {row.condition}
    </span>
    else => {
      <button
        class="small"
        aria-label={mats_order(state.festival.ground(), row.path)}
        disabled={state.festival.is_over()}
        on.click={if not is_repeat(event) { toggle_mats(row.path) }}
      >
        "{if @has_mats { "Lift" } else { "Lay" }} {row.path.metres} m"
      </button>
    }
  }
}
