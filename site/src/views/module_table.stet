// Every module in a table, which begins with those that are riskiest to change.
import fields { Fields }
import extra/data_table
import ../project
import ../rules/layout { Layout }
import ../selection

data Row { name: Text, layer: Int, knot: Int?, uses: Int, used_by: Int, reach: Int }

Row is Fields

fn row_of(modules: Layout, module: Size) -> Row {
  links = modules.knots.links
  knot_size = modules.knots.size_around(module)
  Row {
    name: modules.codebase.names[module],
    layer: modules.layers[module] + 1,
    knot: if knot_size > 1 { knot_size } else { none },
    uses: links.uses[module].size,
    used_by: links.uses.count(targets => targets.has(module)),
    reach: links.affected_by(module).count(is_affected => is_affected) - 1,
  }
}

pub view ModuleTable() {
  live rows = project.module_layout.order.map(module => row_of(project.module_layout, module))
  live columns = [
    data_table.column("name", "Module"),
    data_table.column("layer", "Layer", width: 80),
    data_table.column("knot", "In a knot of", width: 110),
    data_table.column("uses", "Uses", width: 80),
    data_table.column("used_by", "Used by", width: 90),
    data_table.column("reach", "A change could reach", width: 190),
  ]
  live table =
    data_table.table(@rows, row => row.name, @columns, default_sort: "-reach", is_paged: false)

  <data_table.Table
    table={@table}
    label="Modules"
    cards={false}
    class="pin-first"
    style.max-height="100%"
  >
    view cell(row, field) {
      match field {
        "name" => <button
          class="link"
          aria-current={selection.is_chosen(row.name)}
          on.click={selection.select(row.name, row.name)}
        >
          {row.name}
        </button>
        "reach" => <span class="reach">
          <i style.width="{row.reach * 100 / @rows.size}%"></i>
        </span> <span class="figure">"{row.reach}"</span>
        else => "{@table.cell_text(row, field)}"
      }
    }
  </data_table.Table>
}
