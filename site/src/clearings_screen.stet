// Every clearing to come, in one table that can be printed for a meeting.
import fields
import extra/data_table { DataTable }
import ../../share/plan { Hectares }
import ../../share/shown_forest { ShownForest }
import ../../share/wording
import ../../src/forests
import ./forest_frame { ForestFrame, OwnerName }
import ./layout { Shell }
import ./outlook { Spell }

data ClearingRow {
  years: Text,
  first_year: Int,
  stands: Text,
  owners: Text,
  owner_ids: List<Text>,
  area: Hectares,
  kind: Text,
}

ClearingRow is fields.Fields

view ClearingsScreen(id: Text) at "/forests/{id}/clearings" in Shell {
  live forest = await Server.forests.one(id)
  live rows = outlook.spells(outlook.years(@forest)).map(spell => row_for(@forest, spell))
  live columns = [
    data_table.column("years", "Years"),
    data_table.column("stands", "Stands", sortable: false, cell_class: "wrap"),
    data_table.column("owners", "Owners", cell_class: "wrap"),
    data_table.column("area", "Area"),
    data_table.column("kind", "Kind", filter: true),
  ]

  live empty = if @forest.terms is none {
    "Clearings are worked out once the owners have agreed on the terms."
  } else {
    "No stand is open, or planned to be."
  }

  live table = data_table.table(@rows, row => "{row.years} {row.stands}", @columns)

  <ForestFrame forest={@forest} section={:clearings}>
    <p class="muted">"Each row is one clearing, for as long as the same stands make it up."</p>
    <DataTable table={@table} label="Clearings" empty={@empty}>
      view cell(row, field) {
        match field {
          "years" => <a class="row-link" href="/forests/{id}/plan?year={row.first_year}">
            {row.years}
          </a>
          "owners" => <span class="names">
            for owner_id in row.owner_ids { <OwnerName forest={@forest} owner_id={owner_id}/> }
          </span>
          "area" => <Gauge forest={@forest} area={row.area}/>
          "kind" => <span
            class="badge"
            class.danger={@forest.is_over_limit(row.area)}
            class.warning={row.owner_ids.size > 1 and not @forest.is_over_limit(row.area)}
          >
            {row.kind}
          </span>
          else => "{@table.cell_text(row, field)}"
        }
      }
    </DataTable>
  </ForestFrame>
}

// An area, after a bar that's full when it reaches the limit.
view Gauge(forest: ShownForest, area: Hectares) {
  live share = min(100, 100 * area.units / (forest.terms?.largest_clearing.units else area.units))

  <span class="gauge" class.over={forest.is_over_limit(area)}>
    <span style.width="{@share}%"></span>
  </span>
  "{area} ha"
}

fn row_for(forest: ShownForest, spell: Spell) -> ClearingRow {
  Spell { first_year, last_year, stand_ids, area } = spell
  owners =
    forest.owners.filter(owner => stand_ids.any(id => forest.plan.stands[id].owner_id == owner.id))
  ClearingRow {
    years: wording.years(first_year, last_year),
    first_year,
    stands: forest.plan.numbers(stand_ids).join(" + "),
    owners: owners.map(owner => owner.name).join(", "),
    owner_ids: owners.map(owner => owner.id),
    area,
    kind: kind(forest.is_over_limit(area), owners.size, stand_ids.size),
  }
}

table kind(is_over: Bool, owner_count: Int, stand_count: Int) -> Str {
  true | _ | _ => "Over the limit"
  _    | _ | 1 => "One stand"
  _    | 1 | _ => "One owner's stands"
  _    | _ | _ => "Across owners"
}
