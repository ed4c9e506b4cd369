// The survey, as a table of every stand.
import fields
import extra/data_table { DataTable }
import ../../share/plan { Hectares, Stand }
import ../../share/shown_forest { ShownForest }
import ../../share/wording
import ../../src/forests
import ./forest_frame { ForestFrame, OwnerName }
import ./layout { Shell }

data StandRow {
  id: Int,
  position: Text,  // The first column sorts by this, so that stand 9 comes before stand 10.
  number: Text,
  owner_id: Text,
  owner: Text,
  area: Hectares,
  trees: Text,
  neighbors: Text,
  felled: Int?,
  planned: Int?,
}

StandRow is fields.Fields

view StandsScreen(id: Text) at "/forests/{id}/stands" in Shell {
  live forest = await Server.forests.one(id)
  live columns = [
    data_table.column("position", "Stand", searchable: false, also_shows: ["number"]),
    data_table.column("owner", "Owner", filter: true),
    data_table.column("area", "Area"),
    data_table.column("trees", "Trees", filter: true),
    data_table.column(
      "neighbors",
      "Touches",
      sortable: false,
      cell_class: "wrap",
      searchable: false,
    ),
    data_table.column("felled", "Last felled"),
    data_table.column("planned", "Planned"),
  ]

  live table =
    data_table.table(rows(@forest), row => "{row.id}", @columns, default_sort: "position")
  live total = @forest.plan.area_of(@table.matching_rows().map(row => row.id))

  <ForestFrame forest={@forest} section={:stands}>
    <DataTable table={@table} label="Stands" empty="No stands have been recorded yet.">
      view cell(row, field) {
        match field {
          "position" => <a class="row-link" href={address(@forest, row.id)}>"Stand {row.number}"</a>
          "owner" => <OwnerName forest={@forest} owner_id={row.owner_id}/>
          "area" => "{row.area} ha"
          "felled" => "{year_text(row.felled)}"
          "planned" => "{year_text(row.planned)}"
          else => "{@table.cell_text(row, field)}"
        }
      }
      view buttons() {
        <span class="muted total">"{wording.hectares(@total)} in all"</span>
        if @forest.standing.is_surveyor {
          <a class="button primary" href="/forests/{id}/new-stand">"Record a stand"</a>
        }
      }
    </DataTable>
  </ForestFrame>
}

// The surveyor comes here to correct a stand, and an owner to find it on the map.
fn address(forest: ShownForest, id: Int) -> Href {
  if forest.standing.is_surveyor {
    "/forests/{forest.id}/stands/{id}"
  } else {
    "/forests/{forest.id}/plan?stand={id}"
  }
}

// The table would write a year as 2,030.
fn year_text(year: Int?) -> Text { year.map(it => "{it}") else "–" }

fn rows(forest: ShownForest) -> List<StandRow> {
  var found = List<StandRow>()
  for position, id in forest.plan.in_order(forest.plan.stands.keys()) {
    stand = forest.plan.stands[id]
    Stand { number, owner_id, area, trees, felled, .. } = stand
    neighbors = forest.plan.numbers(forest.plan.neighbors(id)).join(", ")
    owner = forest.owner_name(owner_id)
    found.push(StandRow {
      id,
      position: position.zero_pad(3),
      number,
      owner_id,
      owner,
      area,
      trees: trees.label,
      neighbors,
      felled,
      planned: stand.cut_to_come(),
    })
  }

  found
}
