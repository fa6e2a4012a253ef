// The team's table of animals.
import icons { Icon }
import extra/data_table { Column, DataTable, FilterOption, column }
import widgets/tabs
import ../../share/profile { Species }
import ../../share/status { Standing }
import ../../src/roster
import ../../src/roster { Row }
import ./pet_chip { PetChip }
import ./standing_badge { StandingBadge }
import ./team_frame { TeamFrame }

view RosterScreen(edit is_here: Bool = true) at "/team/animals" in TeamFrame {
  live rows = await Server.roster.list(@is_here)

  <title>"Animals"</title>
  <header>
    <h1>"Animals"</h1>
    <a class="button primary" href="/team/animals/new"><Icon name={icons.plus}/>"Add an animal"</a>
  </header>
  <tabs.Tabs
    id="roster"
    aria-label="Which animals"
    items={[true, false]}
    selected={@is_here}
    on.select={@is_here = value}
  >
    view label(is_current) {
      if is_current { "At the shelter" } else { "Adopted or left" }
    }
  </tabs.Tabs>
  <tabs.Panel id="roster"><RosterTable rows={@rows} key={@is_here}/></tabs.Panel>
}

view RosterTable(rows: List<Row>) {
  live table = data_table.table(rows, row => row.face.id, columns())

  <DataTable table={@table} label="Animals" empty="There's nobody here.">
    view cell(row, field) {
      match field {
        "face.name" => <PetChip face={row.face}/>
        "face.species" => "{row.face.species.label}"
        "standing" => <StandingBadge standing={row.standing}/>
        else => "{@table.cell_text(row, field)}"
      }
    }
  </DataTable>
}

fn columns() -> List<Column> {
  species = Species.all.map(it => FilterOption { value: it.name, label: it.label })
  standings = Standing.all.map(it => FilterOption { value: it.name, label: it.label })
  [
    column("face.name", "Name"),
    column("face.species", "Species", options: species),
    column("breed", "Breed", cell_class: "wide-only"),
    column("standing", "Status", options: standings, cell_class: "card-top"),
    column("review", "Profile", filter: true),
    column("partner", "Bonded with"),
    column("days_featured", "Days featured", cell_class: "wide-only"),
  ]
}
