// The table that shows whether turns are being shared fairly.
import time { Date }
import extra/data_table { Column, DataTable, column }
import ../../share/tally { Tally, whole_day }
import ../../src/shares
import ../../src/shares { Mark, Share }
import ./figures
import ./pet_chip { PetChip }
import ./standing_badge { StandingBadge }
import ./team_frame { TeamFrame }

view SharesScreen() at "/team/shares" in TeamFrame {
  live page = await Server.shares.list()
  live table = data_table.table(@page.rows, row => row.face.id, columns())

  <title>"Fair shares"</title>
  <header>
    <hgroup>
      <h1>"Fair shares"</h1>
      <p class="explainer">
        "Each day's places are split equally among those who are available. For example, if there were 3 places and 12 animals, everyone's share would grow by 0.25 days. A bonded pair counts as one, and days on hold don't count."
      </p>
    </hgroup>
    <a class="button" href="/team/shares/lists">"Past lists"</a>
  </header>
  <DataTable table={@table} label="Fair shares" empty="Nobody's profile has been released yet.">
    view buttons() { <Legend/> }
    view cell(row, field) {
      match field {
        "face.name" => <PetChip face={row.face}/>
        "tally.share" => "{figures.days(row.tally.share)}"
        "behind" => <Balance tally={row.tally}/>
        "recent" => <RecentDays days={@page.recent_days} marks={row.recent}/>
        "next_turn" => <NextTurn row={row} today={@page.today}/>
        else => "{@table.cell_text(row, field)}"
      }
    }
  </DataTable>
}

fn columns() -> List<Column> {
  [
    column("face.name", "Name"),
    column("tally.days_available", "Counted", searchable: false),
    column("tally.share", "Share", searchable: false),
    column("tally.days_featured", "Featured", searchable: false),
    column("behind", "Balance", searchable: false),
    column("recent", "Last 14 days", sortable: false, searchable: false),
    column("next_turn", "Next turn", searchable: false),
  ]
}

// The bar grows left from the middle for an animal who is behind, and is full at one day.
view Balance(tally: Tally) {
  live percent = min(tally.behind().abs(), whole_day) * 50 / whole_day

  <span class="balance">
    <span class="words">{figures.balance(tally)}</span>
    <span class="track" aria-hidden="true">
      <span
        class={if tally.behind() > 0 { "behind" } else { "ahead" }}
        style.width="{@percent}%"
      ></span>
    </span>
  </span>
}

view RecentDays(days: [Date], marks: [Mark]) {
  live featured = marks.count(mark => mark is :featured)
  live counted = marks.count(mark => mark is not :not_counted)

  <span class="marks" role="img" aria-label="Featured on {@featured} of {@counted} counted days">
    for i, mark in marks key i {
      day = days.get(i) else continue
      <span class="mark {mark.name}" title="{figures.short_day(day)}: {describe(mark)}"></span>
    }
  </span>
}

view Legend() {
  <span class="row legend muted">
    for mark in Mark.all {
      <span><span class="mark {mark.name}"></span>{describe(mark)}</span>
    }
  </span>
}

table describe(mark: Mark) -> Str {
  :featured    => "Featured"
  :waited      => "Available"
  :not_counted => "Not counted"
}

view NextTurn(row: Share, today: Date) {
  match row.next_turn {
    some(day) => if day == today { <strong>"Today"</strong> } else { {figures.short_day(day)} }
    none if row.standing is :available => "Later"
    none => <StandingBadge standing={row.standing}/>
  }
}
