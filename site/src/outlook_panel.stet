// Whose turns are coming.
import ../../src/outlook { Upcoming }
import ./figures
import ./pet_chip { PetChip }

pub view OutlookPanel(days: [Upcoming]) {
  if days.is_empty() { return }
  <div class="card stack">
    <hgroup><h2>"Coming up"</h2><p>"If nobody arrives, leaves or goes on hold."</p></hgroup>
    <ul class="list" id="outlook">
      for upcoming in days {
        <li>
          <span class="muted day">{figures.short_day(upcoming.day)}</span>
          <div class="faces">
            for face in upcoming.faces { <PetChip face={face}/> }
          </div>
        </li>
      }
    </ul>
  </div>
}
