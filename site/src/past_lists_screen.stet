// The confirmed lists, newest first.
import locale
import ../../src/past_lists
import ../../src/past_lists { PastList }
import ./figures
import ./pet_chip { PetChip }
import ./team_frame { TeamFrame }

view PastListsScreen(before: Text? = none) at "/team/shares/lists" in TeamFrame {
  live page = await Server.past_lists.newest_first(before)

  <title>"Past lists"</title>
  <hgroup>
    <h1>"Past lists"</h1>
    <p>"A confirmed list never changes. A day without one counts for nobody."</p>
  </hgroup>
  if @page.lists.is_empty() { <p class="empty">"No list has been confirmed yet."</p> }
  <ul class="list" id="lists">
    for list in @page.lists { <ListRow list={list}/> }
  </ul>
  <nav class="row" aria-label="Pages">
    if before is not none { <a href="/team/shares/lists">"Newest lists"</a> }
    if @page.next is some(next) {
      <a href="/team/shares/lists?before={next}" class="end">"Older lists"</a>
    }
  </nav>
}

view ListRow(list: PastList) {
  <li>
    <div class="when">
      <strong>{locale.date(list.day, :full)}</strong>
      <small>
        "{list.available} available, for a share of {figures.days(list.share)} each. Confirmed by {list.by}."
      </small>
    </div>
    <div class="faces">
      for face in list.faces { <PetChip face={face}/> }
    </div>
  </li>
}
