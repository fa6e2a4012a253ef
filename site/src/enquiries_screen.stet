// The staff's list of enquiries. For anyone else the query is refused, and they get the error page.
import widgets/tabs
import ../../src/inbox
import ./enquiry_list { EnquiryList }
import ./team_frame { TeamFrame }

view EnquiriesScreen(
  edit is_open: Bool = true,
  edit page: Int = 1,
) at "/team/enquiries" in TeamFrame {
  live found = await Server.inbox.list(@is_open, @page)

  <title>"Enquiries"</title>
  <hgroup>
    <h1>"Enquiries"</h1>
    <p>"To add one for someone who phones or walks in, open the animal's record."</p>
  </hgroup>
  <tabs.Tabs
    id="enquiries"
    aria-label="Which enquiries"
    items={[true, false]}
    selected={@is_open}
    on.select={(@is_open, @page) = (value, 1)}
  >
    view label(is_open_tab) {
      if is_open_tab { "Open" } else { "Closed" }
    }
  </tabs.Tabs>
  <tabs.Panel id="enquiries">
    if @found.entries.is_empty() {
      <p class="empty">"There are no enquiries here."</p>
    } else {
      <div class="card stack"><EnquiryList page={@found} on.turn={@page = value}/></div>
    }
  </tabs.Panel>
}
