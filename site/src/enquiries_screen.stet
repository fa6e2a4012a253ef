// The staff's list of enquiries. For anyone else the query is refused, and they get the error page.
import ../../src/inbox
import ./enquiry_list { EnquiryList }
import ./team_frame { TeamFrame }

view EnquiriesScreen(edit page: Int = 1) at "/team/enquiries" in TeamFrame {
  live found = await Server.inbox.list(@page)

  <title>"Enquiries"</title>
  <hgroup>
    <h1>"Enquiries"</h1>
    <p>"To add one for someone who phones or walks in, open the animal's record."</p>
  </hgroup>
  if @found.entries.is_empty() {
    <p class="empty">"There are no enquiries here."</p>
  } else {
    <div class="card stack"><EnquiryList page={@found} on.turn={@page = value}/></div>
  }
}
