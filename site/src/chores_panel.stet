// The holds, profiles and enquiries that are waiting for someone.
import locale
import extra/data_table/pagination { Pagination }
import ../../share/paging { Paging }
import ../../share/pet { Face }
import ../../src/chores { Chores, DueEnquiry }
import ./pet_chip { PetChip }

pub view ChoresPanel(chores: Chores) {
  var wanted_page = 1
  live paging = Paging(chores.enquiries.size, @wanted_page)
  live enquiries = chores.enquiries[@paging.start..@paging.end]

  <div class="card stack">
    <h2>"Needs attention"</h2>
    if chores == (Chores {}) {
      <p class="muted">"Every profile is released, and no hold is due for a check."</p>
    } else {
      <ul class="list" id="chores">
        for hold in chores.holds_to_check key hold.face.id {
          due = locale.date(hold.check_on, :month_and_day)
          <Chore face={hold.face} tone="warning" label="Check hold, due {due}"/>
        }
        for face in chores.to_review {
          <Chore face={face} tone="primary" label="Ready for review"/>
        }
        for face in chores.sent_back { <Chore face={face} tone="danger" label="Sent back"/> }
        for face in chores.to_finish { <Chore face={face} tone="muted" label="Draft to finish"/> }
        for enquiry in @enquiries { <EnquiryChore enquiry={enquiry}/> }
      </ul>
      if @paging.page_count > 1 {
        <Pagination
          page={@paging.number}
          page_count={@paging.page_count}
          label="Pages of enquiries"
          on.change={@wanted_page = value}
        />
      }
    }
  </div>
}

view Chore(face: Face, tone: Literal, label: Str) {
  <li><div><PetChip face={face}/></div><span class="badge {tone}">{label}</span></li>
}

view EnquiryChore(enquiry: DueEnquiry) {
  <li>
    <div><PetChip face={enquiry.face}/><small>"From {enquiry.sender}"</small></div>
    if enquiry.have_left {
      <span class="badge warning">"Left, so tell them"</span>
    } else {
      <span class="badge primary">"New enquiry"</span>
    }
  </li>
}
