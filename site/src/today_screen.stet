// The team's first screen, where staff confirm the day's list.
import calls
import icons { Icon }
import locale
import ../../src/account
import ../../src/chores
import ../../src/featured
import ../../src/featured { Proposal }
import ../../src/outlook
import ../../src/today
import ../../src/today { Member, Place, Today }
import ./chores_panel { ChoresPanel }
import ./figures
import ./outlook_panel { OutlookPanel }
import ./portrait { Portrait }
import ./standing_badge { StandingBadge }
import ./team_frame { TeamFrame }
import ./welcome_panel { WelcomePanel }

view TodayScreen() at "/team" in TeamFrame {
  live list = await Server.today.list()
  live to_do = await Server.chores.list()
  live coming_days = await Server.outlook.coming_days()
  live is_staff = await Server.account.is_staff()
  live is_admin = await Server.account.is_admin()

  <title>"Today"</title>
  <header>
    <hgroup><h1>"Today"</h1><p>{locale.date(@list.day, :full)}</p></hgroup>
    <a class="button" href="/team/animals/new"><Icon name={icons.plus}/>"Add an animal"</a>
  </header>
  if @is_admin { <WelcomePanel/> }
  if @list.places.is_empty() {
    <p class="empty">"Nobody is available yet. A list will be proposed as soon as someone is."</p>
  } else {
    <ListPanel list={@list} is_staff={@is_staff}/>
  }
  <div class="columns"><ChoresPanel chores={@to_do}/><OutlookPanel days={@coming_days}/></div>
}

view ListPanel(list: Today, is_staff: Bool) {
  live among = list.available.with_noun("available animal", "available animals")

  <div class="card stack day-list" class.confirmed={list.stage is :confirmed(_)}>
    <div class="row">
      match list.stage {
        :proposed(proposal) => {
          <hgroup>
            <h2>"Proposed for today"</h2>
            <p>"Furthest behind their fair share, out of {@among}."</p>
          </hgroup>
          if is_staff {
            <ConfirmButton proposal={proposal}/>
          } else {
            <span class="badge warning end">"Waiting for staff to confirm"</span>
          }
        }
        :confirmed(confirmation) => {
          <hgroup>
            <h2>"Featured today"</h2>
            <p role="status">
              "Confirmed by {confirmation.by} at {locale.time(confirmation.at)}, out of {@among}."
            </p>
          </hgroup>
          <a class="button end" href="/">"See it as a visitor"</a>
        }
      }
    </div>
    <ol class="places">
      for place in list.places { <PlaceCard place={place}/> }
    </ol>
  </div>
}

view ConfirmButton(proposal: Proposal) {
  live decision = calls.deciding_on(proposal)

  <button class="primary end" on.click={await Server.featured.confirm(@decision.seen)}>
    <Icon name={icons.check}/>"Confirm today's list"
  </button>
}

view PlaceCard(place: Place) {
  <li>
    <div class="pictures">
      for member in place.members key member.face.id { <Portrait face={member.face}/> }
    </div>
    for member in place.members key member.face.id { <MemberLine member={member}/> }
  </li>
}

view MemberLine(member: Member) {
  live tally = member.tally

  <div class="member">
    <a href="/team/animals/{member.face.id}">{member.face.name}</a>
    if member.standing is :available {
      <span class="badge">{figures.balance(@tally)}</span>
    } else {
      <StandingBadge standing={member.standing}/>
    }
    <small class="muted">
      if @tally.days_available == 0 {
        "No days counted yet"
      } else {
        "Featured {@tally.days_featured} of {@tally.days_available.with_noun("day", "days")}"
      }
    </small>
  </div>
}
