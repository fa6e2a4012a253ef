// Everything that the team knows about one animal.
import icons { Icon }
import ../../src/account
import ../../src/history
import ../../src/records
import ./bond_panel { BondPanel }
import ./care_panel { CarePanel }
import ./enquiries_panel { EnquiriesPanel }
import ./history_panel { HistoryPanel }
import ./photo_picker { PhotoPicker }
import ./profile_view { ProfileText }
import ./review_panel { ReviewPanel }
import ./standing_badge { StandingBadge }
import ./team_frame { TeamFrame }
import ./turns_panel { TurnsPanel }

view RecordScreen(id: Text) at "/team/animals/{id}" in TeamFrame {
  live record = await Server.records.one(id)
  live entries = await Server.history.of(id)
  live is_staff = await Server.account.is_staff()
  live name = @record.version.pet.details.name

  <title>{@name}</title>
  <header>
    <div class="row">
      <h1>{@name}</h1>
      <StandingBadge standing={@record.standing}/>
      if @record.situation.is_reserved { <span class="badge success">"Reserved"</span> }
    </div>
    <a class="button end" href="/team/animals/{id}/edit">
      <Icon name={icons.pencil}/>"Edit profile"
    </a>
  </header>
  <div class="columns">
    <div class="wide stack">
      <ReviewPanel
        version={@record.version}
        others_revision={@record.others_revision}
        released={@record.released}
        is_staff={@is_staff}
      />
      <article class="card about">
        <PhotoPicker face={@record.version.pet.face()} others_revision={@record.others_revision}/>
        <ProfileText pet={@record.version.pet}/>
      </article>
      if @is_staff { <EnquiriesPanel record={@record}/> }
      <HistoryPanel entries={@entries}/>
    </div>
    <div class="stack">
      <CarePanel record={@record} is_staff={@is_staff}/>
      <TurnsPanel tally={@record.tally}/>
      <BondPanel record={@record} is_staff={@is_staff}/>
    </div>
  </div>
}
