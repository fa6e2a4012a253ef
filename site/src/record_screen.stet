// Everything that the team knows about one animal.
import icons { Icon }
import ../../src/records
import ./profile_view { ProfileText }
import ./team_frame { TeamFrame }

view RecordScreen(id: Text) at "/team/animals/{id}" in TeamFrame {
  live record = await Server.records.one(id)
  live name = @record.pet.details.name

  <title>{@name}</title>
  <header>
    <h1>{@name}</h1>
    <a class="button" href="/team/animals/{id}/edit"><Icon name={icons.pencil}/>"Edit profile"</a>
  </header>
  <ProfileText pet={@record.pet}/>
}
