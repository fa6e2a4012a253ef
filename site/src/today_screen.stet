// The team's first screen.
import ./team_frame { TeamFrame }

view TodayScreen() at "/team" in TeamFrame {
  <title>"Today"</title>
  <h1>"Today"</h1>
}
