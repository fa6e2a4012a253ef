// The frame around the screens for visitors.
import icons { Icon }
import ../../src/settings
import ./layout { Layout }

pub view PublicFrame(children: view()) in Layout {
  live shelter = await Server.settings.shelter()

  <title>"Adopt from {@shelter.name}"</title>
  <div class="page">
    <header>
      <a class="name" href="/"><Icon name={icons.paw_print}/>{@shelter.name}</a>
      <a class="button ghost small" href="/team">"For the team"</a>
    </header>
    <main>children()</main>
    <footer class="muted">
      "Everyone here gets a fair turn in the spotlight, so the featured animals change from day to day."
    </footer>
  </div>
}
