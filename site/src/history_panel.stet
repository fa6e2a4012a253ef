// What has happened to an animal, newest first.
import icons { Icon }
import locale
import widgets/dialog
import ../../src/history { Entry }
import ../../src/notes

pub view HistoryPanel(entries: [Entry]) {
  <section class="card stack" aria-label="History">
    <h2>"History"</h2>
    <ol class="timeline">
      for entry in entries {
        <li>
          <p class="what">{entry.what.sentence()}</p>
          <small class="muted">"{entry.by} · {locale.date(entry.day)}"</small>
          if entry.private_note is some(text) {
            <PrivateNote text={text} on.erase={await Server.notes.erase(entry.id)}/>
          }
        </li>
      }
    </ol>
  </section>
}

view PrivateNote(text: Str, on.erase) {
  <div class="note">
    <Icon name={icons.lock} role="img" aria-label="Only staff can read this"/>
    <p>{text}</p>
    <button
      class="ghost small"
      on.click={
        if await dialog.confirm("Erase this note?", accept: "Erase", is_destructive: true) {
          await on.erase()
        }
      }
    >
      "Erase note"
    </button>
  </div>
}
