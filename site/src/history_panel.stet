// What has happened to an animal, newest first.
import locale
import ../../src/history { Entry }

pub view HistoryPanel(entries: [Entry]) {
  <section class="card stack" aria-label="History">
    <h2>"History"</h2>
    <ol class="timeline">
      for entry in entries {
        <li>
          <p class="what">{entry.what.sentence()}</p>
          <small class="muted">"{entry.by} · {locale.date(entry.day)}"</small>
        </li>
      }
    </ol>
  </section>
}
