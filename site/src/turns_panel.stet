// One animal's featured days, beside its fair share.
import locale
import ../../share/tally { Tally }
import ./figures

pub view TurnsPanel(tally: Tally) {
  if tally.days_available == 0 { return }
  <section class="card stack" aria-label="Turns">
    <h2>"Turns"</h2>
    <dl id="turns">
      <dt>"Days counted"</dt><dd>"{tally.days_available}"</dd>
      <dt>"Fair share"</dt><dd>"{figures.days(tally.share)} days"</dd>
      <dt>"Featured"</dt><dd>{tally.days_featured.with_noun("day", "days")}</dd>
      <dt>"Balance"</dt><dd>{figures.balance(tally)}</dd>
      <dt>"Last turn"</dt>
      <dd>{tally.last_featured.map(day => locale.date(day)) else "None yet"}</dd>
    </dl>
  </section>
}
