// Where an animal stands, in a word or two.
import ../../share/status { Standing }

pub view StandingBadge(standing: Standing) {
  <span class="badge {standing.tone}">{standing.label}</span>
}
