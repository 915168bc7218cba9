// Visits in a list, each of which leads to its recipe.
import locale
import ../../src/sharing { Reader }
import ../../src/visits { Summary }
import ./swatches { Strip }

// With `names_client`, a visit is headed by its client, for a list that has several. `readers` is
// for a client's own list.
pub view VisitList(visits: [Summary], names_client: Bool = false, readers: [Reader] = []) {
  <ul class="tiles visits">
    for visit in visits {
      title = if names_client { "{visit.client}: {visit.service}" } else { visit.service }
      <li>
        <a
          class="card tile"
          href="/visits/{visit.id}"
          aria-label="{title}, {locale.date(visit.date)}"
        >
          <span>
            <h3>{title}</h3>
            <small class="muted">
              "{locale.date(visit.date)} · {visit.colorist.name}, {visit.colorist.salon}"
            </small>
          </span>
          <Strip lines={visit.lines}/>
          <SharedUntil visit={visit}/>
          for reader in readers if reader.visit_id == visit.id key reader.colorist.id {
            <span class="badge primary until">
              "{reader.colorist.name} has it through {locale.date(reader.last_day)}"
            </span>
          }
        </a>
      </li>
    }
  </ul>
}

pub view SharedUntil(visit: Summary) {
  if visit.standing is :reader(last_day) {
    <span class="badge primary until">"Shared with you through {locale.date(last_day)}"</span>
  }
}
