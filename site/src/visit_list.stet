// Visits in a list, each of which leads to its recipe.
import icons { Icon }
import locale
import router
import ../../src/listings { ListedBowl, Listing, Summary }
import ../../src/search { Mark }
import ../../src/sharing { Reader }
import ./swatches { Strip }

// With `names_client`, a visit is headed by its client, for a list that has several. `readers` is
// for a client's own list, and `marks` for what a search has found.
pub view VisitList(
  listing: Listing,
  names_client: Bool = false,
  readers: [Reader] = [],
  marks: [Mark] = [],
) {
  <div class="stack">
    <Tiles visits={listing.visits} names_client={names_client} readers={readers} marks={marks}/>
    if listing.page_count > 1 { <Pager page={listing.page} count={listing.page_count}/> }
  </div>
}

// A screen that lists visits has `page` in its address.
view Pager(page: Int, count: Int) {
  <nav class="row" aria-label="Pages">
    if page > 1 {
      <a class="button small" href={router.with_current_query("?page={page - 1}")}>"Newer"</a>
    }
    <span class="muted">"Page {page} of {count}"</span>
    if page < count {
      <a class="button small" href={router.with_current_query("?page={page + 1}")}>"Older"</a>
    }
  </nav>
}

view Tiles(visits: [Summary], names_client: Bool, readers: [Reader], marks: [Mark]) {
  <ul class="tiles visits">
    for visit in visits {
      title = if names_client { "{visit.client}: {visit.service}" } else { visit.service }
      marked = visit.bowls.filter(
        bowl => visit.bowls.size > 1 and marks.has(Mark { visit_id: visit.id, bowl_id: bowl.id })
      )
      <li>
        <a
          class="card tile"
          href="/visits/{visit.id}"
          aria-label="{title}, {locale.date(visit.date)}{found_in(marked)}"
        >
          <span>
            <h3>{title}</h3>
            <small class="muted">
              "{locale.date(visit.date)} · {visit.colorist.name}, {visit.colorist.salon}"
            </small>
          </span>
          for bowl in visit.bowls {
            <span class="listed-bowl">
              if marked.has(bowl) {
                <small class="marked">
                  <strong>{bowl.name}</strong>
                  <span class="badge primary"><Icon name={icons.check}/>"Match"</span>
                </small>
              } else if not bowl.name.is_blank() {
                <small>{bowl.name}</small>
              }
              <Strip bands={bowl.bands}/>
            </span>
          }
          <SharedUntil visit={visit}/>
          for reader in readers if reader.visit_id == visit.id key reader.colorist.id {
            <span class="badge primary until">
              "{reader.colorist.name} has it through {locale.date(reader.last_day)}"
            </span>
          }
        </a>
      </li>
    }
  </ul>
}

// A screen reader says a link's label in place of what's in it, so that has the marks too.
fn found_in(marked: [ListedBowl]) -> Text {
  if marked.is_empty() { "" } else { ", found in {marked.map(bowl => bowl.name).join(", ")}" }
}

pub view SharedUntil(visit: Summary) {
  if visit.standing is :reader(last_day) {
    <span class="badge primary until">"Shared with you through {locale.date(last_day)}"</span>
  }
}
