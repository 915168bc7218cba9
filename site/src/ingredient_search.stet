// "Find by ingredient", for a colorist's book and for "My color".
import calls
import unicode
import ../../src/search { Findings, Scope, Sought }
import ../../src/sharing { Reader }
import ./visit_list { VisitList }

// Whether a search takes the place of the screen's lists.
pub fn is_searching(find: Str) -> Bool {
  Sought.of(find) is none or not unicode.trim(find).is_empty()
}

// The field, and what it finds. `find` and `page` are in the screen's address.
pub view IngredientSearch(scope: Scope, edit find: Text, edit page: Int, readers: [Reader] = []) {
  live sought = Sought.of(@find)

  <search class="ingredient-search">
    <label>
      "Find by ingredient"
      <input
        type="search"
        placeholder="The whole name of a product or a blend"
        aria-invalid={if @sought is none { "true" }}
        aria-describedby={if @sought is none { "search-refusal" }}
        data-never-store=""
        value={@find}
        on.input={
          @find = value
          @page = 1
        }
      />
    </label>
    if @sought is none {
      <small id="search-refusal" class="field-error" role="alert">
        "Search for up to 200 characters."
      </small>
    }
  </search>
  if @sought is some(sought) and is_searching(sought) {
    <Results scope={scope} sought={sought} page={@page} readers={readers}/>
  }
}

// The query isn't awaited, so that the field stays on the screen if it fails.
view Results(scope: Scope, sought: Sought, page: Int, readers: [Reader]) {
  live latest = Server.search.by_ingredient(scope, sought, page)
  live shown = calls.keep_previous(@latest)

  if @latest.failure is some(failure) {
    <p class="alert warning" role="alert">{failure.message}</p>
  } else {
    <div class="stack findings" class.is-behind={@shown.is_stale}>
      <div>
        <p role="status">{@shown.value.map(headline) else "Searching…"}</p>
        // This is always said, so that it tells nothing about any blend.
        <small class="muted">
          "A closed blend is found by its name. Only its maker can search what's inside it."
        </small>
      </div>
      if @shown.value is some(found) and found.listing.total > 0 {
        <VisitList
          listing={found.listing}
          names_client={scope is :book}
          readers={readers}
          marks={found.marks}
        />
      }
    </div>
  }
}

// It names what was sought, since the field may already have something else.
fn headline(found: Findings) -> Text {
  total = found.listing.total
  count: Text = if total == 0 { "No visits" } else { total.with_noun("visit", "visits") }
  "{count} found with “{unicode.trim(found.sought)}”"
}
