// The example in README.md, a step at a time. If this has to change, so does that.
import test_tabs { BrowserTab, css, open_tab, role }
import server/scenarios { wait }
import ./main { play }
import ./testing/people { join_by_form }
import ./testing/screens { add_ingredient, shown_steps }

fn joined_in_own_browser(name: Str) -> BrowserTab {
  tab = open_tab("/", browser: name)
  join_by_form(tab, name)
  tab
}

test "README.md's example gives its reader the grams that it says" with scenarios, test_tabs {
  set_time_limit(3m)
  play(() => {
    [ana, bea, cleo] = ["Ana", "Bea", "Cleo"].map(name => joined_in_own_browser(name)) else never
    for tab in [ana, bea] {
      tab.click("Open your formula book")
      tab.type("Your salon", "Studio Nine")
      tab.click("Open my formula book")
    }

    cleo.click("Find a colorist")
    cleo.click("Choose Ana")

    ana.click("Shelf")
    ana.click("Start with a dozen basics")
    ana.click("Blends")
    ana.click("New blend")
    ana.type("Name", "Ember")
    add_ingredient(ana, "6R Red", "4")
    add_ingredient(ana, "7G Golden Blonde", "1")
    ana.click("Save blend")

    ana.click("Book")
    ana.click("Cleo")
    ana.click("Record a visit")
    ana.type("Service", "Gloss")
    add_ingredient(ana, "Ember", "1")
    add_ingredient(ana, "8N Light Blonde", "2")
    add_ingredient(ana, "Developer 20 vol", "3")
    ana.click("Save visit")

    cleo.click("My color")
    cleo.click("Gloss, Mar 1, 2027")
    cleo.click("Share with a colorist")
    cleo.type("Colorist", "Bea")
    cleo.click(role(:option, "Bea · Studio Nine · bea@example.com"))
    cleo.click("Share")

    bea.click("Book")
    bea.click("Cleo: Gloss, Mar 1, 2027")
    bea.type("Weight to mix", "100")
    expect shown_steps(bea) == ["Ember 16.7", "8N Light Blonde 33.3", "Developer 20 vol 50.0"]
    expect bea.texts(css(".amount small")) == ["16.7", "50.0", "100.0"].map(n => "scale reads {n}")
    expect bea.is_visible("Request Ember")
    for secret in ["6R Red", "7G Golden"] { expect not bea.received_text().contains(secret) }
  })
}
