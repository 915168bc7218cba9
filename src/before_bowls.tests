// Scenes that start on data from before there were bowls or clients' addresses.
import calls { Edit }
import test_tabs { css }
import server/scenarios { TestClient, becomes_true, wait }
import ../share/bowls { Bowl }
import ./clients
import ./main { play_on }
import ./sharing
import ./visits { Details }
import ./testing/people { choose, choose_in_directory, id_of, reset_password, signed_in_again }
import ./testing/samples { gloss, product }
import ./testing/screens { shown_steps }
import ./testing/stories { with_premix }

// The last release without bowls wrote these in the first second of a scene. Ana had recorded 60 g
// of the formula of Roots, with 35 minutes, and Cleo had shared it with Bea.
const old_empty_journal: [u8] = embed "before_bowls/state.0"
const old_journal: [u8] = embed "before_bowls/state.1"
const old_end: [u8] = embed "before_bowls/state.end"

fn play_on_old_data(scene: fn()) {
  play_on(
    [
      ("data/state.0", old_empty_journal),
      ("data/state.1", old_journal),
      ("data/state.end", old_end),
    ],
    scene,
  )
}

// A scene's password hashes match only each other, so she sets her password afresh.
fn returning(name: Str) -> TestClient {
  reset_password(name)
  signed_in_again(name)
}

test "a visit from before there were bowls keeps its recipe, its share and its seven days"
    with scenarios, test_tabs {
  set_time_limit(2m)
  play_on_old_data(() => {
    (ana, bea) = (returning("Ana"), returning("Bea"))
    visit = copy bea.send(Server.sharing.with_me()).visits[0].id
    tab = bea.open_tab("/visits/{visit}")
    expect shown_steps(tab) == with_premix
    expect tab.texts(css(".facts dd")) == ["60.0 g", "35 min"]
      and tab.is_visible("Start at the crown.")
    expect not tab.screen().contains("whole visit")
      and not tab.screen().contains("What you'll need")
    tab.visit("/visits/{visit}?weight=120")
    expect tab.texts(css(".total strong")) == ["120.0 g"]
    tab.close()

    wait(167h)
    saved = ana.send(Server.visits.one(visit)).details
    expect saved.bowls.map(bowl => bowl.name) == [""]
    toner = Bowl { id: 1, name: "Toner", formula: [product("9V", 1)], weight: 30 }
    two = Details { ..saved, bowls: [Bowl { ..saved.bowls[0], name: "Roots" }, toner] }
    _ = ana.send(Server.visits.correct(visit, Edit.of(saved, two)))
    expect bea.send(Server.visits.one(visit)).details.bowls.map(bowl => bowl.name)
      == ["Roots", "Toner"]
    expect bea.send(Server.visits.one(visit)).details.bowls[1].formula[0].bowl_id == 1
    until = returning("Cleo").send(Server.visits.one(visit)).correctable_until else never
    expect "{until}".starts_with("2027-03-08T09:00:00.")
    wait(1h + 1s)
    expect not ana.send(Server.visits.one(visit)).may_correct
  })
}

test "a client who wasn't told gives no address until she leaves and chooses again"
    with scenarios, test_tabs {
  set_time_limit(2m)
  play_on_old_data(() => {
    // Until then the server remembers the old scene's calls, whose keys this one repeats.
    wait(25h)
    (ana, cleo) = (returning("Ana"), returning("Cleo"))
    if each(false, true) {
      // She chooses afresh in a tab that's still on the earlier release.
      cleo.send(Server.clients.leave(id_of(ana)))
      _ = cleo.post("/_calls/clients/choose", "\{\"colorist_id\":\"{id_of(ana)}\"}")
    }

    choose(cleo, ana)
    _ = ana.send(Server.visits.record(id_of(cleo), gloss([product("6N", 1)])))
    tab = ana.open_tab("/")
    expect tab.texts(css(".clients tbody tr")) == ["C Cleo Feb 20, 2027 2"]
    tab.click("Cleo")
    tab.click("Record a visit")
    expect tab.texts(css("hgroup > *")) == ["New visit for Cleo"]
    expect not tab.received_text().contains("cleo@")

    cleo.send(Server.clients.leave(id_of(ana)))
    choose_in_directory(cleo, "Ana")
    expect becomes_true(5s, () => tab.is_visible("cleo@example.com"))
  })
}
