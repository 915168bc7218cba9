import test_tabs { css }
import server/scenarios { becomes_true, wait }
import ./account { id_of }
import ./blends { add_blend, use_blend }
import ./colorists { colorist }
import ./main { play }
import ./mixing { product }
import ./premixes { ask, version_of }
import ./recipes { shown_steps }
import ./sharing { share_with }
import ./visits { Story, gloss, read, story, with_premix }
import ./clients

test "a new colorist carries a shared recipe on, once she has its premix"
    with scenarios, test_tabs {
  set_time_limit(2m)
  play(() => {
    (Story { ana, cleo, visit, .. }, bea) = (story(), colorist("Bea"))
    share_with(cleo, visit, bea)
    cleo.send(Server.clients.choose(id_of(bea)))
    tab = bea.open_tab("/visits/{visit}")
    tab.click("Use for a new visit")
    expect tab.texts(css(".formula li .name")) == ["Ember", "8N", "7C", "20 vol"]
    expect tab.has_text(css(".formula"), "You haven't been supplied Ember")
    tab.click("Save visit")
    expect tab.has_text(css("form"), "premixes that you've been supplied")

    ana.send(Server.premixes.answer(ask(bea, visit, version_of(ana, "Ember")), true, ""))
    expect becomes_true(5s, () => not tab.has_text(css(".formula"), "You haven't been supplied"))
    wait(1s)
    tab.click("Save visit")
    expect shown_steps(tab) == with_premix.map(step => "{step} g")

    // Her own record outlasts the share.
    cleo.send(Server.sharing.stop(visit, id_of(bea)))
    expect read(bea, cleo.send(Server.visits.mine()).visits[0].id) == with_premix
    expect bea.send(Server.repeats.start_from(visit)) fails e and e.kind is :not_found
  })
}

test "copying another colorist's recipe doesn't spell out the copier's own closed blend"
    with scenarios {
  play(() => {
    (Story { ana, cleo, visit, .. }, bea) = (story(), colorist("Bea"))
    share_with(cleo, visit, bea)
    cleo.send(Server.clients.choose(id_of(bea)))
    ana.send(Server.premixes.answer(ask(bea, visit, version_of(ana, "Ember")), true, ""))
    _ = add_blend(bea, "Dusk", [use_blend(bea, "Ember", 1), product("9V", 2)], false)
    beas = bea.send(Server.visits.record(id_of(cleo), gloss([use_blend(bea, "Dusk", 1)])))

    share_with(cleo, beas, ana)
    start = ana.send(Server.repeats.start_from(beas)) else panic("there's a visit to start from")
    expect start.details.formula == [use_blend(ana, "Ember", 20), product("9V", 40)]
    expect start.unsupplied.is_empty()
  })
}
