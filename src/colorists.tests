import test_tabs { css }
import server/scenarios { anonymous }
import ./main { play }
import ./testing/people { colorist, id_of, joined }
import ./testing/stories { appointment }

test "someone who names their salon is listed for others to find" with scenarios, test_tabs {
  play(() => {
    (ana, _) = (joined("Ana").open_tab("/account"), colorist("Bea", "Fern & Fox"))
    cleo = joined("Cleo").open_tab("/colorists")
    expect cleo.texts(css(".person strong")) == ["Bea"]

    ana.type("Your salon", "Copper Room")
    ana.click("Open my formula book")
    cleo.reload()
    expect cleo.texts(css(".person strong")) == ["Ana", "Bea"]
    cleo.type("Search colorists", "room ANA")
    expect cleo.texts(css(".person small")) == ["Copper Room · ana@example.com"]
    cleo.type("Search colorists", "room bea")
    expect cleo.is_visible("No colorist matches that.")
  })
}

test "the directory lists 30 colorists at most, and says when there are more"
    with scenarios, test_tabs {
  set_time_limit(3m)
  play(() => {
    cleo = appointment().cleo
    zeds = List.filled_by(29, i => Text("Zed{10 + i}"))
    for name in zeds { _ = colorist(name) }

    (tab, more) = (cleo.open_tab("/colorists"), "There are more. Search to narrow the list.")
    first: List<Text> = ["Ana", "Bea"]
    expect tab.texts(css(".person strong")) == first + zeds[..28] and tab.is_visible(more)
    tab.type("Search colorists", "Zed")
    expect tab.texts(css(".person strong")) == zeds and not tab.is_visible(more)
  })
}

test "the directory is closed to visitors, and leaves out whoever asks" with scenarios {
  play(() => {
    expect colorist("Ana").send(Server.colorists.search("")).colorists.is_empty()
    expect anonymous().send(Server.colorists.search("")) fails e and e.kind is :signed_out
  })
}

test "a search for a colorist's id or address finds only her, whatever others call themselves"
    with scenarios {
  play(() => {
    (ana, cleo) = (colorist("Ana"), joined("Cleo"))
    hers = each(id_of(ana), "ana@example.com", " Ana@Example.com ")
    _ = colorist("Mal", "Studio Nine {hers}")
    _ = colorist("Max").send(Server.account.rename(Edit.of("Max", "Ana {hers}")))
    _ = colorist("Diana")
    _ = colorist(id_of(ana))

    expect cleo.send(Server.colorists.search(hers)).colorists.map(it => it.id) == [id_of(ana)]
    expect ana.send(Server.colorists.search(hers)).colorists.is_empty()
  })
}

test "a search can be as long as all that's listed of a colorist, but not much longer"
    with scenarios {
  play(() => {
    (name, salon) = ("n".repeat(50), "é".repeat(100))
    (longest, cleo) = (colorist(name, salon), joined("Cleo"))
    _ = longest.send(Server.account.rename(Edit.of(name, name.repeat(2))))
    for (padding, status) in [(200, 200), (1_000, 400)] {
      words: Text = "{name.repeat(2)} {salon} {name}@example.com{" n".repeat(padding / 2)}"
      reply = cleo.post("/_calls/colorists/search", "\{\"words\":\"{words}\"}")
      expect reply.status() == status and reply.contains(id_of(longest)) == (status == 200)
    }
  })
}
