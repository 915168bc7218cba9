import calls { Edit }
import test_tabs { css }
import server/scenarios { TestClient, becomes_true }
import ./account { id_of, joined }
import ./colorists { colorist }
import ./main { play }

pub fn client_of(chosen: TestClient, name: Str) -> TestClient {
  client = joined(name)
  client.send(Server.clients.choose(id_of(chosen)))
  client
}

test "a client is in her colorist's book from when she chooses her until she leaves"
    with scenarios, test_tabs {
  play(() => {
    (ana, bea) = (colorist("Ana").open_tab("/"), colorist("Bea"))
    _ = client_of(bea, "Dara")
    expect ana.is_visible("Nobody has chosen you as their colorist yet.")

    cleo = joined("Cleo").open_tab("/")
    cleo.click("Find a colorist")
    cleo.click("Choose Ana")
    expect becomes_true(5s, () => ana.texts(css(".clients .row-link")) == ["Cleo"])

    cleo.click("My color")
    expect cleo.texts(css(".person strong")) == ["Ana"]
    cleo.click("Leave Ana")
    cleo.click("Leave")
    expect becomes_true(5s, () => ana.count(css(".clients .row-link")) == 0)
  })
}

test "only another colorist can be chosen, and choosing twice is harmless" with scenarios {
  play(() => {
    ana = colorist("Ana")
    cleo = client_of(ana, "Cleo")
    cleo.send(Server.clients.choose(id_of(ana)))
    expect cleo.send(Server.clients.my_colorists()).size == 1
    expect ana.send(Server.clients.choose(id_of(cleo))) fails e and e.kind is :not_found
    expect ana.send(Server.clients.choose(id_of(ana))) fails e and e.kind is :invalid
    expect ana.send(Server.clients.page(id_of(joined("Dara")))) fails e and e.kind is :not_found
  })
}

test "a colorist's link leads a client straight to her" with scenarios, test_tabs {
  play(() => {
    (ana, _) = (colorist("Ana").open_tab("/"), colorist("Diana"))
    ana.click("Copy my link")
    (_, some(path)) = (ana.copied() else "").cut_text("/colorists") else panic("no link")
    cleo = joined("Cleo").open_tab("/colorists{path}")
    expect cleo.texts(css(".person strong")) == ["Ana"]
  })
}

test "a colorist's link doesn't lead to someone who has copied it" with scenarios, test_tabs {
  play(() => {
    id = id_of(colorist("Ana"))
    _ = colorist("Mal", "Studio Nine {id}")
    cleo = joined("Cleo").open_tab("/colorists?search={id}")
    expect cleo.texts(css(".person strong")) == ["Ana"]
  })
}

// ## A client's address

fn choose_in_directory(client: TestClient, name: Str) {
  tab = client.open_tab("/colorists")
  expect tab.has_text(css("hgroup"), "A colorist you choose will see your email address")
  tab.click("Choose {name}")
  tab.close()
}

test "two clients with one name are told apart by their addresses" with scenarios, test_tabs {
  set_time_limit(2m)
  play(() => {
    (bea, first, second) = (colorist("Bea"), joined("Cleo"), joined("Cleo B"))
    _ = second.send(Server.account.rename(Edit.of("Cleo B", "Cleo")))
    cleos = [(first, "cleo@example.com"), (second, "cleo.b@example.com")]
    for (cleo, _) in cleos { choose_in_directory(cleo, "Bea") }

    tab = bea.open_tab("/")
    for (cleo, address) in cleos {
      link: Text = "[href='/clients/{id_of(cleo)}']"
      expect tab.texts(css("tr:has({link})")) == ["C Cleo {address} None yet 0"]
      tab.click(css(link))
      expect tab.texts(css("hgroup > *")) == ["C Cleo", address, "0 visits"]
      tab.click("Record a visit")
      expect tab.texts(css("hgroup > *")) == ["New visit for Cleo", address]
      tab.click("Book")
    }
  })
}
