import calls { Edit }
import test_tabs { css }
import server/scenarios { TestClient, becomes_true, kill, start }
import ./main { play }
import ./repeats
import ./search
import ./sharing
import ./testing/actions { share_with }
import ./testing/people { choose, choose_in_directory, client_of, colorist, id_of, joined }
import ./testing/samples { gloss, product }
import ./visits

test "a client is in her colorist's book from when she chooses her until she leaves"
    with scenarios, test_tabs {
  play(() => {
    (ana, bea) = (colorist("Ana").open_tab("/"), colorist("Bea"))
    _ = client_of(bea, "Dara")
    expect ana.is_visible("Nobody has chosen you as their colorist yet.")

    cleo = joined("Cleo").open_tab("/")
    cleo.click("Find a colorist")
    cleo.click("Choose Ana")
    expect becomes_true(5s, () => ana.texts(css(".clients .row-link")) == ["Cleo"])

    cleo.click("My color")
    expect cleo.texts(css(".person strong")) == ["Ana"]
    cleo.click("Leave Ana")
    cleo.click("Leave")
    expect becomes_true(5s, () => ana.count(css(".clients .row-link")) == 0)
  })
}

test "only another colorist can be chosen, and choosing twice is harmless" with scenarios {
  play(() => {
    ana = colorist("Ana")
    cleo = client_of(ana, "Cleo")
    choose(cleo, ana)
    expect cleo.send(Server.clients.my_colorists()).size == 1
    expect choose(ana, cleo) fails e and e.kind is :not_found
    expect choose(ana, ana) fails e and e.kind is :invalid
    expect ana.send(Server.clients.page(id_of(joined("Dara")))) fails e and e.kind is :not_found
  })
}

test "a colorist's link leads a client straight to her" with scenarios, test_tabs {
  play(() => {
    (ana, _) = (colorist("Ana").open_tab("/"), colorist("Diana"))
    ana.click("Copy my link")
    (_, some(path)) = (ana.copied() else "").cut_text("/colorists") else panic("no link")
    cleo = joined("Cleo").open_tab("/colorists{path}")
    expect cleo.texts(css(".person strong")) == ["Ana"]
  })
}

test "a colorist's link doesn't lead to someone who has copied it" with scenarios, test_tabs {
  play(() => {
    id = id_of(colorist("Ana"))
    _ = colorist("Mal", "Studio Nine {id}")
    cleo = joined("Cleo").open_tab("/colorists?search={id}")
    expect cleo.texts(css(".person strong")) == ["Ana"]
  })
}

// ## A client's address

test "two clients with one name are told apart by their addresses" with scenarios, test_tabs {
  set_time_limit(2m)
  play(() => {
    (bea, first, second) = (colorist("Bea"), joined("Cleo"), joined("Cleo B"))
    _ = second.send(Server.account.rename(Edit.of("Cleo B", "Cleo")))
    cleos = [(first, "cleo@example.com"), (second, "cleo.b@example.com")]
    for (cleo, _) in cleos { choose_in_directory(cleo, "Bea") }

    tab = bea.open_tab("/")
    for (cleo, address) in cleos {
      link: Text = "[href='/clients/{id_of(cleo)}']"
      expect tab.texts(css("tr:has({link})")) == ["C Cleo {address} None yet 0"]
      tab.click(css(link))
      expect tab.texts(css("hgroup > *")) == ["C Cleo", address, "0 visits"]
      tab.click("Record a visit")
      expect tab.texts(css("hgroup > *")) == ["New visit for Cleo", address]
      tab.click("Book")
    }
  })
}

test "a share doesn't carry her address, and leaving takes it from the colorist's open page"
    with scenarios, test_tabs {
  set_time_limit(2m)
  play(() => {
    (bea, di) = (colorist("Bea"), colorist("Di"))
    cleo = client_of(bea, "Cleo")
    visit = bea.send(Server.visits.record(id_of(cleo), gloss([product("6N", 1)])))
    share_with(cleo, visit, di)
    watching = bea.open_tab("/", browser: "desk")
    expect watching.is_visible("cleo@example.com")
    cleo.send(Server.clients.leave(id_of(bea)))
    expect becomes_true(5s, () => {
      watching.texts(css(".clients tbody tr")) == ["C Cleo Left Feb 20, 2027 1"]
    })

    for person in [di, bea] {
      tab = person.open_tab("/")
      for path in [
        "/visits/{visit}",
        "/clients/{id_of(cleo)}",
        "/clients/{id_of(cleo)}/new-visit",
      ] {
        tab.visit(path)
        expect tab.has_text(css("main"), "Cleo")
      }

      expect not tab.received_text().contains("cleo@")
    }
  })
}

// All that a person is sent when she reads her lists, this client's page and its visits.
fn all_read_by(person: TestClient, client_id: Str, visit_ids: [Text]) -> Text {
  var replies = [
    person.post_call(Server.clients.list()),
    person.post_call(Server.clients.page(client_id)),
    person.post_call(Server.colorists.search("")),
    person.post_call(Server.sharing.with_me()),
    person.post_call(Server.search.by_ingredient(:book, "6N")),
  ].map(reply => reply.body)
  for id in visit_ids {
    replies.push(person.post_call(Server.visits.one(id)).body)
    replies.push(person.post_call(Server.repeats.start_from(id)).body)
  }

  replies.join("\n")
}

// The first of a pair is a client's place, and the second a colorist's.
type Place = Int where 0 <= it <= 1
type Step = choose(Place, Place) | leave(Place, Place) | record_and_share(Place, Place) | crash

test "a client's address is in the books of the colorists whom she has chosen now, and nowhere else" (
  steps: [Step; 10],
) with scenarios {
  set_time_limit(5m)
  play(() => {
    (people, pros) = ([joined("Cleo"), joined("Dara")], [colorist("Bea"), colorist("Di")])
    addresses = ["cleo@example.com", "dara@example.com"]
    var chosen = Set<(Int, Int)>(), visit_ids = List<Text>()
    opening: List<Step> = [:choose(0, 0), :record_and_share(0, 0)]
    for step in opening + steps[..] {
      match step {
        :choose(client, pro) => {
          choose(people[client], pros[pro])
          chosen.add((client, pro))
        }
        :leave(client, pro) => {
          people[client].send(Server.clients.leave(id_of(pros[pro])))
          _ = chosen.swap_remove((client, pro))
        }
        :record_and_share(client, pro) => if chosen.has((client, pro)) {
          recording = Server.visits.record(id_of(people[client]), gloss([product("6N", 1)]))
          visit = pros[pro].send(recording)
          share_with(people[client], visit, pros[1 - pro])
          visit_ids.push(visit)
        }
        :crash => {
          kill()
          start([])
        }
      }

      for client, address in addresses {
        id = id_of(people[client])
        expect not all_read_by(people[1 - client], id, visit_ids).contains(address)
        for pro, person in pros {
          if chosen.has((client, pro)) {
            expect person.post_call(Server.clients.list()).contains(address)
            expect person.post_call(Server.clients.page(id)).contains(address)
          } else {
            expect not all_read_by(person, id, visit_ids).contains(address)
          }
        }
      }
    }
  })
}
