import test_tabs { css }
import server/scenarios
import ./main { play }
import ./testing/people { colorist, joined }

test "a colorist stocks a product once, and can take it off her shelf" with scenarios, test_tabs {
  play(() => {
    tab = colorist("Ana").open_tab("/shelf")
    tab.click("Add a product")
    tab.type("Name or shade", "Cream 6%")
    tab.type("Brand", "Lumo")
    tab.type("Kind", "developer")
    tab.click("Add to shelf")
    expect tab.texts(css("tbody tr")) == ["Cream 6% Lumo Developer"]

    tab.click("Add a product")
    tab.type("Name or shade", "cream 6% ")
    tab.type("Brand", "LUMO")
    tab.click("Add to shelf")
    expect tab.is_visible("That's already on your shelf.")
    tab.click("Cancel")

    tab.click("Remove Lumo Cream 6%")
    tab.click("Remove")
    expect tab.is_visible("Your shelf is empty.")
  })
}

test "the basics are added once, and only to her own shelf" with scenarios {
  play(() => {
    (ana, bea) = (colorist("Ana"), colorist("Bea"))
    for _ in 0..2 { ana.send(Server.shelf.add_basics()) }
    bea.send(Server.shelf.remove(ana.send(Server.shelf.list())[0].id))
    expect ana.send(Server.shelf.list()).size == 12 and bea.send(Server.shelf.list()).is_empty()
  })
}

test "someone who isn't a colorist has no shelf" with scenarios {
  play(() => {
    adding = Server.shelf.add(Product { name: "6N" })
    expect joined("Cleo").send(adding) fails e and e.kind is :forbidden
  })
}
