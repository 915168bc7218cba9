// The two stories that most scenes start from.
import server/scenarios { TestClient }
import ../../share/bowls { Bowl }
import ../visits { Details }
import ./actions { add_blend, share_with, use_blend }
import ./people { choose, client_of, colorist, id_of }
import ./samples { developer, gloss, gloss_of, product }

// ## A visit with one bowl

// Ana has recorded a visit of Cleo's. A third of it is her open blend Glow, and a quarter of that
// is her closed blend Ember. The 7C in the formula is in Ember too.
pub type Story {
  pub ana: TestClient,
  pub cleo: TestClient,
  pub ember: Text,
  pub glow: Text,
  pub visit: Text,
}

pub fn story() -> Story {
  ana = colorist("Ana")
  cleo = client_of(ana, "Cleo")
  ember = add_blend(ana, "Ember", [product("7C", 3), product("Secret red", 2)], true)
  glow = add_blend(ana, "Glow", [use_blend(ana, "Ember", 1), product("8N", 3)], false)
  formula = [use_blend(ana, "Glow", 2), product("7C", 1), developer("20 vol", 3)]
  visit = ana.send(Server.visits.record(id_of(cleo), gloss(formula)))
  Story { ana, cleo, ember, glow, visit }
}

// Its recipe at 60 g, for Ana and for anyone else.
pub const taken_apart: List<Text> = ["8N 15.0", "7C 13.0", "Secret red 2.0", "20 vol 30.0"]
pub const with_premix: List<Text> = ["Ember 5.0", "8N 15.0", "7C 10.0", "20 vol 30.0"]

// ## A visit with three bowls

pub type Appointment {
  pub ana: TestClient,
  pub bea: TestClient,
  pub cleo: TestClient,
  pub ember: Text,
  pub details: Details,
  pub visit: Text,
}

// Ana has mixed three bowls for Cleo, who has chosen Bea too and shared the visit with her. Ember
// is closed, and is also inside Glow, which is open.
pub fn appointment() -> Appointment {
  (ana, bea) = (colorist("Ana"), colorist("Bea"))
  cleo = client_of(ana, "Cleo")
  choose(cleo, bea)
  ember = add_blend(ana, "Ember", [product("6R", 4), product("Gold", 1)], true)
  _ = add_blend(ana, "Glow", [use_blend(ana, "Ember", 1), product("8N", 3)], false)
  roots = [use_blend(ana, "Glow", 2), product("7C", 1), developer("20 vol", 3)]
  lengths = [use_blend(ana, "Ember", 1), product("8N", 2), developer("10 vol", 6)]
  details = gloss_of([
    Bowl { id: 7, name: "Roots", formula: roots, weight: 60, minutes: 35 },
    Bowl { id: 0, name: "Lengths", formula: lengths, weight: 90, minutes: 20 },
    Bowl { id: 1, name: "Toner", formula: [product("9V", 1), developer("10 vol", 2)], weight: 30 },
  ])

  visit = ana.send(Server.visits.record(id_of(cleo), details))
  share_with(cleo, visit, bea)
  Appointment { ana, bea, cleo, ember, details, visit }
}
