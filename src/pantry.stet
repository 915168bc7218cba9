// All that a colorist can put in a formula.
import server/backend { User }
import ../share/labels { Label }
import ./access
import ./recipes
import ./state { State }

// `earlier` has retired blends and old versions. They aren't offered, but a saved formula may have
// them.
pub data Pantry { offered: List<Label> = [], earlier: List<Label> = [] }

export query contents(user: User, db: State) -> Pantry {
  access.check_colorist(db, user)
  var pantry = Pantry {
    offered: access.shelf(db, user).map((_, product) => Label.of_product(product)),
  }

  for _, blend in access.own_blends(db, user) {
    for id in blend.versions {
      label = recipes.label(db, :blend(id))
      if id == blend.latest() and not blend.is_retired {
        pantry.offered.push(label)
      } else {
        pantry.earlier.push(label)
      }
    }
  }

  supplied = access.requests_sent(db, user).values().filter(request => request.status is :supplied)
  for id in Set.of(supplied.map(request => request.version_id)) {
    pantry.offered.push(recipes.label(db, :blend(id)))
  }

  pantry
}
