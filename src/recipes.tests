import server/scenarios { TestClient }
import ./blends { add_blend, revise_blend, use_blend }
import ./colorists { colorist }
import ./main { play }
import ./mixing { product }
import ./pantry

pub fn amounts(recipe: Recipe) -> List<Text> {
  recipe.steps.map(step => "{step.label.name} {step.grams}")
}

fn batch(
  maker: TestClient,
  id: Str,
  version: Int? = none,
  as_outsider: Bool = false,
) -> List<Text> {
  amounts(maker.send(Server.blends.batch(id, version, 120, as_outsider)).recipe)
}

test "a maker's closed blend is taken apart for her, unless she asks to keep it whole"
    with scenarios {
  play(() => {
    ana = colorist("Ana")
    _ = add_blend(ana, "Ember", [product("7C", 3), product("6R", 1)], true)
    glow = add_blend(ana, "Glow", [use_blend(ana, "Ember", 1), product("7C", 2)], false)
    expect batch(ana, glow) == ["7C 110.0", "6R 10.0"]
    expect batch(ana, glow, as_outsider: true) == ["Ember 40.0", "7C 80.0"]
  })
}

test "revising a blend leaves its old version, and what was made with that, as they were"
    with scenarios {
  play(() => {
    ana = colorist("Ana")
    ember = add_blend(ana, "Ember", [product("7C", 3), product("6R", 1)], true)
    glow = add_blend(ana, "Glow", [use_blend(ana, "Ember", 1)], false)
    revise_blend(ana, ember, [product("5R", 1)])
    expect batch(ana, ember) == ["5R 120.0"]
    expect batch(ana, ember, version: 1) == ["7C 90.0", "6R 30.0"]
    expect batch(ana, glow) == ["7C 90.0", "6R 30.0"]
    expect batch(ana, ember, version: each(Int.min_value(), 0, 3)) fails e and e.kind is :not_found
  })
}

test "a blend can be revised to hold a blend that holds its earlier version" with scenarios {
  play(() => {
    ana = colorist("Ana")
    ember = add_blend(ana, "Ember", [product("7C", 1)], true)
    _ = add_blend(ana, "Glow", [use_blend(ana, "Ember", 1), product("8N", 1)], false)
    revise_blend(ana, ember, [use_blend(ana, "Glow", 2), product("6R", 1)])
    expect batch(ana, ember) == ["6R 40.0", "7C 40.0", "8N 40.0"]
  })
}

test "a colorist is offered only the latest versions of her own blends that aren't retired"
    with scenarios {
  play(() => {
    (ana, bea) = (colorist("Ana"), colorist("Bea"))
    revise_blend(ana, add_blend(ana, "Ember", [product("7C", 1)], false), [product("5R", 1)])
    ana.send(Server.blends.set_retired(add_blend(ana, "Old", [product("4N", 1)], true), true))
    offered = ana.send(Server.pantry.contents()).offered
    expect offered.map(label => "{label.name}, {label.detail}") == ["Ember, Ana · version 2"]

    expect bea.send(Server.pantry.contents()).offered.is_empty()
    expect add_blend(bea, "Mine", [use_blend(ana, "Ember", 1)], false) fails e
      and e.kind is :invalid
  })
}
