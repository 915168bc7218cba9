// Who may read a visit, and what its bowls and their recipes have to be. Only claims use these.
import unicode
import server/private_rows
import ../share/bowls { Bowl, BowlWeight, Bowls }
import ./mixing { Identity }
import ./recipe_specs { adds_up_to, is_recipe_for, shows_no_secret }
import ./recipes { Step }
import ./state { State }
import ./true_shares { identity_of }
import ./visits { BowlRecipe }

// Rule 10. A visit's bowls, if the user may read it now.
pub spec fn readable_bowls(db: State, user_id: Str, now: Moment, visit_id: Text) -> Bowls? {
  visit = try db.visits.row(visit_id)
  is_shared = db.shares.row((visit_id, user_id)) is some(share) and now < share.ends_at
  if not (user_id == visit.client_id or user_id == visit.colorist_id or is_shared) { return none }
  visit.details.read(private_rows.read_as(visit.details.owner))?.bowls
}

// Rule 17.
pub spec fn have_own_names(bowls: [Bowl]) -> Bool {
  bowls.size == 1 or every at, bowl in bowls {
    unicode.name_key(bowl.name) != "" and every earlier in 0..at {
      unicode.name_key(bowls[earlier].name) != unicode.name_key(bowl.name)
    }
  }
}

// Rule 17. The weight is the first that was entered for this bowl, or else what was mixed that day.
pub spec fn is_recipe_for_bowl(
  shown: BowlRecipe,
  db: State,
  user_id: Str,
  as_outsider: Bool,
  bowl: Bowl,
  weights: [BowlWeight],
) -> Bool {
  weight = weights.first_where(it => it.bowl_id == bowl.id)?.weight else bowl.weight
  shown.id == bowl.id
    and shown.name == bowl.name
    and shown.mixed == bowl.weight
    and shown.minutes == bowl.minutes
    and adds_up_to(shown.recipe, weight)
    and is_recipe_for(shown.recipe, db, user_id, as_outsider, bowl.formula)
    and shows_no_secret(shown.recipe, db, user_id, as_outsider, bowl.formula)
}

// Rule 18. Each ingredient of the steps is listed once, with exactly what they use, and nothing
// else is listed.
pub spec fn is_sum_of(needs: [Step], steps: [Step]) -> Bool {
  needs.sum(need => need.grams.units) == steps.sum(step => step.grams.units)
    and needs.all_distinct(need => identity_of(need.label.ingredient))
    and (every need in needs {
      need.grams.units == tenths_of(identity_of(need.label.ingredient), steps)
        and any step in steps { step.label == need.label }
    })
    and every step in steps {
      any need in needs {
        identity_of(need.label.ingredient) == identity_of(step.label.ingredient)
      }
    }
}

pub spec fn tenths_of(wanted: Identity, steps: [Step]) -> Int {
  steps.sum(step => if identity_of(step.label.ingredient) == wanted { step.grams.units } else { 0 })
}
