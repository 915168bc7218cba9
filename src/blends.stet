// A colorist's own house blends. Revising one adds a version, so that the formulas which were
// written with it stay as they were.
import calls { Edit, Seen }
import unicode
import server/backend { Tx, User }
import server/private_rows { Private }
import ../share/formulas { Formula, Weight, blends_in }
import ../share/labels { LabeledLine }
import ../share/products { Name, Swatch }
import ./access
import ./recipe_specs { adds_up_to, is_recipe_for, saved_formula, shows_no_secret }
import ./recipes { Recipe }
import ./state { Blend, State, Version }

// What the blend's form edits.
pub data Details { name: Name, swatch: Swatch = :copper, formula: Formula }

// What a maker saw when she chose to open a blend.
pub data Revision { id: Text, number: Int }

pub data OwnBlend {
  revision: Revision,
  details: Details,
  is_closed: Bool,
  is_retired: Bool,
  version_count: Int,
}

pub data Listed {
  key id: Text,
  name: Text,
  swatch: Swatch,
  is_closed: Bool,
  is_retired: Bool,
  lines: List<LabeledLine>,
}

// One version of a blend, to mix.
pub data Batch { version: Int, recipe: Recipe }

export query list(user: User, db: State) -> List<Listed> {
  access.check_colorist(db, user)
  listed = access.own_blends(db, user).map((id, blend) => Listed {
    id,
    name: blend.name,
    swatch: blend.swatch,
    is_closed: blend.is_closed,
    is_retired: blend.is_retired,
    lines: recipes.labeled(db, own_formula(db, user, blend.latest())),
  })

  listed.sorted_by(blend => unicode.name_key(blend.name))
}

export query one(user: User, db: State, id: Text) -> OwnBlend {
  blend = access.own_blend(db, user, id)
  OwnBlend {
    revision: Revision { id, number: blend.revision },
    details: details_of(db, user, blend),
    is_closed: blend.is_closed,
    is_retired: blend.is_retired,
    version_count: blend.versions.size,
  }
}

// With no `version`, this gives the latest.
export query batch(
  user: User,
  db: State,
  id: Text,
  version: Int?,
  weight: Weight,
  as_outsider: Bool,
) -> Batch {
  claim if succeeds {
    db.blends.row(id) is some(blend)
      and blend.maker_id == user.id
      and result.version == (version else blend.versions.size)
      and blend.versions.get(result.version - 1) is some(version_id)
      and saved_formula(db, version_id) is some(saved)
      and adds_up_to(result.recipe, weight)
      and is_recipe_for(result.recipe, db, user.id, as_outsider, saved)
      and shows_no_secret(result.recipe, db, user.id, as_outsider, saved)
  }

  versions = access.own_blend(db, user, id).versions
  number = version else versions.size
  if not (1 <= number <= versions.size) { fail calls.not_found("That blend has no such version.") }
  formula = own_formula(db, user, versions[number - 1])
  Batch { version: number, recipe: recipes.work_out(db, user, formula, weight, as_outsider) }
}

fn details_of(db: State, user: User, blend: Blend) -> Details {
  Details { name: blend.name, swatch: blend.swatch, formula: own_formula(db, user, blend.latest()) }
}

fn own_formula(db: State, user: User, version_id: Str) -> Formula {
  access.inside(db, user, version_id) else panic("its maker can see inside a blend")
}

export mutation add(
  user: User,
  edit db: State,
  edit tx: Tx,
  details: Details,
  is_closed: Bool,
) -> Text {
  claim if succeeds {
    db.blends.row(result)?.is_closed == is_closed
      and db.blends.differs_only_at(old db.blends, result)
  }

  access.check_colorist(db, user)
  (id, Details { name, swatch, formula }) = (tx.new_id(), details)
  check_name_is_free(db, user, id, name)
  first = add_version(user, edit db, edit tx, id, 1, formula)
  db.blends.insert(id, Blend { maker_id: user.id, name, swatch, is_closed, versions: [first] })
  id
}

export mutation revise(
  user: User,
  edit db: State,
  edit tx: Tx,
  id: Text,
  change: Edit<Details>,
) -> Details {
  claim has_same_closed_blends(old db, db)

  var blend = access.own_blend(db, user, id)
  saved = details_of(db, user, blend)
  details = change.over(saved)
  check_name_is_free(db, user, id, details.name)
  if details.formula != saved.formula {
    number = blend.versions.size + 1
    blend.versions += [add_version(user, edit db, edit tx, id, number, details.formula)]
  }

  save(edit db, id, Blend { ..blend, name: details.name, swatch: details.swatch })
  details
}

// What's been read can't be unread, so this is refused if the blend has changed since she saw it.
export mutation open(user: User, edit db: State, seen: Seen<Revision>) {
  claim db.blends.differs_only_at(old db.blends, seen.value.id)
  claim if succeeds {
    (old db).blends.row(seen.value.id)?.revision == seen.value.number
  }

  id = seen.value.id
  blend = access.own_blend(db, user, id)
  seen.check_unchanged(Revision { id, number: blend.revision })
  save(edit db, id, Blend { ..blend, is_closed: false })
}

export mutation close(user: User, edit db: State, id: Text) {
  claim succeeds == ((old db).blends.row(id)?.maker_id == user.id)
  claim if succeeds { db.blends.row(id)?.is_closed == true }
  claim db.blends.differs_only_at(old db.blends, id)

  save(edit db, id, Blend { ..access.own_blend(db, user, id), is_closed: true })
}

// A retired blend isn't offered for new formulas.
export mutation set_retired(user: User, edit db: State, id: Text, is_retired: Bool) {
  claim has_same_closed_blends(old db, db)

  save(edit db, id, Blend { ..access.own_blend(db, user, id), is_retired })
}

// Rule 3 is about the blends that are saved as closed, so nothing may open one in passing.
spec fn has_same_closed_blends(before: State, after: State) -> Bool {
  every id: Text {
    after.blends.row(id)?.is_closed == before.blends.row(id)?.is_closed
  }
}

fn save(edit db: State, id: Str, blend: Blend) {
  db.blends.put(id, Blend { ..blend, revision: blend.revision + 1 })
}

fn add_version(
  user: User,
  edit db: State,
  edit tx: Tx,
  blend_id: Str,
  number: Int,
  formula: Formula,
) -> Text {
  // The proof of rule 7 for `revise` isn't found without this.
  claim if succeeds {
    db.versions.differs_only_at(old db.versions, result)
      and saved_formula(db, result) is some(saved)
      and identical(saved, formula)
      and blends_in(saved)
        .all(inner => (old db).versions.has(inner) and (old db).may_mix(user.id, inner))
  }

  access.check_may_mix(db, user, formula)
  id = tx.new_id()
  db.versions.insert(id, Version { blend_id, number, formula: Private(user.id, formula) })
  id
}

// Another colorist asks for a premix by its name, so one maker's blends can't share one.
fn check_name_is_free(db: State, user: User, id: Str, name: Str) {
  key = unicode.name_key(name)
  if access.own_blends(db, user)
      .any((other_id, other) => other_id != id and unicode.name_key(other.name) == key) {
    fail calls.invalid("You already have a blend with that name.", field: "name")
  }
}
