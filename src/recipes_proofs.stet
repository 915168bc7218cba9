// Why a recipe doesn't depend on what's in a blend that it may not open, for privacy.stet.
part of recipes

// Whether the two differ in nothing that a recipe reads, except what's in blends that it can't
// open.
pub spec fn look_alike(a: State, b: State, user_id: Str, as_outsider: Bool) -> Bool {
  have_same_labels(a, b) and every id: Text {
    if may_open(a, user_id, as_outsider, id) { identical(a.versions.row(id), b.versions.row(id)) }
  }
}

spec fn have_same_labels(a: State, b: State) -> Bool {
  identical(a.blends, b.blends) and identical(a.names, b.names) and every id: Text {
    a.versions.row(id)?.blend_id == b.versions.row(id)?.blend_id
      and a.versions.row(id)?.number == b.versions.row(id)?.number
  }
}

pub proof fn same_recipe(
  a: State,
  b: State,
  user: User,
  formula: Formula,
  weight: Weight,
  as_outsider: Bool,
) {
  require look_alike(a, b, user.id, as_outsider)
  claim if work_out(a, user, formula, weight, as_outsider) returns first
      and work_out(b, user, formula, weight, as_outsider) returns second {
    identical(first, second)
  }

  same_blends_opened(a, b, user, formula, as_outsider)
  same_lines(a, b, formula)
  if open_blends(a, user, formula, as_outsider) returns opened {
    same_spelled_out(a, b, opened)
    if mixing.scale(formula, opened, weight) returns amounts { same_steps(a, b, user, amounts) }
  }
}

proof fn same_lines(a: State, b: State, formula: Formula) {
  require have_same_labels(a, b)
  claim if labeled(a, formula) returns first and labeled(b, formula) returns second {
    identical(first, second)
  }
}

proof fn same_spelled_out(a: State, b: State, opened: Map<Text, Formula>) {
  require have_same_labels(a, b)
  claim if spelled_out(a, opened) returns first and spelled_out(b, opened) returns second {
    identical(first, second)
  }
}

proof fn same_steps(a: State, b: State, user: User, amounts: List<Amount>) {
  require have_same_labels(a, b)
  claim if steps_for(a, user, amounts) returns first
      and steps_for(b, user, amounts) returns second {
    identical(first, second)
  }
}

proof fn same_blends_opened(a: State, b: State, user: User, formula: Formula, as_outsider: Bool) {
  require look_alike(a, b, user.id, as_outsider)
  claim identical(
    open_blends(a, user, formula, as_outsider),
    open_blends(b, user, formula, as_outsider),
  )

  same_so_far(
    a,
    b,
    user,
    formula,
    as_outsider,
    min(
      open_blends.given(a, user, formula, as_outsider).passes(),
      open_blends.given(b, user, formula, as_outsider).passes(),
    ),
  )
}

proof fn same_so_far(a: State, b: State, user: User, formula: Formula, as_outsider: Bool, n: Int) {
  require look_alike(a, b, user.id, as_outsider), n >= 0
  require open_blends.given(a, user, formula, as_outsider).reaches(n),
    open_blends.given(b, user, formula, as_outsider).reaches(n)
  claim identical(
    open_blends.given(a, user, formula, as_outsider).after(n).opened,
    open_blends.given(b, user, formula, as_outsider).after(n).opened,
  )
  claim identical(
    open_blends.given(a, user, formula, as_outsider).after(n).waiting,
    open_blends.given(b, user, formula, as_outsider).after(n).waiting,
  )

  if n > 0 { same_so_far(a, b, user, formula, as_outsider, n - 1) }
}
