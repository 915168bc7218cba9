// The rules that every change has to follow, whichever mutation made it. If one is broken, nothing
// is saved. Those with a `proved require` are also proved never to be broken.
part of state

pub State is saved_state.Stored {
  keeps_members = true
  keeps_jobs = true

  fn rules(before: State, after: State, edit tx: saved_state.Tx) {
    // A new table won't compile until it's listed here. Those with a `_` have a function below.
    State {
      names,
      colorists,
      clients,
      products,
      blends: _,
      versions,
      visits,
      shares,
      requests: _,
    } = after

    user_id = copy tx.user_id

    only_own_profile = names.all_changes(before.names, (id, _, _) => id == user_id)
      and colorists.all_changes(before.colorists, (id, _, _) => id == user_id)
    kept_profile = tx.keeps_rule("only they can change someone's name or salon", only_own_profile)
    proved require kept_profile

    only_own_shelf = products.all_changes(before.products, (key, _, _) => key.0 == user_id)
    kept_shelf = tx.keeps_rule("only a colorist stocks her shelf", only_own_shelf)
    proved require kept_shelf

    is_her_choice = clients.all_changes(before.clients, (key, _, _) => key.1 == user_id)
    kept_choices = tx.keeps_rule("only a client chooses her colorists", is_her_choice)
    proved require kept_choices

    only_own_blends = changes_only_own_blends(before, after, user_id)
    kept_blends = tx.keeps_rule("only its maker can change, open or close a blend", only_own_blends)
    proved require kept_blends

    versions_are_fixed = versions.all_old_rows(before.versions, _ => false)
    kept_versions = tx.keeps_rule("a version of a blend never changes", versions_are_fixed)
    proved require kept_versions

    is_chosen = writes_only_for_own_clients(before, after, user_id)
    kept_colorist =
      tx.keeps_rule("only a colorist whom the client has chosen writes her visits", is_chosen)
    proved require kept_colorist

    is_in_time = changes_only_recent_visits(before, after, tx.now)
    kept_visits =
      tx.keeps_rule("a visit is fixed after seven days, and never changes hands", is_in_time)
    proved require kept_visits

    is_hers = shares_only_own_visits(before, after, user_id)
    kept_shares =
      tx.keeps_rule("only the client shares her visits, and only with a colorist", is_hers)
    proved require kept_shares

    none_is_left = leaves_no_share_behind(before, after)
    kept_deletes = tx.keeps_rule("a deleted visit takes its shares with it", none_is_left)
    proved require kept_deletes

    ends_later =
      shares.all_new_values(before.shares, share => share.ends_at, ends_at => tx.now < ends_at)
    kept_ends = tx.keeps_rule("a share is saved with time left to run", ends_later)
    proved require kept_ends

    is_in_turn = moves_requests_in_turn(before, after, user_id)
    kept_requests =
      tx.keeps_rule("only a blend's maker answers a request, and only once", is_in_turn)
    proved require kept_requests

    is_premix = requests_only_premixes(before, after, user_id)
    tx.guard_rule("a colorist requests only another's closed blend, or a refill", is_premix)

    // A request doesn't say which visit it's for, so testing the rest of rule 14 would mean working
    // out every recipe that its sender can read. All of it is proved instead.
    if not tx.skips_proof {
      proved require if before.has_ordered_ids() {
        requests_only_listed_premixes(before, after, user_id, tx.now)
      }
    }

    // The last three look inside private rows, which main.stet doesn't let a helper do.
    is_made_of_earlier = versions.all_changes(before.versions, (id, _, version) => {
      formula = version?.formula.read(private_rows.read_as(user_id)) else return false
      after.blend_of(id)?.maker_id == user_id
        and blends_in(formula)
          .all(inner => before.versions.has(inner) and before.may_mix(user_id, inner))
    })

    kept_layers = tx.keeps_rule(
      "a maker's blend holds only earlier blends that she may mix",
      is_made_of_earlier,
    )
    proved require kept_layers

    mixes_own = visits.all_changes(before.visits, (_, _, new_visit) => {
      visit = new_visit else return true
      details = visit.details.read(private_rows.read_as(visit.client_id)) else return false
      details.bowls.all(bowl => blends_in(bowl.formula).all(id => before.may_mix(user_id, id)))
    })

    kept_mixes =
      tx.keeps_rule("a visit's formula has only blends that its colorist may mix", mixes_own)
    proved require kept_mixes

    has_names = visits.all_changes(before.visits, (_, _, new_visit) => {
      visit = new_visit else return true
      details = visit.details.read(private_rows.read_as(visit.client_id)) else return false
      are_told_apart(details.bowls)
    })

    kept_names = tx.keeps_rule("each of several bowls has a name of its own", has_names)
    proved require kept_names
  }

  // These are also tested of all the saved rows, whenever another build may have saved them.
  fn invariants(before: State, after: State, edit checks: saved_state.Checks) {
    ends_on_time = after.shares.all_changes(
      before.shares,
      (_, _, share) => ends_at_a_midnight(share else return true),
    )
    checks.guard_rule("a share ends as its last day does, somewhere in the world", ends_on_time)

    // The store promises that later ids sort after earlier ones, even if the clock is set back. No
    // proof knows that, and mixing.stet depends on it.
    is_in_order = after.versions.all_changes(before.versions, (id, _, new_version) => {
      version = new_version else return true
      formula = version.formula.read(private_rows.read_as(version.formula.owner)) else return false
      formula.all(line => if line.ingredient is :blend(inner) { inner < id } else { true })
    })

    checks.guard_rule("a blend's id sorts after those of the blends in it", is_in_order)

    // The proof of the last line isn't found without this step.
    prove if checks.have_passed() { is_in_order }
    proved require if before.has_ordered_ids() and checks.have_passed() { after.has_ordered_ids() }
  }
}

pub spec fn State.has_ordered_ids(self) -> Bool {
  every id: Text {
    if recipe_specs.saved_formula(self, id) is some(formula) {
      every line in formula {
        if line.ingredient is :blend(inner) { inner < id }
      }
    }
  }
}

pub proof fn new_state_has_ordered_ids() { claim State {}.has_ordered_ids() }

// This also keeps a blend from being removed, or handed to someone else.
fn changes_only_own_blends(before: State, after: State, user_id: Str) -> Bool {
  after.blends.all_changes(before.blends, (_, old_blend, new_blend) => {
    new_blend?.maker_id == user_id and (old_blend is none or old_blend?.maker_id == user_id)
  })
}

fn writes_only_for_own_clients(before: State, after: State, user_id: Str) -> Bool {
  after.visits.all_changes(before.visits, (_, old_visit, new_visit) => {
    visit = old_visit else new_visit else return true
    visit.colorist_id == user_id and before.clients.has((user_id, visit.client_id))
  })
}

// The seven days are spelled out, so that a slip in access.stet can't move the rule too.
fn changes_only_recent_visits(before: State, after: State, now: Moment) -> Bool {
  after.visits.all_changes(before.visits, (_, old_visit, new_visit) => {
    was = old_visit else return new_visit?.recorded_at == now
    kept = new_visit else was
    now < was.recorded_at + 24h * 7
      and (kept.colorist_id, kept.client_id, kept.recorded_at)
        == (was.colorist_id, was.client_id, was.recorded_at)
  })
}

fn are_told_apart(bowls: [Bowl]) -> Bool {
  claim result == visit_specs.have_own_names(bowls)

  names = bowls.map(bowl => unicode.name_key(bowl.name))
  for at, name in names {
    if names.size > 1 and (name == "" or names[..at].has(name)) { return false }
  }

  true
}

// Whoever deletes a visit may remove its shares.
fn shares_only_own_visits(before: State, after: State, user_id: Str) -> Bool {
  after.shares.all_changes(before.shares, (key, _, share) => {
    visit = after.visits.get(key.0) else return share is none
    visit.client_id == user_id and (share is none or after.colorists.has(key.1))
  })
}

fn leaves_no_share_behind(before: State, after: State) -> Bool {
  after.visits.all_changes(before.visits, (id, _, visit) => {
    visit is not none or after.shares.count_under(id) == 0
  })
}

// Clocks are from 14 hours ahead of UTC to 12 behind it.
fn ends_at_a_midnight(share: Share) -> Bool {
  midnight_in_utc = share.last_day.start_of_day() + 24h
  midnight_in_utc - 14h <= share.ends_at <= midnight_in_utc + 12h
}

// Its sender adds a request. While it waits, she may withdraw it, or the blend's maker may answer.
fn moves_requests_in_turn(before: State, after: State, user_id: Str) -> Bool {
  after.requests.all_changes(before.requests, (_, old_request, new_request) => {
    match (old_request, new_request) {
      (none, some(sent)) => sent.sender_id == user_id
        and sent.status is :waiting
        and before.blend_of(sent.version_id)?.maker_id == sent.maker_id
      (some(withdrawn), none) => withdrawn.sender_id == user_id and withdrawn.status is :waiting
      (some(asked), some(answered)) => asked.maker_id == user_id
        and asked.status is :waiting
        and answered == Request { ..asked, status: answered.status, reply: answered.reply }
      (none, none) => true
    }
  })
}

fn requests_only_premixes(before: State, after: State, user_id: Str) -> Bool {
  after.requests.all_changes(before.requests, (_, old_request, new_request) => {
    (none, some(sent)) = (old_request, new_request) else return true
    blend = before.blend_of(sent.version_id) else return false
    before.colorists.has(user_id)
      and ((blend.is_closed and blend.maker_id != user_id)
        or before.was_supplied(user_id, sent.version_id))
  })
}

spec fn requests_only_listed_premixes(
  before: State,
  after: State,
  user_id: Str,
  now: Moment,
) -> Bool {
  every id: Text {
    if before.requests.row(id) is none and after.requests.row(id) is some(sent) {
      before.colorists.has(user_id)
        and premix_specs.may_request(before, user_id, now, sent.version_id)
    }
  }
}
