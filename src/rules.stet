// The rules that every change has to follow, whichever mutation made it. If one is broken, nothing
// is saved. Those with a `proved require` are also proved never to be broken.
part of state

pub State is saved_state.Stored {
  keeps_members = true
  keeps_jobs = true

  fn rules(before: State, after: State, edit tx: saved_state.Tx) {
    // A new table won't compile until it's listed here.
    State { names, colorists, clients, products, blends, versions, visits, shares, requests } =
      after

    only_own_profile = names.all_changes(before.names, (id, _, _) => id == tx.user_id)
      and colorists.all_changes(before.colorists, (id, _, _) => id == tx.user_id)
    tx.guard_rule("only they can change someone's name or salon", only_own_profile)

    is_her_choice = clients.all_changes(before.clients, (key, _, _) => key.1 == tx.user_id)
    kept_choices = tx.keeps_rule("only a client chooses her colorists", is_her_choice)
    proved require kept_choices

    only_own_shelf = products.all_changes(before.products, (key, _, _) => key.0 == tx.user_id)
    tx.guard_rule("only a colorist stocks her shelf", only_own_shelf)

    only_own_blends = blends.all_changes(before.blends, (_, old_blend, new_blend) => {
      new_blend?.maker_id == tx.user_id and (old_blend is none or old_blend?.maker_id == tx.user_id)
    })

    kept_blends = tx.keeps_rule("only its maker can change, open or close a blend", only_own_blends)
    proved require kept_blends

    versions_are_fixed = versions.all_old_rows(before.versions, _ => false)
    kept_versions = tx.keeps_rule("a version of a blend never changes", versions_are_fixed)
    proved require kept_versions

    // Ids sort in the order that they were made.
    is_made_of_earlier = versions.all_changes(before.versions, (id, _, version) => {
      formula = version?.formula.read(private_rows.read_as(tx.user_id)) else return false
      after.blend_of(id)?.maker_id == tx.user_id
        and blends_in(formula).all(inner => inner < id and before.may_mix(tx.user_id, inner))
    })

    tx.guard_rule("a maker's blend holds only earlier blends that she may mix", is_made_of_earlier)

    is_her_colorist = visits.all_changes(before.visits, (_, old_visit, new_visit) => {
      visit = old_visit else new_visit else return true
      visit.colorist_id == tx.user_id and before.clients.has((tx.user_id, visit.client_id))
    })

    kept_colorist =
      tx.keeps_rule("only a colorist whom the client has chosen writes her visits", is_her_colorist)
    proved require kept_colorist

    is_just_corrected = visits.all_changes(before.visits, (_, old_visit, new_visit) => {
      was = old_visit else return new_visit?.recorded_at == tx.now
      kept = new_visit else was
      tx.now < was.recorded_at + time_to_correct
        and (kept.colorist_id, kept.client_id, kept.recorded_at)
          == (was.colorist_id, was.client_id, was.recorded_at)
    })

    kept_visits =
      tx.keeps_rule("a visit is fixed after seven days, and never changes hands", is_just_corrected)
    proved require kept_visits

    mixes_own = visits.all_changes(before.visits, (_, _, new_visit) => {
      visit = new_visit else return true
      details = visit.details.read(private_rows.read_as(visit.client_id)) else return false
      blends_in(details.formula).all(id => before.may_mix(tx.user_id, id))
    })

    tx.guard_rule("a visit's formula has only blends that its colorist may mix", mixes_own)

    // A share also goes when its visit does.
    is_hers_to_share = shares.all_changes(before.shares, (key, _, share) => {
      visit = visits.get(key.0) else return share is none
      visit.client_id == tx.user_id and (share is none or colorists.has(key.1))
    })

    kept_shares =
      tx.keeps_rule("only the client shares her visits, and only with a colorist", is_hers_to_share)
    proved require kept_shares

    is_answered_once = requests.all_changes(before.requests, (_, old_request, new_request) => {
      match (old_request, new_request) {
        (none, some(sent)) => sent.sender_id == tx.user_id
          and sent.status is :waiting
          and before.blend_of(sent.version_id)?.maker_id == sent.maker_id
        (some(withdrawn), none) =>
          withdrawn.sender_id == tx.user_id and withdrawn.status is :waiting
        (some(asked), some(answered)) => asked.maker_id == tx.user_id
          and asked.status is :waiting
          and answered == Request { ..asked, status: answered.status, reply: answered.reply }
        (none, none) => true
      }
    })

    kept_requests =
      tx.keeps_rule("only a blend's maker answers a request, and only once", is_answered_once)
    proved require kept_requests
  }
}
