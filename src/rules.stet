// The rules that every change has to follow, whichever mutation made it. If one is broken, nothing
// is saved. Those with a `proved require` are also proved never to be broken.
part of state

pub State is saved_state.Stored {
  keeps_members = true
  keeps_jobs = true

  fn rules(before: State, after: State, edit tx: saved_state.Tx) {
    // A new table won't compile until it's listed here.
    State { names, colorists, clients, products } = after

    only_own_profile = names.all_changes(before.names, (id, _, _) => id == tx.user_id)
      and colorists.all_changes(before.colorists, (id, _, _) => id == tx.user_id)
    tx.guard_rule("only they can change someone's name or salon", only_own_profile)

    is_her_choice = clients.all_changes(before.clients, (key, _, _) => key.1 == tx.user_id)
    kept_choices = tx.keeps_rule("only a client chooses her colorists", is_her_choice)
    proved require kept_choices

    only_own_shelf = products.all_changes(before.products, (key, _, _) => key.0 == tx.user_id)
    tx.guard_rule("only a colorist stocks her shelf", only_own_shelf)
  }
}
