// The stored data. Rows are kept in memory, and each change is synced to disk before its response
// is sent.
import server/saved_state { Tx }
import server/store

// The member role of the administrator, who manages accounts and has no part in sales.
pub const admin_level = 1

pub type Role = buyer | finance | compliance | director

pub type State {
  pub roles: store.Table<Text, Role> = store.Table(),  // by member id
}

pub State is store.Tables

pub const database = saved_state.Database<State>.new()

pub State is saved_state.Stored {
  keeps_members = true

  fn rules(before: State, after: State, edit tx: Tx) {
    // With one role for life, nobody can review a sale that they proposed.
    roles_are_fixed = after.roles.all_changes(before.roles, (_, old_role, _) => {
      old_role is none and tx.role == admin_level
    })

    tx.guard_rule("a role is given once, by the administrator", roles_are_fixed)
  }
}
