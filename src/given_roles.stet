// No invitation as organizer or admin may outlast the admin who gave that role. `State.rules`
// checks that at each save.
part of state

// Invitations from before `role_givers` was kept have no row there, and are let be.
fn State.has_admin_behind_invitations(self, accounts: members.Members, caller_id: Str) -> Bool {
  are_traced = accounts.new_roles().all(given => {
    given.role < Role.organizer.rank()
      or accounts.get(given.id)?.invited != true
      or @role_givers.get(given.id) == caller_id
  })

  are_traced and @role_givers.all().to_list().all(((id, giver_id)) => {
    accounts.get(id)?.invited != true
      or (accounts.get(giver_id) is some(giver)
        and giver.role >= Role.admin.rank()
        and not giver.disabled)
  })
}
