// The dialog that invites someone by email.
import widgets/toasts
import ../../src/festival { ShownCrew }
import ../../src/people
import ../../src/roles { Role }
import ./layout { Field }
import ./parts { FormButtons, FormDialog }

pub table role_label(role: Role) -> Str {
  :crew      => "Crew member"
  :organizer => "Organizer"
  :admin     => "Admin"
}

pub view InviteDialog(crews: [ShownCrew], is_admin: Bool, on.close) {
  <FormDialog title="New invitation" on.close={on.close()}>
    <form
      on.submit={
        await Server.people.invite(form)
        toasts.show("The invitation is on its way.", kind: :success)
        on.close()
      }
    >
      <Field label="Their name" name="name" required autocomplete="off" autofocus/>
      <Field label="Their email" name="email" type="email" required autocomplete="off"/>
      <label>
        "Their crew"
        <select name="crew_id">
          <option value="">"None yet"</option>
          for crew in crews.sorted_by(it => it.details.name.lower_ascii()) {
            <option value={crew.id}>{crew.details.name}</option>
          }
        </select>
      </label>
      <label>
        "Their role"
        <select name="role">
          for role in Role.all.filter(it => is_admin or it is :crew) key role {
            <option value={role}>{role_label(role)}</option>
          }
        </select>
      </label>
      if is_admin {
        <small class="muted">
          "An admin can demote or disable any other admin, including you."
        </small>
      }
      <FormButtons verb="Invite" on.cancel={on.close()}/>
    </form>
  </FormDialog>
}
