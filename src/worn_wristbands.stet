// No change may lose track of a wristband that's out. `State.rules` checks that at each save.
part of state

fn State.tracks_wristbands_of(self, before: State, accounts: members.Members) -> Bool {
  // A crew keeps a wristband, or it's listed. Only one that's cut off can hand it straight in.
  of_crews = @crews.all_changes(before.crews, (id, was, now) => {
    crew = crew_in(was) else return true
    worn = crew.handed_out else return true
    if now is none { return @newly_lists(before, id, worn) }
    crew_in(now)?.handed_out is not none or crew.is_cut_off()
  })

  // A deleted crew's entry has its people, and someone who is disabled was listed then. A rule
  // can't tell whether an account that's now gone had been disabled.
  of_people = @memberships.all_changes(before.memberships, (id, was, _) => {
    crew_id = was else return true
    worn = crew_in(before.crews.get(crew_id))?.handed_out else return true
    accounts.get(id)?.disabled != false or @newly_lists(before, id, worn)
  })

  of_crews and of_people and @take_backs.all_changes(before.take_backs, (_, was, now) => {
    was is none or (now is none and @activity.size() > before.activity.size())
  })
}

fn State.newly_lists(self, before: State, wearer_id: Str, worn: [Printed]) -> Bool {
  not @take_backs.all_changes(before.take_backs, (_, _, now) => {
    stored = now else return true
    entry = stored.read(private_rows.read_as(stored.owner)) else return true
    not entry.is_worn_by(wearer_id) or entry.zones != worn
  })
}

fn crew_in(row: Private<Crew>?) -> Crew? {
  stored = try row
  stored.read(private_rows.read_as(stored.owner))
}
