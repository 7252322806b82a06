// Who is in a crew, and so can see its wristband.
import avatar { Avatar }
import text_search
import widgets/combobox { Combobox }
import ../../src/people { Person }

pub view CrewPeople(crew_id: Text, everyone: [Person]) {
  var search = ""
  live members = everyone.filter(person => person.crew?.id == crew_id)
  live matches = everyone.filter(person => {
    person.crew?.id != crew_id
      and not person.is_disabled
      and text_search.contains("{person.name} {person.email}", @search)
  })

  <div class="card stack">
    <h2>"People"</h2>
    if @members.is_empty() {
      <p class="muted">"Nobody is in this crew yet, so only organizers can see its wristband."</p>
    }
    <ul class="list" tabindex="-1">
      for person in @members {
        <li>
          <Avatar name={person.name}/>
          <div>{person.name}<small>{person.email}</small></div>
          <button
            class="ghost small"
            aria-label="Remove {person.name}"
            on.click={await Server.people.leave_crew(person.id, crew_id)}
          >
            "Remove"
          </button>
        </li>
      }
    </ul>
    <Combobox
      aria-label="Add someone"
      placeholder="Add someone by name or email"
      no_options="Nobody matches. You can invite them on the People screen."
      text={@search}
      options={@matches}
      on.input={@search = value}
      on.pick={
        @search = ""
        Server.people.join_crew(value.id, crew_id)
      }
    >
      view row(person) {
        <span>
          "{person.name} "
          <small class="muted">
            {person.email}
            if person.crew is some(other) { ", now in {other.name}" }
          </small>
        </span>
      }
    </Combobox>
  </div>
}
