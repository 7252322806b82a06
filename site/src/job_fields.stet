// The part of a crew's form in which its jobs are added, removed and put in order.
import editing { Draft }
import icons { Icon }
import extra/sortable { Move, Sortable }
import ../../src/festival { ShownZone }
import ./parts { ZoneSelect }

// A zone can't tell the rows apart while they may be blank or repeat, so each has an id of its own.
data JobRow { id: Int, position: Int }

pub view JobFields(edit jobs: Draft<List<Int>>, zones: [ShownZone]) {
  // A row that has been added since the last move or removal takes a number above all of these.
  var ids: List<Int> = []
  live unused = (@ids.max() else 0) + 1
  live rows =
    List.filled_by(@jobs.size, at => JobRow { id: @ids.get(at) else (@unused + at), position: at })

  fn remove(id: Int) {
    position = @rows.find_where(row => row.id == id) else return
    @ids = @rows.map(row => row.id).filter(other => other != id)
    _ = @jobs.remove(position)
  }

  fn move(moved: Move<Int>) {
    @ids = @rows.map(row => row.id)
    moved.apply(edit @ids, id => id)
    job = @jobs.remove(moved.from.index)
    @jobs.insert(moved.to.index, job)
  }

  <div class="stack tight job-fields">
    if @jobs.size == 1 {
      <ZoneSelect label="Works in" zones={zones} value={edit @jobs[0]}/>
    } else {
      <Sortable
        items={@rows}
        id={row => row.id}
        name={row => "job {row.position + 1}"}
        label="Jobs"
        by_handle_only
        on.move={move(value)}
      >
        view row(job) {
          if job.position < @jobs.size {
            <div class="job-row">
              <ZoneSelect
                label="Job {job.position + 1}"
                zones={zones}
                value={edit @jobs[job.position]}
              />
              <button
                type="button"
                class="ghost icon"
                aria-label="Remove job {job.position + 1}"
                on.click={remove(job.id)}
              >
                <Icon name={icons.x}/>
              </button>
            </div>
          }
        }
      </Sortable>
      <small class="muted">"Jobs are planned in this order, which can change the score."</small>
    }
    <button type="button" class="ghost small" form-part={edit @jobs} on.click={_ = @jobs.add()}>
      <Icon name={icons.plus}/>"Add a job"
    </button>
  </div>
}
