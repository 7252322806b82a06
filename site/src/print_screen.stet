// A sheet of wristbands for the desk to print.
import icons { Icon }
import ../../src/festival
import ./band_notices { standing_of }
import ./shell { Shell }
import ./wristband { Wristband }

view PrintScreen(edit all: Bool = false) at "/wristbands" in Shell {
  live overview = await Server.festival.overview()
  live wanted = @overview.crews
    .filter(
      crew => standing_of(crew) is :to_collect | :to_swap or (@all and standing_of(crew) is :ready)
    )
    .sorted_by(crew => crew.details.name.lower_ascii())

  <title>"Wristbands to print"</title>
  <header class="screen-only">
    <hgroup>
      <h1>"Wristbands to print"</h1>
      <p>"A crew that's cut off has none."</p>
    </hgroup>
    <label>
      <input type="checkbox" role="switch" checked={edit @all}/>"Include those handed out"
    </label>
    <button class="primary" disabled={@wanted.is_empty()} on.click={Window.print()}>
      <Icon name={icons.printer}/>"Print"
    </button>
  </header>
  if @wanted.is_empty() { <p class="empty">"No crew is waiting for a wristband."</p> }
  <div class="sheet-of-bands">
    for crew in @wanted { <Wristband crew={crew} zones={@overview.zones}/> }
  </div>
}
