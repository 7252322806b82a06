// Who changed what, newest first.
import calls
import router
import widgets/dialog
import widgets/relative_time { RelativeTime }
import ../../src/account
import ../../src/activity { ShownEntry }
import ../../src/festival
import ./effects { EffectList, is_a_loss, summary }
import ./shell { Shell }

view ActivityScreen(before: Text? = none) at "/activity" in Shell {
  live page = await Server.activity.newest(before)
  live is_admin = await Server.account.is_admin()

  <title>"Activity"</title>
  <header>
    <hgroup>
      <h1>"Activity"</h1>
      <p>"Every change to the site, and what it did to the crews."</p>
    </hgroup>
    if @is_admin and before is none and @page.entries.first() is some(latest) {
      <StartOver latest_id={latest.id}/>
    }
  </header>
  if @page.entries.is_empty() { <p class="empty">"Nothing has happened yet."</p> }
  <ul class="list activity">
    for entry in @page.entries { <EntryRow entry={entry}/> }
  </ul>
  <div class="row">
    if before is not none { <a href="/activity">"Newest"</a> }
    if @page.next is some(next) { <a href="/activity?before={next}">"Older"</a> }
  </div>
}

view EntryRow(entry: ShownEntry) {
  <li>
    <div>
      <p><b>{entry.who}</b>" {entry.what}"</p>
      if not entry.effects.is_empty() {
        <details>
          <summary class.danger={entry.effects.any(is_a_loss)}>{summary(entry.effects)}</summary>
          <EffectList effects={entry.effects}/>
        </details>
      }
    </div>
    <RelativeTime class="muted" at={entry.at} is_past={true}/>
  </li>
}

view StartOver(latest_id: Text) {
  live decision = calls.deciding_on(latest_id)

  action clear() {
    skip if running

    detail = "This deletes every zone, gate and crew, the list of wristbands to take back, and this record. People keep their accounts."
    if await dialog.confirm(
      "Start over?",
      detail: detail,
      accept: "Delete everything",
      is_destructive: true,
    ) {
      await Server.festival.clear(@decision.seen)
      router.push("/map")
    }
  }

  <button class="ghost" on.click={clear()}>"Start over"</button>
}
