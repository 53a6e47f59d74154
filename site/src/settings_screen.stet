// What an admin sets for the whole provider.
import editing { Draft }
import text_search
import widgets/combobox
import widgets/toasts
import ../../src/calendar
import ./calendar_form { CalendarForm }
import ./layout { Shell }
import ./parts { day_words }

view SettingsScreen() at "/settings" in Shell {
  live zones = await Server.calendar.time_zones()
  live today = await Server.calendar.today()
  live saved_calendar = await Server.calendar.get()
  var draft = Draft.of(some(@zones.chosen))
  var typed = ""
  live matches = @zones.all
    .map(zone => option_for(zone))
    .filter(option => text_search.contains(option.label, @typed))

  <title>"Settings"</title>
  <h1>"Settings"</h1>
  <form
    class="card form-card"
    edits={edit @draft}
    key={1}
    on.submit={
      await Server.calendar.set_time_zone(form)
      toasts.show("The time zone has been saved.", kind: :success)
    }
  >
    <div class="picker">
      <label for="zone">"Time zone"</label>
      <combobox.SelectField
        id="zone"
        value={edit @draft}
        options={@matches[..min(100, @matches.size)]}
        saved={option_for(@zones.chosen)}
        mode={:auto_highlight}
        on.search={@typed = value}
      />
    </div>
    <p class="muted">
      "This decides when a date has passed and when a move is due. Today is {day_words(@today)}."
    </p>
    <footer><button class="primary">"Save"</button></footer>
  </form>
  <CalendarForm saved={@saved_calendar}/>
}

fn option_for(zone: Str) -> combobox.Option {
  combobox.Option { value: zone, label: zone.replace("_", " ") }
}
