import icons { Icon }
import router
import site
import uploads
import widgets/shortcuts
import widgets/tooltips
import ./answers
import ./cards
import ./closeup
import ./commands
import ./desk
import ./evidence
import ./guide
import ./historian { Historian }
import ./opener
import ./plant_map
import ./plot
import ./study
import ./surface
import ./suspects
import ./timeline
import ./wall
import ./week

const config = site.Config { base: "./" }

with Historian = historian.Simulated {}

view Page() {
  var listener = shortcuts.Listener()

  <uploads.DropZone
    class="app"
    on.files={opener.open(value)}
    on.keydown={if @listener.press(event, commands.all) is some(id) { commands.run(id) }}
    on.pointerup={surface.zoom_if_double(event)}
  >
    <Masthead/>
    <opener.Problem/>
    <cards.Cards/>
    <main class="workspace">
      <section class="panel trends" aria-label="Trends">
        <div class="pinned">
          <timeline.Toolbar/>
          <timeline.Overview/>
          <div class="lane"><div></div><plot.Axis/></div>
          if desk.selected is some(index) { <closeup.Closeup subject={study.loops[index]}/> }
        </div>
        <div class="wall-frame"><wall.Wall/></div>
      </section>
      <div class="panel why">
        if desk.selected is some(index) {
          <evidence.Evidence subject={study.loops[index]}/>
        } else {
          <guide.Guide/>
        }
      </div>
      <div class="where">
        <suspects.Suspects/>
        if study.is_made_up { <plant_map.PlantMap/> }
      </div>
    </main>
    <tooltips.Tooltips/>
  </uploads.DropZone>
}

view Masthead() {
  <header class="masthead">
    <svg class="logo" viewBox="0 0 44 32" aria-hidden="true">
      <path d="M3 22h6V9h8v14h6c4 0 3-14 7-14s3 11 6 11 2-4 5-4"/>
    </svg>
    <hgroup>
      <h1>"Who Started the Wobble"</h1>
      <p>
        "One bad loop can set twenty swinging. Find it in "
        if study.is_made_up { "a week of a made-up plant." } else { "your own plant's trends." }
      </p>
    </hgroup>
    <opener.Opener/>
    if study.file is some(file) {
      <nav class="own-file" aria-label="File">
        <strong data-tip={file.name}>{file.name}</strong>
        <button class="small" on.click={desk.start_on(none)}>"Back to week {week.number}"</button>
      </nav>
    } else {
      <answers.Answers/>
      <Weeks/>
    }
  </header>
}

view Weeks() {
  <nav aria-label="Weeks">
    <button
      class="ghost icon"
      aria-label="Previous week"
      disabled={week.number == 1}
      on.click={open_week(week.number - 1)}
    >
      <Icon name={icons.chevron_left}/>
    </button>
    <strong>"Week {week.number}"</strong>
    <button
      class="ghost icon"
      aria-label="Next week"
      disabled={week.number == 52}
      on.click={open_week(week.number + 1)}
    >
      <Icon name={icons.chevron_right}/>
    </button>
  </nav>
}

fn open_week(number: Int) { router.push("?week={number}") }
