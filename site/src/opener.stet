// Opens a file of a plant's own trends, or says why it can't.
import icons { Icon }
import uploads
import widgets/dialog
import ./desk
import ./recording
import ./study { OwnFile }

var is_choosing = false

// Why the last file wasn't opened.
var problem: Text? = none

// Of several files, it opens the first.
pub action open(files: List<File>) {
  restart if running

  file = files.first() else return
  name = Files.name(file)
  (@is_choosing, @problem) = (false, none)
  bytes = await Files.read_bytes(file) else {
    @problem = "{name} couldn't be read."
    return
  }

  // A large file takes some seconds, so the button says so first.
  await next_draw()
  contents = recording.read(bytes) catch e {
    @problem = "{name} wasn't opened. Line {e.line}: {e.reason}."
    return
  }

  desk.start_on(OwnFile { name, contents })
}

pub view Opener() {
  <button class="small" aria-busy={open.running} on.click={@is_choosing = true}>
    "Open a file"
  </button>
  if @is_choosing {
    <dialog.Dialog
      class="opener"
      aria-label="Search your own trends"
      on.close={@is_choosing = false}
    >
      <h2>"Search your own trends"</h2>
      <p>
        "Choose a CSV file from your historian, or drop one anywhere on the page. "
        "It stays in this browser, and isn't kept after a reload."
      </p>
      <Form/>
      <footer>
        <button on.click={@is_choosing = false}>"Cancel"</button>
        <uploads.FileButton
          class="primary"
          autofocus
          accept=".csv,text/csv"
          multiple={false}
          on.files={open(value)}
        >
          "Choose a file"
        </uploads.FileButton>
      </footer>
    </dialog.Dialog>
  }
}

view Form() {
  <pre tabindex="0">{recording.example}</pre>
  <ul>
    <li>
      "It's UTF-8, and Time comes first. Times are whole minutes, each later than the last, and cover from an hour to a week."
    </li>
    <li>
      "Each of up to 60 loops has a target (SP), a measurement (PV), a command (OP) and a mode. Other columns are ignored. "
      "Any mode with MAN in it, in either case, is manual, as MANUAL and IMAN are. AUTO and CAS are automatic, and any other word is a lost cell."
    </li>
    <li>
      "Under PV, the Range row gives the range and any unit of both SP and PV. OP runs from 0 to 100."
    </li>
    <li>
      "A missing row or a bad cell loses a minute. In each column, up to ten lost minutes in a row are held at the good value before them, even MAN. The lines and the search go on with it, and the cursor says “(held)”."
    </li>
    <li>
      "A longer run, or one at the start or the end of the file, isn't held at all. It leaves a gap, and the search goes round it."
    </li>
  </ul>
}

pub view Problem() {
  if @problem is some(problem) {
    <div class="alert danger problem" role="alert">
      <span>{problem}</span>
      <button class="ghost icon small" aria-label="Dismiss" on.click={@problem = none}>
        <Icon name={icons.x}/>
      </button>
    </div>
  }
}
