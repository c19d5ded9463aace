// The buttons that take her notebook out of this browser, and bring it into another.
import browser
import icons { Icon }
import ./desk
import ./notebook_file { file_text }

fn save_file() {
  name = "metaphor-notebook-{desk.local_today()}.json"
  Files.download(File([file_text(desk.notebook)], name, type: "application/json"))
}

pub view FileButtons() {
  <div class="files">
    <p>
      "Save your notebook to a file, Shortlist included, to keep it safe or load it in another "
      "browser."
    </p>
    <div class="row">
      <button on.click={save_file()}><Icon name={icons.download}/>"Save to a file"</button>
    </div>
  </div>
}
