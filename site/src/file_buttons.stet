// The buttons that take her notebook out of this browser, and bring it into another.
import browser
import icons { Icon }
import uploads { FileButton }
import widgets/toasts
import ./desk
import ./notebook_file { file_text, notebook_in_file }

fn save_file() {
  // Every change to her notebook tries to store it, so this makes none.
  claim never uses Storage.set

  name = "metaphor-notebook-{desk.local_today()}.json"
  Files.download(File([file_text(desk.notebook)], name, type: "application/json"))
}

action load_file(file: File) {
  queue if running

  claim never uses Storage.set except [desk.load]

  if await Files.read_text(file) is some(text) and notebook_in_file(text) is some(notebook) {
    desk.load(notebook)
  } else {
    reason = "isn't a notebook from this page, or can't be read whole"
    toasts.show(
      "“{Files.name(file)}” {reason}, so nothing has changed.",
      kind: :error,
      duration: 10s,
    )
  }
}

pub view FileButtons() {
  <div class="files">
    <p>
      "Save your notebook to a file, Shortlist included, to keep it safe or load it in another "
      "browser. Loading adds to what's there, and takes nothing away."
    </p>
    <div class="row">
      <button on.click={save_file()}><Icon name={icons.download}/>"Save to a file"</button>
      <FileButton
        accept=".json,application/json"
        multiple={false}
        on.files={for file in value { load_file(file) }}
      >
        <Icon name={icons.upload}/>"Load a file"
      </FileButton>
    </div>
  </div>
}
