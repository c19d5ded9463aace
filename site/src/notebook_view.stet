// Lists everything that she has ruled out, each with a way to take it back.
import ./catalog { scene_title }
import ./desk
import ./wording { link_name, rest_status }

pub view NotebookView() {
  <div class="notebook" tabindex="-1">
    <StruckLinks/>
    <RestingScenes/>
  </div>
}

view StruckLinks() {
  <section class="struck">
    <h2>"Struck out"</h2>
    <p>"These links support no result, for any subjects, unless you restore them."</p>
    <ul>
      for link in desk.notebook.struck.reversed() key link {
        <li>
          <div>
            <del>{link_name(link)}</del>
            if link.to is :part(scene, _) { <small>{scene_title(scene)}</small> }
          </div>
          <button
            class="small"
            aria-label="Restore {link_name(link)}"
            on.click={desk.restore(link)}
          >
            "Restore"
          </button>
        </li>
      }
    </ul>
    if desk.notebook.struck.is_empty() {
      <p class="blank">"None yet. Press the × on any link in a chain."</p>
    }
  </section>
}

view RestingScenes() {
  <section class="resting">
    <h2>"Set aside"</h2>
    <p>"These scenes are left out of every search, and come back by themselves."</p>
    <ul>
      for (scene, rest) in desk.resting key scene {
        <li>
          <div><span>{scene_title(scene)}</span><small>{rest_status(rest, desk.today)}</small></div>
          <button
            class="small"
            aria-label="Bring back {scene_title(scene)}"
            on.click={desk.bring_back(scene)}
          >
            "Bring back"
          </button>
        </li>
      }
    </ul>
    if desk.resting.is_empty() {
      <p class="blank">"None yet. Press “Drawn lately” or “Not today” on a sketch."</p>
    }
  </section>
}
