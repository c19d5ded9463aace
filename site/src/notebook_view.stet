// The Notebook tab. It has the buttons that save and load a file, and lists her strikes, the scenes
// that she has set aside and her own links, each with a way to take it back.
import ./catalog { scene_title }
import ./desk
import ./file_buttons { FileButtons }
import ./rest_buttons { BringBack }
import ./web { Link }
import ./wording { full_link_name, link_name, rest_status }

pub view NotebookView() {
  <FileButtons/>
  <div class="notebook" tabindex="-1">
    <StruckLinks/>
    <RestingScenes/>
    <OwnWords/>
  </div>
}

view StruckLinks() {
  <section class="struck">
    <h2>"Struck out"</h2>
    <p>
      "These links support no result, for any subjects, unless you restore them. "
      "A link to a part belongs to one scene alone."
    </p>
    <ul>
      for link in desk.notebook.struck.reversed() key link {
        <li>
          <div>
            <del>{link_name(link)}</del>
            if link.to is :part(scene, _) { <small>{scene_title(scene)}</small> }
          </div>
          <RestoreButton link={link}/>
        </li>
      }
    </ul>
    if desk.notebook.struck.is_empty() {
      <p class="blank">"None yet. Press the × on any link in a chain."</p>
    }
  </section>
}

// Only this view may call `desk.restore`, so keep it to the one button.
view RestoreButton(link: Link) {
  <button class="small" aria-label="Restore {full_link_name(link)}" on.click={desk.restore(link)}>
    "Restore"
  </button>
}

view RestingScenes() {
  <section class="resting">
    <h2>"Set aside"</h2>
    <p>"These scenes are left out of every search, and come back by themselves."</p>
    <ul>
      for (scene, rest) in desk.resting key scene {
        <li>
          <div><span>{scene_title(scene)}</span><small>{rest_status(rest, desk.today)}</small></div>
          <BringBack scene_id={scene}/>
        </li>
      }
    </ul>
    if desk.resting.is_empty() {
      <p class="blank">"None yet. Press “Drawn lately” or “Not today” on a sketch."</p>
    }
  </section>
}

view OwnWords() {
  <section class="own">
    <h2>"Your own links"</h2>
    <p>"These are searched like any other link, and can be struck out too."</p>
    <ul>
      for subject, words in desk.notebook.own {
        <li>
          <div><span>{subject}</span><small>{words.join(", ")}</small></div>
          <button
            class="small"
            aria-label="Remove your links from {subject}"
            on.click={desk.forget(subject)}
          >
            "Remove"
          </button>
        </li>
      }
    </ul>
    if desk.notebook.own.is_empty() {
      <p class="blank">"None yet. Enter a subject that the web doesn't know."</p>
    }
  </section>
}
