// The buttons that set a scene aside, and bring it back.
import icons { Icon }
import ./catalog { scene_title }
import ./desk
import ./notebook { Reason }
import ./scenes { Scene }

pub view SetAside(scene: Scene, reason: Reason) {
  label = if reason == :drawn { "Drawn lately" } else { "Not today" }

  <button
    class="ghost small"
    aria-label="{label}: {scene.title}"
    on.click={desk.set_aside(scene, reason)}
  >
    <Icon name={if reason == :drawn { icons.pen_line } else { icons.eye_off }}/>
    {label}
  </button>
}

// It takes an id, since the notebook may name a scene that has left the catalog.
pub view BringBack(scene_id: Text) {
  <button
    class="small"
    aria-label="Bring back {scene_title(scene_id)}"
    on.click={desk.bring_back(scene_id)}
  >
    "Bring back"
  </button>
}
