// Every scene, for browsing, and for marking those that she has drawn before any search finds them.
import text_search
import ./catalog { catalog }
import ./desk
import ./notebook { Reason }
import ./rest_buttons { BringBack, SetAside }
import ./scenes { Kind, Part, Scene }
import ./sketch { PlainSketch }
import ./web { Link }
import ./wording { rest_status }

const links_by_end =
  catalog.web.links.filter(link => link.to is :part(_, _)).group_by(link => link.to)

fn links_to(scene: Scene, part: Part) -> [Link] { links_by_end[scene.stop(part)] }

fn mentions(scene: Scene, typed: Str) -> Bool {
  cues = scene.parts.flat_map(part => links_to(scene, part).map(link => link.from.label()))
  names = scene.parts.map(part => scene.stop(part).label())
  texts = [scene.title, scene.gist].list() + names + cues
  texts.any(text => text_search.contains(text, typed.trim()))
}

pub view CatalogView() {
  var typed = ""
  live shown = catalog.scenes.filter(scene => mentions(scene, @typed))

  <div class="browse">
    <input
      type="search"
      aria-label="Search the catalog"
      placeholder="Search the catalog"
      value={edit @typed}
    />
    <p role="status">
      "{@shown.size.with_noun("scene", "scenes")}"
      if @shown.is_empty() {
        ". Try a shorter word."
      } else {
        ", with the words that lead to each part."
      }
    </p>
  </div>
  for kind in Kind.all {
    shelf = @shown.filter(scene => scene.kind == kind)
    if shelf.is_empty() { continue }
    <section class="shelf">
      <h2>{kind.plural}</h2>
      <div class="entries">
        for scene in shelf { <Entry scene={scene}/> }
      </div>
    </section>
  }
}

view Entry(scene: Scene) {
  live rest = desk.resting.first_where(((id, _)) => id == scene.id)?.1

  <article class="metaphor entry" class.resting={@rest is not none} tabindex="-1">
    <PlainSketch scene={scene}/>
    <header>
      <h3>{scene.title}</h3>
      <p class="gist">{scene.gist}</p>
    </header>
    <ul>
      for part in scene.parts { <Cues scene={scene} part={part}/> }
    </ul>
    <footer>
      if @rest is some(rest) {
        <small>{rest_status(rest, desk.today)}</small>
        <BringBack scene_id={scene.id}/>
      }
      if @rest?.reason != Reason.drawn { <SetAside scene={scene} reason={:drawn}/> }
    </footer>
  </article>
}

view Cues(scene: Scene, part: Part) {
  <li>
    <b>"The {part.name}: "</b>
    for i, link in links_to(scene, part) key i {
      if i > 0 { ", " }
      if desk.notebook.has_struck(link) {
        <del>{link.from.label()}</del>
      } else {
        {link.from.label()}
      }
    }
  </li>
}
