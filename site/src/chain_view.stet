import icons { Icon }
import ./casting { Casting, Role }
import ./catalog { catalog }
import ./desk
import ./search { Brief }
import ./web { Link, Stop }
import ./wording { full_link_name, link_name }

// Both subjects' chains, side by side. `brief` is the search that found them, and a pin has none.
pub view BothChains(first: Str, second: Str, casting: Casting, brief: Brief?) {
  <div class="chains">
    <Chain class="first" brief={brief} subject={first} role={casting.first}/>
    <Chain class="second" brief={brief} subject={second} role={casting.second}/>
  </div>
}

view Chain(brief: Brief?, subject: Str, role: Role, ...ol) {
  <ol class="chain" aria-label="From {subject} to the {role.part.name}" ...>
    <li><span class="stop subject">{subject}</span></li>
    for link in role.chain key link {
      <li>
        <StrikeButton brief={brief} link={link}/>
        <StopName stop={link.to}/>
      </li>
    }
  </ol>
}

pub view StopName(stop: Stop) {
  <span class="stop" class.part={stop is :part(_, _)}>{stop.label()}</span>
  if catalog.web.general.has(stop) { <small class="general">"very general"</small> }
}

// The line between two stops is the button that strikes it out.
pub view StrikeButton(brief: Brief?, link: Link) {
  <button
    type="button"
    class="plain strike"
    aria-label="Strike out {link_name(link)}"
    data-tip="Strike out {full_link_name(link)}"
    data-tip-side="right"
    on.click={desk.strike(link, brief)}
  >
    <span><Icon name={icons.x}/></span>
  </button>
}
