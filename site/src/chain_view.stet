import icons { Icon }
import ./casting { Casting, Role }
import ./catalog { catalog }
import ./desk
import ./search { Brief }
import ./web { Link }
import ./wording { link_name }

// Both subjects' chains, side by side.
pub view BothChains(brief: Brief, casting: Casting) {
  <div class="chains">
    <Chain class="first" brief={brief} subject={brief.first} role={casting.first}/>
    <Chain class="second" brief={brief} subject={brief.second} role={casting.second}/>
  </div>
}

view Chain(brief: Brief, subject: Str, role: Role, ...ol) {
  <ol class="chain" aria-label="From {subject} to the {role.part.name}" ...>
    <li><span class="stop subject">{subject}</span></li>
    for link in role.chain key link {
      <li>
        <StrikeButton brief={brief} link={link}/>
        <span class="stop" class.part={link.to is :part(_, _)}>{link.to.label()}</span>
        if catalog.web.general.has(link.to) { <small class="general">"very general"</small> }
      </li>
    }
  </ol>
}

// The line between two stops is the button that strikes it out.
view StrikeButton(brief: Brief, link: Link) {
  <button
    type="button"
    class="plain strike"
    aria-label="Strike out {link_name(link)}"
    data-tip="Strike out {link_name(link)}"
    data-tip-side="right"
    on.click={desk.strike(link, brief)}
  >
    <span><Icon name={icons.x}/></span>
  </button>
}
