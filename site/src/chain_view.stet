import ./casting { Casting, Role }
import ./catalog { catalog }
import ./search { Brief }

// Both subjects' chains, side by side.
pub view BothChains(brief: Brief, casting: Casting) {
  <div class="chains">
    <Chain class="first" subject={brief.first} role={casting.first}/>
    <Chain class="second" subject={brief.second} role={casting.second}/>
  </div>
}

view Chain(subject: Str, role: Role, ...ol) {
  <ol class="chain" aria-label="From {subject} to the {role.part.name}" ...>
    <li><span class="stop subject">{subject}</span></li>
    for link in role.chain key link {
      <li>
        <span class="link-line"></span>
        <span class="stop" class.part={link.to is :part(_, _)}>{link.to.label()}</span>
        if catalog.web.general.has(link.to) { <small class="general">"very general"</small> }
      </li>
    }
  </ol>
}
