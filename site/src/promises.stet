// What a result has to be, in terms that don't depend on how it's found. None of this ever runs.
import ./casting { Casting, Role, are_apart }
import ./chains { leads }
import ./notebook { Notebook }
import ./scenes { Scene }
import ./search { Brief, Metaphor }
import ./web { Link, Stop, Web }

// The role is a part of the scene, and its chain leads there from the subject, within the reach, by
// links of the web that she hasn't struck out.
pub spec fn is_supported(
  web: Web,
  notebook: Notebook,
  scene: Scene,
  subject: Text,
  reach: Size,
  role: Role,
) -> Bool {
  scene.parts.has(role.part)
    and leads(web, :word(subject), role.chain, scene.stop(role.part), reach)
    and (every link in role.chain { not notebook.has_struck(link) })
}

// Each subject has a part of its own, and a chain that supports it.
pub spec fn fits(
  web: Web,
  notebook: Notebook,
  brief: Brief,
  scene: Scene,
  casting: Casting,
) -> Bool {
  are_apart(casting)
    and is_supported(web, notebook, scene, brief.first, brief.reach, casting.first)
    and is_supported(web, notebook, scene, brief.second, brief.reach, casting.second)
}

// The scene is among the results, with a casting that's at least as good as `rival`.
pub spec fn is_offered(web: Web, results: [Metaphor], scene: Scene, rival: Casting) -> Bool {
  any it in results { it.scene == scene and it.best().cost(web) <= rival.cost(web) }
}

// One of the castings has the same two parts as `rival`, and neither of its chains is any worse.
pub spec fn is_listed(web: Web, ways: [Casting], rival: Casting) -> Bool {
  any way in ways {
    is_as_good(web, way.first, rival.first) and is_as_good(web, way.second, rival.second)
  }
}

pub spec fn is_as_good(web: Web, role: Role, rival: Role) -> Bool {
  role.part == rival.part and web.cost(role.chain) <= web.cost(rival.chain)
}

pub spec fn are_in_order(web: Web, results: [Metaphor]) -> Bool {
  every i in 0..results.size {
    every j in i..results.size { results[i].best().cost(web) <= results[j].best().cost(web) }
  }
}

// Results that cost the same are in the order of their scenes.
pub spec fn ties_follow(web: Web, scenes: [Scene], results: [Metaphor]) -> Bool {
  every j in 0..results.size {
    every i in 0..j {
      if results[i].best().cost(web) == results[j].best().cost(web) {
        appears_before(scenes, results[i].scene, results[j].scene)
      }
    }
  }
}

// The rest are the harms that must never happen, in words that share no helper with the search.

// Each chain starts at its own subject, and ends at the part of this scene that gets its label. The
// two never end at the same place.
pub proof fn labels_are_earned(
  web: Web,
  notebook: Notebook,
  brief: Brief,
  scene: Scene,
  casting: Casting,
) {
  require fits(web, notebook, brief, scene, casting)

  spec first = casting.first
  spec second = casting.second
  claim first.chain.first()?.from == Stop.word(brief.first)
  claim second.chain.first()?.from == Stop.word(brief.second)
  claim first.chain.last()?.to == Stop.part(scene.id, first.part.name)
  claim second.chain.last()?.to == Stop.part(scene.id, second.part.name)
  claim first.chain.last()?.to != second.chain.last()?.to
}

// A strike never costs her a link between any other two stops.
pub proof fn strikes_are_narrow(notebook: Notebook, link: Link) {
  require notebook.has_struck(link)
  claim notebook.struck.has(link) or notebook.struck.has(Link { from: link.to, to: link.from })
}

// A result never shows her a pair that she has struck out, whichever way round it is.
pub proof fn strikes_hold(
  web: Web,
  notebook: Notebook,
  brief: Brief,
  scene: Scene,
  casting: Casting,
  shown: Link,
  struck: Link,
) {
  require fits(web, notebook, brief, scene, casting) and notebook.struck.has(struck)
  require casting.first.chain.has(shown) or casting.second.chain.has(shown)
  claim (shown.from, shown.to) != (struck.from, struck.to)
  claim (shown.from, shown.to) != (struck.to, struck.from)
}

// A result that leans on a general word never sits above an equally short one that leans on none.
pub proof fn vague_results_sink(web: Web, results: [Metaphor], vague: Size, specific: Size) {
  require are_in_order(web, results) and vague < results.size and specific < results.size
  require links_of(results[vague]).size == links_of(results[specific]).size
  require any link in links_of(results[vague]) { web.general.has(link.to) }
  require every link in links_of(results[specific]) { not web.general.has(link.to) }
  claim specific < vague
}

// Nor does a result sit above one that has fewer links, or as many links and fewer general words.
pub proof fn order_is_fair(web: Web, results: [Metaphor], above: Size, below: Size) {
  require are_in_order(web, results) and above < below < results.size

  spec upper = links_of(results[above])
  spec lower = links_of(results[below])
  claim upper.size <= lower.size
  claim if upper.size == lower.size {
    upper.count(link => web.general.has(link.to)) <= lower.count(link => web.general.has(link.to))
  }
}

// Nothing else counts toward a rank, so castings that are level on those two counts are a tie.
pub proof fn cost_is_plain(web: Web, casting: Casting) {
  spec links = casting.first.chain + casting.second.chain
  claim casting.cost(web) == (links.size, links.count(link => web.general.has(link.to)))
}

spec fn links_of(found: Metaphor) -> [Link] {
  found.castings[0].first.chain + found.castings[0].second.chain
}
