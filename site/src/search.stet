// The search for metaphors. The page's rules are the claims on `find`.
import time { Date }
import ./casting { Casting, Role, are_ranked, castings, has_no_repeats, is_cast, is_role }
import ./chains { Chains, are_best, are_real, best_chains, leads }
import ./notebook { Notebook }
import ./promises { are_in_order, fits, is_listed, is_offered, is_supported, ties_follow }
import ./scenes { Scene }
import ./web { Web }

// The two subjects, and the most links that a chain may have.
pub data Brief { first: Text, second: Text, reach: Size }

// A scene that both subjects reach, with every way to cast them in it. The best is first.
pub data Metaphor { scene: Scene, castings: List<Casting> } where castings.size > 0

pub fn Metaphor.best(self) -> read Casting { @castings[0] }

pub fn find(
  web: Web,
  scenes: [Scene],
  notebook: Notebook,
  brief: Brief,
  today: Date,
) -> List<Metaphor> {
  // Every result reaches both subjects, and no scene that's resting is among them.
  claim every found in result {
    scenes.has(found.scene)
      and not notebook.is_resting(found.scene.id, today)
      and (every casting in found.castings { fits(web, notebook, brief, found.scene, casting) })
  }

  // Nothing is missed. If a scene can be cast at all, it's found, and with its best casting.
  claim every scene in scenes {
    every rival: Casting {
      if fits(web, notebook, brief, scene, rival) and not notebook.is_resting(scene.id, today) {
        is_offered(web, result, scene, rival)
      }
    }
  }

  // Shorter chains come first, and among equally short ones, those with fewer general words.
  claim are_in_order(web, result)
  claim ties_follow(web, scenes, result)

  // No scene is listed twice, unless the catalog has it twice.
  claim if scenes.all_distinct(scene => scene.id) { result.all_distinct(found => found.scene.id) }

  // A result has every way to cast its scene, once each and in order.
  claim every found in result {
    every rival: Casting {
      if fits(web, notebook, brief, found.scene, rival) { is_listed(web, found.castings, rival) }
    }
  }

  claim every found in result { are_ranked(web, found.scene, found.castings) }
  claim every found in result { has_no_repeats(found.scene, found.castings) }

  open = web.without(notebook.struck)
  firsts = best_chains(open, :word(brief.first), brief.reach)
  seconds = best_chains(open, :word(brief.second), brief.reach)
  fresh = scenes.filter(scene => not notebook.is_resting(scene.id, today))
  results = ranked(web, fresh, firsts, seconds)

  // The proof of the first claim is slow and unsteady without this step.
  prove every found in results {
    every way in found.castings { fits(web, notebook, brief, found.scene, way) }
  } by {
    real_role(web, notebook, open, found.scene, brief.first, brief.reach, firsts, way.first)
    real_role(web, notebook, open, found.scene, brief.second, brief.reach, seconds, way.second)
  }

  prove every scene in scenes {
    every rival: Casting {
      if fits(web, notebook, brief, scene, rival) and not notebook.is_resting(scene.id, today) {
        is_offered(web, results, scene, rival)
      }
    }
  } by {
    first = best_role(web, notebook, open, scene, brief.first, brief.reach, firsts, rival.first)
    second = best_role(web, notebook, open, scene, brief.second, brief.reach, seconds, rival.second)
    prove fresh.has(scene)
    prove is_offered(web, results, scene, Casting { first, second })
  }

  prove every found in results {
    every rival: Casting {
      if fits(web, notebook, brief, found.scene, rival) { is_listed(web, found.castings, rival) }
    }
  } by {
    first =
      best_role(web, notebook, open, found.scene, brief.first, brief.reach, firsts, rival.first)
    second =
      best_role(web, notebook, open, found.scene, brief.second, brief.reach, seconds, rival.second)
    prove found.castings.has(Casting { first, second })
  }

  results
}

fn ranked(web: Web, scenes: [Scene], firsts: Chains, seconds: Chains) -> List<Metaphor> {
  claim are_from(scenes, firsts, seconds, result)
  claim every scene in scenes { is_covered(web, scene, firsts, seconds, result) }
  claim are_in_order(web, result)
  claim ties_follow(web, scenes, result)
  claim if scenes.all_distinct(scene => scene.id) { result.all_distinct(found => found.scene.id) }
  claim every it in result { is_complete(web, firsts, seconds, it) }

  var found = List<Metaphor>()
  for at, scene in scenes {
    invariant are_from(scenes, firsts, seconds, found)
    invariant every i in 0..at { is_covered(web, scenes[i], firsts, seconds, found) }
    invariant every it in found { is_complete(web, firsts, seconds, it) }

    ways = castings(web, scene, firsts, seconds)
    if not ways.is_empty() { found.push(Metaphor { scene, castings: ways }) }
  }

  found.sorted_by(metaphor => metaphor.best().cost(web))
}

// Each result is one of the scenes, and is cast with the chains that were found.
spec fn are_from(scenes: [Scene], firsts: Chains, seconds: Chains, results: [Metaphor]) -> Bool {
  every it in results {
    scenes.has(it.scene) and (every way in it.castings { is_cast(it.scene, firsts, seconds, way) })
  }
}

// The result has every casting that can be made of the chains that were found, once and in order.
spec fn is_complete(web: Web, firsts: Chains, seconds: Chains, found: Metaphor) -> Bool {
  (every way: Casting {
    if is_cast(found.scene, firsts, seconds, way) { found.castings.has(way) }
  })
    and are_ranked(web, found.scene, found.castings)
    and has_no_repeats(found.scene, found.castings)
}

// The chains that were found can't cast the scene any better than the results do.
spec fn is_covered(
  web: Web,
  scene: Scene,
  firsts: Chains,
  seconds: Chains,
  results: [Metaphor],
) -> Bool {
  every rival: Casting {
    if is_cast(scene, firsts, seconds, rival) { is_offered(web, results, scene, rival) }
  }
}

// A role that the search made of the links that are left is supported.
proof fn real_role(
  web: Web,
  notebook: Notebook,
  open: Web,
  scene: Scene,
  subject: Text,
  reach: Size,
  found: Chains,
  role: Role,
) {
  require are_real(open, :word(subject), reach, found) and is_role(scene, found, role)
  require every link in open.links { web.links.has(link) and not notebook.has_struck(link) }
  claim is_supported(web, notebook, scene, subject, reach, role)
}

// For any role that's supported, the search has a chain to the same part that's at least as good.
spec fn best_role(
  web: Web,
  notebook: Notebook,
  open: Web,
  scene: Scene,
  subject: Text,
  reach: Size,
  found: Chains,
  rival: Role,
) -> Role {
  require are_best(open, :word(subject), reach, found) and identical(open.general, web.general)
  require every link in web.links { notebook.has_struck(link) or open.links.has(link) }
  require is_supported(web, notebook, scene, subject, reach, rival)
  claim is_role(scene, found, result) and result.part == rival.part
  claim web.cost(result.chain) <= web.cost(rival.chain)

  prove leads(open, :word(subject), rival.chain, scene.stop(rival.part), reach)

  Role { part: rival.part, chain: found[scene.stop(rival.part)] }
}
