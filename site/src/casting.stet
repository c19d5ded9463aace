// Casts two subjects as two different parts of one scene.
import ./chains { Chains }
import ./scenes { Part, Scene }
import ./web { Link, Web }

// The part that stands for a subject, and the chain that leads from the subject to it.
pub data Role { part: Part, chain: List<Link> }

// A role for each of the two subjects.
pub data Casting { first: Role, second: Role }

// Castings are ranked by their links in all, and then by the very general words among those.
pub fn Casting.cost(self, web: Web) -> (Int, Int) {
  (
    @first.chain.size + @second.chain.size,
    web.vagueness(@first.chain) + web.vagueness(@second.chain),
  )
}

pub spec fn is_role(scene: Scene, found: Chains, role: Role) -> Bool {
  scene.parts.has(role.part) and found.get(scene.stop(role.part)) == role.chain
}

pub spec fn are_apart(casting: Casting) -> Bool {
  casting.first.part.name != casting.second.part.name
}

pub spec fn is_cast(scene: Scene, firsts: Chains, seconds: Chains, casting: Casting) -> Bool {
  are_apart(casting)
    and is_role(scene, firsts, casting.first)
    and is_role(scene, seconds, casting.second)
}

// No two of the castings give the subjects the same parts, unless the scene has a part twice.
pub spec fn has_no_repeats(scene: Scene, ways: [Casting]) -> Bool {
  if scene.parts.all_distinct(part => part.name) {
    ways.all_distinct(way => (way.first.part.name, way.second.part.name))
  }
}

// The castings are in order of cost. Those that tie are in the order of the scene's parts.
pub spec fn are_ranked(web: Web, scene: Scene, ways: [Casting]) -> Bool {
  every j in 0..ways.size {
    every i in 0..j {
      ways[i].cost(web) <= ways[j].cost(web)
        and (ways[i].cost(web) < ways[j].cost(web) or has_earlier_parts(scene, ways[i], ways[j]))
    }
  }
}

// The first subject's part decides, and if that's the same, the second's.
pub spec fn has_earlier_parts(scene: Scene, one: Casting, other: Casting) -> Bool {
  appears_before(scene.parts, one.first.part, other.first.part)
    or (one.first == other.first
      and appears_before(scene.parts, one.second.part, other.second.part))
}

// The parts of a scene that a subject reaches.
fn roles(scene: Scene, found: Chains) -> List<Role> {
  claim every role: Role { result.has(role) == is_role(scene, found, role) }
  claim if scene.parts.all_distinct(part => part.name) {
    result.all_distinct(role => role.part.name)
  }

  claim every j in 0..result.size {
    every i in 0..j { appears_before(scene.parts, result[i].part, result[j].part) }
  }

  var roles = List<Role>()
  for part in scene.parts {
    if found.get(scene.stop(part)) is some(chain) { roles.push(Role { part, chain }) }
  }

  roles
}

// Every way to cast the two subjects in a scene, with the best first.
pub fn castings(web: Web, scene: Scene, firsts: Chains, seconds: Chains) -> List<Casting> {
  claim every it: Casting { result.has(it) == is_cast(scene, firsts, seconds, it) }
  claim are_ranked(web, scene, result)
  claim has_no_repeats(scene, result)

  pairs(roles(scene, firsts), roles(scene, seconds)).sorted_by(casting => casting.cost(web))
}

fn pairs(firsts: [Role], seconds: [Role]) -> List<Casting> {
  claim every it: Casting {
    result.has(it) == (are_apart(it) and firsts.has(it.first) and seconds.has(it.second))
  }

  claim if firsts.all_distinct(role => role.part.name)
      and seconds.all_distinct(role => role.part.name) {
    result.all_distinct(way => (way.first.part.name, way.second.part.name))
  }

  claim every j in 0..result.size {
    every i in 0..j {
      appears_before(firsts, result[i].first, result[j].first)
        or (result[i].first == result[j].first
          and appears_before(seconds, result[i].second, result[j].second))
    }
  }

  var all = List<Casting>()
  for first in firsts {
    spec before = all
    for j, second in seconds {
      invariant every it: Casting {
        all.has(it)
          == (before.has(it)
            or (are_apart(it) and it.first == first and seconds[..j].has(it.second)))
      }

      if first.part.name != second.part.name { all.push(Casting { first, second }) }
    }
  }

  all
}
