// Finds the best chain of links from a subject to everything within its reach.
import ./web { Link, Stop, Web }

// The best chain to each stop that can be reached.
pub type Chains = Map<Stop, List<Link>>

// Where a chain from `start` has got to after `steps` of its links.
pub spec fn stop_after(start: Stop, chain: [Link], steps: Int) -> Stop {
  if 0 < steps <= chain.size { chain[steps - 1].to } else { start }
}

// The chain leads from `start` to `end` without a gap, by no more than `reach` links of the web.
pub spec fn leads(web: Web, start: Stop, chain: [Link], end: Stop, reach: Int) -> Bool {
  chain.size <= reach
    and stop_after(start, chain, chain.size) == end
    and (every i in 0..chain.size {
      web.links.has(chain[i]) and chain[i].from == stop_after(start, chain, i)
    })
}

// A chain to `end` has been found, and it costs no more than `rival`.
pub spec fn is_matched(web: Web, found: Chains, rival: [Link], end: Stop) -> Bool {
  found.get(end) is some(chain) and web.cost(chain) <= web.cost(rival)
}

pub spec fn are_real(web: Web, start: Stop, reach: Int, found: Chains) -> Bool {
  every end, chain in found { leads(web, start, chain, end, reach) }
}

pub spec fn are_best(web: Web, start: Stop, reach: Int, found: Chains) -> Bool {
  every rival: List<Link>, end: Stop {
    if leads(web, start, rival, end, reach) { is_matched(web, found, rival, end) }
  }
}

pub fn best_chains(web: Web, start: Stop, reach: Size) -> Chains {
  claim are_real(web, start, reach, result)
  claim are_best(web, start, reach, result)

  var found = Chains()
  found[start] = []
  for length in 0..reach {
    // Each pass settles the chains that are one link longer than the last pass did.
    invariant are_real(web, start, length, found) and are_best(web, start, length, found)

    known = copy found
    extend(web, known, edit found)
    proof still_real(web, start, length, known, found)
    prove every rival: List<Link>, end: Stop {
      if leads(web, start, rival, end, length + 1) { is_matched(web, found, rival, end) }
    } by {
      still_best(web, start, length, known, found, rival, end)
    }
  }

  found
}

// Tries every link on the end of the chain that leads to it, and keeps whatever is new or better.
fn extend(web: Web, known: Chains, edit found: Chains) {
  proved require identical(found, known)
  claim only_extends(web, known, found)
  claim every end, chain in known { is_matched(web, found, chain, end) }
  claim every link in web.links { has_tried(web, known, found, link) }

  for at, link in web.links {
    invariant every end, chain in known { is_matched(web, found, chain, end) }
    invariant every i in 0..at { has_tried(web, known, found, web.links[i]) }

    chain = known.get(link.from) else continue
    longer = chain + [link]
    if found.get(link.to) is some(best) and web.cost(best) <= web.cost(longer) { continue }
    found[link.to] = longer
  }
}

// Each chain in `found` is a known one, or a known one with a link of the web added.
spec fn only_extends(web: Web, known: Chains, found: Chains) -> Bool {
  every end, chain in found {
    known.get(end) == chain
      or (chain.last() is some(link)
        and web.links.has(link)
        and link.to == end
        and known.get(link.from) is some(before)
        and chain == before + [link])
  }
}

// Adding this link to a known chain would give nothing better than what has been found.
spec fn has_tried(web: Web, known: Chains, found: Chains, link: Link) -> Bool {
  if known.get(link.from) is some(chain) {
    found.get(link.to) is some(best)
      and web.cost(best) <= (chain.size + 1, web.vagueness(chain) + web.vagueness([link]))
  }
}

proof fn still_real(web: Web, start: Stop, length: Size, known: Chains, found: Chains) {
  require are_real(web, start, length, known) and only_extends(web, known, found)
  claim are_real(web, start, length + 1, found)
}

// A rival is a shorter rival and one more link. The shorter one was matched by a known chain, and
// that link has been tried on it.
proof fn still_best(
  web: Web,
  start: Stop,
  length: Size,
  known: Chains,
  found: Chains,
  rival: [Link],
  end: Stop,
) {
  require are_best(web, start, length, known)
  require every stop, chain in known { is_matched(web, found, chain, stop) }
  require every link in web.links { has_tried(web, known, found, link) }
  claim if leads(web, start, rival, end, length + 1) { is_matched(web, found, rival, end) }

  if not leads(web, start, rival, end, length + 1) { return }
  if rival.is_empty() { return }

  (shorter, link) = (rival[..rival.size - 1], rival[rival.size - 1])
  prove leads(web, start, shorter, link.from, length)
  prove has_tried(web, known, found, link)
}
