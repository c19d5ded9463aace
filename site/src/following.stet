// Works out what her pins stand on today. No chain is saved with a pin, so none can go stale.
import time { Date }
import ./casting { Casting, Role }
import ./chains { Chains, best_chains }
import ./notebook { Notebook, Rest }
import ./pins { Pin, Seat }
import ./promises { is_supported }
import ./scenes { Scene }
import ./web { Stop, Web }

const reach = 4

// Why a pin is on hold: its scene's rest, and the seats whose subjects don't reach their parts.
pub data Hold { rest: Rest?, unreached: List<Seat> }

pub type Standing = ready(Casting) | on_hold(Hold)

// The standing of each of these pins, whose subjects are `first` and `second`.
pub fn follow(
  web: Web,
  scenes: [Scene],
  notebook: Notebook,
  first: Text,
  second: Text,
  pins: [Pin],
  today: Date,
) -> List<Standing> {
  claim result.size == pins.size
  claim every at, pin in pins {
    is_true(web, scenes, notebook, pin.scene, pin.seat(first), pin.seat(second), today, result[at])
  }

  open = web.without(notebook.struck)
  firsts = best_chains(open, :word(first), reach)
  seconds = best_chains(open, :word(second), reach)
  pins.map(pin => {
    (one, other) = (pin.seat(first), pin.seat(second))
    scene: read Scene? = scenes.first_where(it => it.id == pin.scene)
    one_role = role_in(scene, one, firsts)
    other_role = role_in(scene, other, seconds)
    rest = if notebook.is_resting(pin.scene, today) { notebook.rests.get(pin.scene) } else { none }
    if rest is none and one_role is some(a) and other_role is some(b) {
      return :ready(Casting { first: a, second: b })
    }

    var unreached = List<Seat>()
    if one_role is none { unreached.push(one) }
    if other_role is none { unreached.push(other) }
    :on_hold(Hold { rest, unreached })
  })
}

// A pin that's ready has the best chains to its own parts. One that's on hold has a reason to be,
// and gives all its reasons and no others.
spec fn is_true(
  web: Web,
  scenes: [Scene],
  notebook: Notebook,
  id: Text,
  one: Seat,
  other: Seat,
  today: Date,
  standing: Standing,
) -> Bool {
  scene = scenes.first_where(it => it.id == id)
  match standing {
    :ready(casting) => not notebook.is_resting(id, today)
      and is_best(web, notebook, scene, one, casting.first)
      and is_best(web, notebook, scene, other, casting.second)
    :on_hold(hold) => (hold.rest is not none or not hold.unreached.is_empty())
      and hold.rest == (if notebook.is_resting(id, today) { notebook.rests.get(id) } else { none })
      and (every seat: Seat {
        hold.unreached.has(seat)
          == ((seat == one or seat == other) and is_cut_off(web, notebook, scene, seat))
      })
  }
}

// The role's chain leads from the seat's subject to its part, by links that she hasn't struck out.
// The limit of four links is written out, so that a slip in `reach` can't change this too.
spec fn fills(web: Web, notebook: Notebook, scene: Scene?, seat: Seat, role: Role) -> Bool {
  scene is some(it)
    and role.part.name == seat.part
    and is_supported(web, notebook, it, seat.subject, 4, role)
}

spec fn is_best(web: Web, notebook: Notebook, scene: Scene?, seat: Seat, role: Role) -> Bool {
  fills(web, notebook, scene, seat, role)
    and (every rival: Role {
      if fills(web, notebook, scene, seat, rival) { web.cost(role.chain) <= web.cost(rival.chain) }
    })
}

spec fn is_cut_off(web: Web, notebook: Notebook, scene: Scene?, seat: Seat) -> Bool {
  every role: Role { not fills(web, notebook, scene, seat, role) }
}

// The harm, in words that share no helper with the search: a pin never shows a chain that she has
// struck a link from, that has a gap, or that runs between anything but its own subject and part.
pub proof fn pins_are_earned(web: Web, notebook: Notebook, scene: Scene, seat: Seat, role: Role) {
  require fills(web, notebook, scene, seat, role)

  spec chain = role.chain
  claim chain.first()?.from == Stop.word(seat.subject)
  claim chain.last()?.to == Stop.part(scene.id, seat.part)
  claim every i in 1..chain.size { chain[i].from == chain[i - 1].to }
  claim every shown in chain {
    every struck in notebook.struck {
      (shown.from, shown.to) != (struck.from, struck.to)
        and (shown.from, shown.to) != (struck.to, struck.from)
    }
  }
}

// A pin may name a scene or a part that has since left the catalog, and nothing reaches that.
fn role_in(scene: read Scene?, seat: Seat, found: Chains) -> Role? {
  known = try scene
  part = try known.parts.first_where(it => it.name == seat.part)
  Role { part, chain: try found.get(known.stop(part)) }
}
