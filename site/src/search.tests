import ./rule_helpers { day, web_of }
import ./scenes { Part }
import ./web { Link, Stop }

fn scene_of(id: Str, parts: Str) -> Scene {
  Scene {
    id,
    kind: :saying,
    title: id,
    gist: "",
    parts: parts.words().list().map(name => Part { name, x: 0, y: 0 }),
  }
}

fn cue(word: Str, scene: Str, name: Str) -> Link {
  Link { from: :word(word), to: :part(scene: scene, name: name) }
}

const two_scenes: List<Scene> = [scene_of("ark", "hull rain"), scene_of("boat", "hull sea")]
const budget_and_flood = Brief { first: "budget", second: "flood", reach: 3 }

// Each result, as in "boat: hull, sea".
fn summary(web: Web, notebook: Notebook = Notebook()) -> List<Text> {
  find(web, two_scenes, notebook, budget_and_flood, day("2027-01-08"))
    .map(it => "{it.scene.id}: {it.best().first.part.name}, {it.best().second.part.name}")
}

// Both scenes are two links from each subject, but the way to the ark is through "thing".
fn small_web() -> Web {
  var web = web_of(["thing budget debt", "storm flood wave"], general: ["thing"])
  web.links.extend([cue("thing", "ark", "hull"), cue("storm", "ark", "rain")])
  web.links.extend([cue("debt", "boat", "hull"), cue("wave", "boat", "sea")])
  web
}

test "a scene that's reached through a general word ranks below one that's as near" {
  expect summary(small_web()) == ["boat: hull, sea", "ark: hull, rain"]
}

test "a scene is no result if both subjects only reach the same part" {
  web = Web { links: [cue("budget", "boat", "sea"), cue("flood", "boat", "sea")], general: Set() }
  expect summary(web).is_empty()
}

test "when both subjects are nearest to one part, the one with a second choice gives way" {
  var web = web_of(["budget debt"])
  web.links.extend([
    cue("budget", "boat", "sea"), cue("flood", "boat", "sea"), cue("debt", "boat", "hull"),
  ])
  expect summary(web) == ["boat: hull, sea"]
}

test "scenes that tie are listed once each, in the catalog's order" {
  var web = small_web()
  web.general = Set()
  web.links.push(cue("debt", "ark", "hull"))
  expect summary(web) == ["ark: hull, rain", "boat: hull, sea"]
  backward = find(web, two_scenes.reversed(), Notebook(), budget_and_flood, day("2027-01-08"))
  expect backward.map(it => it.scene.id) == ["boat", "ark"]
}

test "a struck link or a recent drawing takes a scene out" {
  var notebook = Notebook()
  notebook.strike(Link.between("wave", "flood"))
  expect summary(small_web(), notebook) == ["ark: hull, rain"]
  notebook.set_aside("ark", :drawn, day("2027-01-01"))
  expect summary(small_web(), notebook).is_empty()
}

type Word = budget | flood | debt | wave | thing
type Target = ark_hull | ark_rain | boat_hull | boat_sea

// The cost of every walk from `at` to `end`, found by trying them all.
fn walks(links: [Link], at: Stop, end: Stop, reach: Int) -> List<(Int, Int)> {
  if at == end { return [(0, 0)] }
  var costs = List<(Int, Int)>()
  for link in links {
    if reach == 0 or link.from != at { continue }
    for (length, vague) in walks(links, link.to, end, reach - 1) {
      costs.push((length + 1, vague + if link.to == :word("thing") { 1 } else { 0 }))
    }
  }

  costs
}

// The cost of each way to cast a scene, and the positions of its two parts, with the best first.
fn slow_castings(links: [Link], scene: Scene) -> List<((Int, Int), Int, Int)> {
  var ways = List<((Int, Int), Int, Int)>()
  for i, one in scene.parts {
    for j, other in scene.parts {
      if one == other { continue }
      first = walks(links, :word("budget"), :part(scene.id, one.name), 3).min() else continue
      second = walks(links, :word("flood"), :part(scene.id, other.name), 3).min() else continue
      ways.push(((first.0 + second.0, first.1 + second.1), i, j))
    }
  }

  ways.sorted()
}

fn slow_cost(links: [Link], scene: Scene) -> (Int, Int)? { slow_castings(links, scene).first()?.0 }

test "the search agrees with trying every walk" (
  pairs: [(Word, Word, Bool); 6],
  cues: [(Word, Target, Bool); 8],
) {
  var web = web_of([], general: ["thing"]), notebook = Notebook()
  var banned = List<Link>()
  for (a, b, is_struck) in pairs {
    web.links.extend([Link.between(a.name, b.name), Link.between(b.name, a.name)])
    if is_struck and a != :thing {
      notebook.strike(Link.between(a.name, b.name))
      banned.extend([Link.between(a.name, b.name), Link.between(b.name, a.name)])
    }
  }

  for (word, target, is_struck) in cues {
    (scene, name) = target.name.cut('_')
    link = cue(word.name, scene, name else "")
    web.links.push(link)
    if is_struck and word == :debt {
      notebook.strike(link)
      banned.push(link)
    }
  }

  open = web.links.filter(link => not banned.has(link))
  expected = two_scenes.filter_map(scene => (try slow_cost(open, scene), scene.id)).sorted()
  found = find(web, two_scenes, notebook, budget_and_flood, day("2027-01-08"))
  expect found.map(it => (it.best().cost(web), it.scene.id)) == expected
  for metaphor in found {
    parts = metaphor.scene.parts
    expect metaphor.castings.map(it => (it.cost(web), it.first.part, it.second.part))
      == slow_castings(open, metaphor.scene).map(((cost, i, j)) => (cost, parts[i], parts[j]))
  }
}
