// Whole sessions in two tabs, against a plain model of what she has ruled out. No claim can say
// what a view draws, so this reads every card back after each step.
import random
import test_tabs { BrowserTab, css, open_tab, wait }
import ./catalog { catalog }
import ./notebook { Notebook }
import ./page_helpers { show_notebook, titles }
import ./rule_helpers { day }
import ./search { Brief, Metaphor, find }
import ./web { Link, Web }

with test_tabs

// The second tab's first subject is a stop in the first tab's chains, so links are met both ways.
table Window | address: Str                  | first: Str | reach: Size {
  left       | "/?reach=close"               | "budget"   | 2
  right      | "/?first=deficit&reach=loose" | "deficit"  | 3
}

// The numbers pick among what's on the page.
type Step =
  | strike(card: u8, link: u8)
  | set_aside(card: u8)
  | undo
  | restore(u8)
  | bring_back(u8)
  | reload

// What a tab's Undo button would take back.
type Latest = nothing | strike(Link) | rest(title: Text)

type Model { struck: List<Link> = [], resting: List<Text> = [] }

// The search is proved, so it can say what should show. It's given a web and scenes from which the
// model has already taken what's ruled out, and a blank notebook.
fn Model.results(self, window: Window) -> List<Metaphor> {
  links = catalog.web.links.filter(link => {
    not @struck.has(link) and not @struck.has(Link { from: link.to, to: link.from })
  })

  scenes = catalog.scenes.filter(scene => not @resting.has(scene.title))
  brief = Brief { first: window.first, second: "flood", reach: window.reach }
  find(Web { ..catalog.web, links }, scenes, Notebook(), brief, day("2027-03-01"))
}

fn links_of(found: Metaphor) -> List<Link> { found.best().first.chain + found.best().second.chain }

fn expect_shown(tab: BrowserTab, window: Window, model: Model) {
  results = model.results(window)
  expect titles(tab) == results.map(it => it.scene.title)
  expect tab.texts(css(".chain.first .stop:not(.subject)"))
    == results.flat_map(it => it.best().first.chain.map(link => link.to.label()))
  expect tab.texts(css(".chain.second .stop:not(.subject)"))
    == results.flat_map(it => it.best().second.chain.map(link => link.to.label()))
  notes = model.struck.size + model.resting.size
  expect tab.texts(css(".badge")).join("") == if notes == 0 { "" } else { "{notes}" }
}

fn in_notebook(tab: BrowserTab, button: Str) {
  show_notebook(tab)
  tab.click(button)
  tab.click("Sketches")
}

fn take_step(tab: BrowserTab, window: Window, step: Step, edit model: Model, edit latest: Latest) {
  results = model.results(window)
  match step {
    :strike(card, at) if not results.is_empty() => {
      row = Int(card) % results.size
      (found, links) = (results[row], links_of(results[row]))
      (index, firsts) = (Int(at) % links.size, found.best().first.chain.size)
      (side, place) = if index < firsts { ("first", index) } else { ("second", index - firsts) }
      tab.click(css(".metaphor:nth-child({row + 1}) .{side} li:nth-child({place + 2}) .strike"))
      model.struck.push(links[index])
      latest = :strike(links[index])
    }
    :set_aside(card) if not results.is_empty() => {
      title = results[Int(card) % results.size].scene.title
      tab.click("Drawn lately: {title}")
      model.resting.push(title)
      latest = :rest(title)
    }
    :undo if latest != :nothing => {
      tab.click("Undo")
      match replace(edit latest, :nothing) {
        :strike(link) => model.struck.retain(it => it != link and it != link.reversed())
        :rest(title) => model.resting.retain(it => it != title)
        :nothing => {}
      }
    }
    :restore(at) if not model.struck.is_empty() => {
      // The newest is listed first.
      row = Int(at) % model.struck.size
      in_notebook(tab, css(".struck li:nth-child({model.struck.size - row}) button"))
      model.struck.remove(row)
    }
    :bring_back(at) if not model.resting.is_empty() => {
      title = model.resting.remove(Int(at) % model.resting.size)
      in_notebook(tab, "Bring back {title}")
    }
    :reload => {
      tab.reload()
      latest = :nothing
    }
    else => {}
  }
}

// A session takes a few seconds, so there are only eight, and not a generated test's two hundred.
const sessions = 8

fn steps_of(seed: Int) -> List<(Window, Step)> {
  var rng = random.new(u64(seed)), steps = List<(Window, Step)>()
  for _ in 0..14 {
    (one, other) = (u8(rng.below(256)), u8(rng.below(256)))
    step: Step = match rng.below(10) {
      0..=3 => :strike(one, other)
      4 => :set_aside(one)
      5 | 6 => :undo
      7 => :restore(one)
      8 => :bring_back(one)
      else => :reload
    }

    steps.push((Window.all[rng.below(2)], step))
  }

  steps
}

test "two tabs always show just what her strikes and rests leave" {
  set_time_limit(120s)
  steps = steps_of(each(0..sessions))
  tabs = Window.all.map(window => open_tab(window.address))
  var model = Model {}, latest = List.filled(2, Latest.nothing)
  for (window, step) in steps {
    take_step(tabs[Int(window)], window, step, edit model, edit latest[Int(window)])

    // This is too long for a double click, and a session is too short for an Undo to go.
    wait(600ms)
    for each_window in Window.all { expect_shown(tabs[Int(each_window)], each_window, model) }
  }
}
