// Two tabs change the same few notes while the storage fills and empties. Whatever the order, each
// tab has to show all that's saved, with its own unsaved changes on top, and to save when it can.
import random
import test_tabs { BrowserTab, css, open_tab, wait }
import ./page_helpers { add_link, boat, dike, show_notebook, unsaved_warning }

with test_tabs

const address = "/?tab=notebook&reach=close"

// Something that's either in the notebook or not, by the words that it's listed under.
type Note = strike(Text) | rest(Text) | own(Text)

// None of these hides the button that makes another.
const notes: List<Note> = [
  :strike("budget – balance"),
  :strike("budget – funding"),
  :rest(boat),
  :rest(dike),
  :own("census"),
  :own("museum"),
]

fn listed(tab: BrowserTab) -> List<Note> {
  struck = tab.texts(css(".struck del"))
  resting = tab.texts(css(".resting li span"))
  own = tab.texts(css(".own li small")).join(", ").split_text(", ").map(word => Text(word))
  notes.filter(note => match note {
    :strike(link) => struck.has(link)
    :rest(title) => resting.has(title)
    :own(word) => own.has(word)
  })
}

fn add(tab: BrowserTab, note: Note) {
  tab.click("Sketches")
  match note {
    :strike(link) => tab.click("Strike out {link}")
    :rest(title) => tab.click("Drawn lately: {title}")
    :own(word) => add_link(tab, "budget", word)
  }

  show_notebook(tab)
}

fn take_back(tab: BrowserTab, note: Note) {
  tab.click(match note {
    :strike(link) => "Restore {link}"
    :rest(title) => "Bring back {title}"
    :own(word) => "Remove: {word}"
  })
}

// `unsaved` has, for each tab, the notes that it has added or taken back without saving that.
type Model { saved: List<Note> = [], unsaved: List<List<Note>> = [[], []] }

fn Model.shown(self, tab: Int) -> List<Note> {
  notes.filter(note => @saved.has(note) != @unsaved[tab].has(note))
}

fn Model.flip(edit self, tab: Int, note: Note) {
  edit mine = @unsaved[tab]
  if mine.has(note) { mine.retain(it => it != note) } else { mine.push(note) }
}

// A change that both tabs have made is only made once.
fn Model.save(edit self, savers: [Int]) {
  @saved = notes.filter(note => @saved.has(note) != savers.any(tab => @unsaved[tab].has(note)))
  for tab in savers { @unsaved[tab].clear() }
}

test "no change is lost or undone by another tab, however the saves fail" {
  set_time_limit(120s)
  var rng = random.new(u64(each(0..6))), model = Model {}
  tabs = [open_tab(address), open_tab(address)]
  for tab in tabs { tab.click("Add your own links") }
  for _ in 0..20 {
    (at, note, has_room) = (rng.below(2), notes[rng.below(notes.size)], rng.below(4) == 0)
    tabs[at].set_storage_full(not has_room)
    before = tabs[at].stored(:unsent, "notebook")
    if model.shown(at).has(note) { take_back(tabs[at], note) } else { add(tabs[at], note) }
    model.flip(at, note)

    // If what's stored has changed, the other tab hears of it, and saves too.
    is_heard = tabs[at].stored(:unsent, "notebook") != before
    if has_room and is_heard { model.save([0, 1]) } else if has_room { model.save([at]) }

    // This is too long for a double click.
    wait(600ms)
    for i, tab in tabs {
      expect listed(tab) == model.shown(i)
      if not model.unsaved[i].is_empty() { expect tab.count(unsaved_warning) == 1 }
    }

    if has_room { expect tabs[at].count(unsaved_warning) == 0 }
  }

  expect listed(open_tab(address)) == model.saved
}
