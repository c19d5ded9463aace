// The page's state: her notebook, which is saved in the browser, and today's date. The notice that
// offers Undo is in undo_notice.stet.
import json
import locale
import storage
import time { Date }
import widgets/toasts
import ./catalog { catalog, scene_title }
import ./following { Standing }
import ./notebook { Change, Notebook, Reason }
import ./pins { Pin }
import ./removal { Removal }
import ./scenes { Scene }
import ./search { Brief, Metaphor }
import ./subjects { Vocabulary }
import ./undo { Undo, pinning }
import ./web { Link }
import ./wording { load_notice, removal_notice, strike_notice, unpin_notice }
import ./words { Spot }

part undo_notice

const slot_key = "notebook"
const unsaved_notice = "This couldn't be saved, and may be lost when you leave."

// The last few strikes have to outlast a browser that crashes, which they might not in `:local`.
live saved = storage.slot(slot_key, Notebook(), area: :unsent, shows_notice: false)

// Once a save has failed, the slot keeps this tab's changes, and no longer follows other tabs.
live other_tabs = storage.watch(slot_key, on.outside_change: catch_up())

// What was stored when this tab last looked. Its unsaved changes are whatever differs from this.
var last_seen: Text? = none

pub live notebook = @saved.value
pub live is_unreadable = @saved.is_unreadable
pub live is_unsaved = @saved.has_failed
pub var today = local_today()
pub live resting = @notebook.resting(@today)
pub live note_count = @notebook.struck.size + @resting.size + @notebook.own.size
pub live shortlist = @notebook.shortlist

// Searches are given this, so her pins can't sway them, and a change to a pin doesn't redo them.
live rulings = @notebook.without_pins()

// The catalog's links and words, together with her own.
live whole_web = @rulings.added_to(catalog.web)

live own_subjects = @notebook.own.keys().filter(it => not catalog.vocabulary.words.has(it))

pub live vocabulary = Vocabulary {
  ..catalog.vocabulary,
  words: catalog.vocabulary.words + @own_subjects,
  own: @own_subjects,
}

pub fn local_today() -> Date { locale.local_date(Clock.now()) else time.date(Clock.now()) }

// The page may be left open overnight, and scenes come back at midnight.
task follow_the_date {
  loop {
    await sleep(1m)
    @today = local_today()
  }
}

pub fn metaphors_for(brief: Brief) -> List<Metaphor> {
  if brief.first == brief.second { return [] }
  search.find(@whole_web, catalog.scenes, @rulings, brief, @today)
}

pub fn standings_of(first: Text, second: Text, pins: [Pin]) -> List<Standing> {
  following.follow(@whole_web, catalog.scenes, @rulings, first, second, pins, @today)
}

// Every change but `restore` has to come through here, as the claims in app.stet make sure. It
// returns the notebook that it changed, which may be newer than the one that she was shown.
fn save(change: Change) -> ignorable Notebook {
  catch_up()
  @saved.change(it => {
    before = copy it
    it.apply(change)
    before
  })
}

// If another tab has saved while this one couldn't, this puts the two tabs' changes together. A
// frozen tab isn't told of a save, so it's also called before each change.
fn catch_up() {
  text = stored_text()
  if @saved.has_failed and text != @last_seen {
    base = notebook_in(@last_seen) else Notebook()

    // If what's stored has been erased or damaged, this tab has the only copy, and keeps it all.
    @saved.set(@saved.value.merged(base, notebook_in(text) else base))
  }

  @last_seen = stored_text()
}

// This doesn't use a second slot, since a tab from before a deploy could then erase new fields.
fn stored_text() -> Text? { Storage.get(:unsent, slot_key) }

fn notebook_in(text: Text?) -> Notebook? { json.try_decode<Notebook>(try text) }

// `brief` is the search whose results show the link. There's none for a link on a pin.
pub fn strike(link: Link, brief: Brief?) {
  before = brief.map(it => metaphors_for(it).size) else 0
  save(:strike(link))
  offer_undo(strike_notice(link, brief.map(it => before - metaphors_for(it).size)), :strike(link))
}

pub fn restore(link: Link) {
  catch_up()
  @saved.change(it => it.restore(link))
}

pub fn set_aside(scene: Scene, reason: Reason) {
  day = local_today()
  @today = day
  earlier = save(:set_aside(scene.id, reason, day)).rests.get(scene.id)
  until = if reason == :drawn { "for {reason.days} days" } else { "until tomorrow" }
  offer_undo("“{scene.title}” is set aside {until}.", :setting_aside(scene.id, earlier))
}

pub fn bring_back(scene: Str) { save(:bring_back(scene)) }

// Saves just the difference from the links that she was shown, since there may be newer ones.
pub fn choose_links(subject: Str, words: [Text]) {
  shown = @notebook.words_for(subject)
  save(:associate(subject, words.filter(word => not shown.has(word))))
  dropped = shown.filter(word => not words.has(word))
  if dropped.is_empty() { return }
  removal = remove_links(subject, dropped)
  offer_undo(removal_notice(removal), :removal(removal))
}

pub fn forget(subject: Str) {
  words = copy (@notebook.own.get(subject) else return)
  offer_undo("Removed your links from {subject}.", :removal(remove_links(subject, words)))
}

// Returns all that Undo should now put back.
fn remove_links(subject: Str, words: [Text]) -> Removal {
  removal = Removal { subject, words }.after(removal_on_offer(), @notebook.words_for(subject))
  save(:dissociate(subject, words))
  removal
}

// `lead` is the subject that's in the first field.
pub fn pin(chosen: Pin, lead: Str) {
  pin_or_put_back(chosen, lead)
  if @is_unsaved {
    toasts.show("Pinned “{scene_title(chosen.scene)}”. {unsaved_notice}", kind: :warning)
  }
}

pub fn write(on_pin: Pin, spot: Spot, text: Str) { save(:shortlist(:write(on_pin, spot, text))) }

pub fn unpin(pins: [Pin]) {
  removed = save(:shortlist(:unpin(pins))).shortlist.entries_of(pins)
  offer_undo(unpin_notice(pins), :unpinning(removed))
}

pub fn load(file: Notebook) {
  @today = local_today()
  save(:load(file))

  // An Undo from before the load could take back part of what the file has brought.
  withdraw_undo()

  (text, kind) = with_warning(load_notice(file, @notebook, @today))
  toasts.show(text, kind: kind, duration: 10s)
}

fn with_warning(notice: Text) -> (Text, toasts.Kind) {
  if @is_unsaved { ("{notice} {unsaved_notice}", :warning) } else { (notice, :info) }
}
