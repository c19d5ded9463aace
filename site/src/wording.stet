// Puts links, castings, notices and the text that she copies into words, apart from any view.
import locale
import time { Date }
import ./casting { Casting, Role }
import ./catalog { catalog, scene_title }
import ./following { Hold }
import ./notebook { Notebook, Rest }
import ./pins { Pin, Seat }
import ./removal { Removal }
import ./rough { PartLabel, Pitched }
import ./scenes { Scene }
import ./search { Brief }
import ./web { Link }
import ./words { is_blank }

pub fn link_name(link: Link) -> Text { "{link.from.label()} – {link.to.label()}" }

// Several scenes may have a part of the same name, such as "the sea", and each has its own links.
pub fn full_link_name(link: Link) -> Text {
  :part(scene, _) = link.to else return link_name(link)
  "{link_name(link)}, in “{scene_title(scene)}” only"
}

pub fn casting_name(brief: Brief, casting: Casting) -> Text {
  first = Seat { subject: brief.first, part: casting.first.part.name }
  seats_name(first, Seat { subject: brief.second, part: casting.second.part.name })
}

pub fn seats_name(first: Seat, second: Seat) -> Text {
  "{first.subject} as the {first.part}, and {second.subject} as the {second.part}"
}

pub fn labels_name(labels: [PartLabel]) -> Text {
  labels.map(it => "the {it.part} labeled “{it.text}”").join(", ")
}

// The two things that a casting is ranked by, as in "4 links, 1 very general".
pub fn casting_length(casting: Casting) -> Text {
  (links, general) = casting.cost(catalog.web)
  if general == 0 { "{links} links" } else { "{links} links, {general} very general" }
}

// A result as plain text, to paste into a message or a sketchbook.
pub fn notes(brief: Brief, scene: Scene, casting: Casting) -> Text {
  """
    {scene.title}: {casting_name(brief, casting)}.
    {chain_text(brief.first, casting.first)}
    {chain_text(brief.second, casting.second)}
    """
}

pub const nothing_to_pitch = "All of these pins are on hold, so there's nothing to print or copy."

// `name` names the pair of subjects.
pub fn pitch_text(name: Str, roughs: [Pitched]) -> Text {
  "Roughs for {name}\n\n{roughs.map(pitched_text).join("\n\n")}"
}

fn pitched_text(pitched: Pitched) -> Text {
  rough = pitched.rough
  caption = rough.caption().map(it => "\nCaption: {it}") else ""
  """
    {pitched.number}. {scene_title(rough.pin.scene)}
    Sketch with {labels_name(rough.labels())}.{caption}
    {chain_text(rough.first.subject, pitched.casting.first)}
    {chain_text(rough.second.subject, pitched.casting.second)}
    """
}

pub fn chain_text(subject: Str, role: Role) -> Text {
  "{subject} → {role.chain.map(link => link.to.label()).join(" → ")}"
}

// What a strike did, from the number of scenes that it ruled out of a search, if it was made on
// one.
pub fn strike_notice(link: Link, scenes_lost: Int?) -> Text {
  lost = scenes_lost else return "Struck out {full_link_name(link)}."
  effect = if lost == 0 {
    "No scene depended on it alone"
  } else {
    "{lost.with_noun("scene", "scenes")} went with it"
  }

  "Struck out {full_link_name(link)}. {effect}."
}

pub fn removal_notice(removal: Removal) -> Text {
  "Removed {removal.subject} – {removal.words.join(", ")}."
}

pub fn unpin_notice(pins: [Pin]) -> Text {
  [pin] = pins else return "Unpinned {pins.size} roughs."
  "Unpinned “{scene_title(pin.scene)}”."
}

// `loaded` is her notebook now that the file has been added to it.
pub fn load_notice(file: Notebook, loaded: Notebook, today: Date) -> Text {
  pins = file.shortlist.entries
  if file.struck.is_empty() and file.own.is_empty() and file.rests.is_empty() and pins.is_empty() {
    return "Loaded the file, but there's nothing in it."
  }

  struck = file.struck.size.with_noun("struck link", "struck links")
  own = file.own.values().sum(words => words.size).with_noun("link", "links")
  pinned = pins.size.with_noun("pin", "pins")
  resting = file.resting(today).size.with_noun("scene", "scenes")
  counts = "Loaded {struck}, {own} of your own, {pinned} and {resting} set aside."
  has_all_words = pins.all((pin, entry) => {
    entry.words.texts.all(
      (spot, text) => is_blank(text) or loaded.shortlist.words_on(pin).at(spot) == text
    )
  })

  if has_all_words { return counts }
  "{counts} Where the file words a pin differently, the words that were here have been kept."
}

pub fn rest_status(rest: Rest, today: Date) -> Text {
  days = rest.days_left(today)
  back = if days == 1 { "back tomorrow" } else { "back in {days} days" }
  match rest.reason {
    :drawn => "Marked drawn {locale.date(rest.since, :month_and_day)}, {back}"
    :passed => "Passed over, {back}"
  }
}

pub fn hold_reasons(hold: Hold, today: Date) -> List<Text> {
  var reasons = hold.unreached.map(it => "{it.subject} no longer reaches the {it.part}.")
  if hold.rest is some(rest) { reasons.push("{rest_status(rest, today)}.") }
  reasons
}
