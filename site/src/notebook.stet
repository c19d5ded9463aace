// What the cartoonist has decided: the links that she has struck out or added, the scenes that she
// has set aside, and her pins. Only the functions here can change it, and only `restore` lifts a
// strike.
import json { Json }
import time { Date }
import ./merging { are_rests_merged, are_own_links_merged, is_kept, merged_own, merged_rests }
import ./pins { Pin }
import ./shortlist { PinChange, Shortlist }
import ./web { Link, Web }
import ./words { Spot, is_blank }

// Why a scene is set aside, and for how many days, counting the day itself.
pub table Reason | days: Int {
  drawn          | 30
  passed         | 1
}

pub data Rest { reason: Reason, since: Date }

pub type Notebook {
  pub readonly struck: List<Link> = [],
  // The keys are scenes' ids.
  pub readonly rests: Map<Text, Rest> = Map(),
  // The words that she has linked each subject to.
  pub readonly own: Map<Text, List<Text>> = Map(),
  pub readonly shortlist: Shortlist = Shortlist(),
}

pub Notebook is Json

// Everything that the page can do to a notebook, apart from restoring a link.
pub type Change =
  | strike(Link)
  | set_aside(scene: Text, reason: Reason, today: Date)
  | bring_back(scene: Text)
  | associate(subject: Text, words: List<Text>)
  | dissociate(subject: Text, words: List<Text>)
  | shortlist(PinChange)
  | load(file: Notebook)

pub fn Notebook.new() -> Notebook { Notebook {} }

pub fn Notebook.apply(edit self, change: Change) {
  // No change lifts a strike, and the only ones that are added are those that she asked for.
  claim every link: Link {
    @has_struck(link)
      == ((old self).has_struck(link)
        or (change is :strike(asked) and asked.matches(link))
        or (change is :load(file) and file.has_struck(link)))
  }

  // Nor does a change touch the rest of a scene, or the links of a subject, that it doesn't name.
  claim every scene: Text {
    (change is :set_aside(named, _, _) | :bring_back(named) and named == scene)
      or (change is :load(file) and file.rests.has(scene))
      or @rests.get(scene) == (old @rests).get(scene)
  }

  claim every subject: Text {
    (change is :associate(named, _) | :dissociate(named, _) and named == subject)
      or (change is :load(file) and file.own.has(subject))
      or @own.get(subject) == (old @own).get(subject)
  }

  // A link of her own is never lost, unless the change names both of its words.
  claim every subject: Text, word: Text {
    if has_word(old @own, subject, word) and not has_word(@own, subject, word) {
      change is :dissociate(named, words) and named == subject and words.has(word)
    }
  }

  // A change to her pins touches nothing else, and no other change touches them, but for a load.
  claim if change is :shortlist(_) {
    identical(@without_pins(), (old self).without_pins())
  } else {
    change is :load(_) or identical(@shortlist, old @shortlist)
  }

  // Only unpinning takes away a pin.
  claim every pin, _ in old @shortlist.entries {
    @shortlist.entries.has(pin) or (change is :shortlist(:unpin(named)) and named.has(pin))
  }

  // While a pin stays, what she has written on it only changes where she writes over it, or where
  // a load or an Undo fills in mere spaces.
  claim every pin: Pin, spot: Spot {
    if @shortlist.entries.has(pin) and not (old @shortlist).words_on(pin).at(spot).is_empty() {
      @shortlist.words_on(pin).at(spot) == (old @shortlist).words_on(pin).at(spot)
        or (change is :shortlist(:write(named, place, _)) and named == pin and place == spot)
        or (change is :load(_) | :shortlist(:put_back(_))
          and is_blank((old @shortlist).words_on(pin).at(spot)))
    }
  }

  match change {
    :strike(link) => @strike(link)
    :set_aside(scene, reason, today) => @set_aside(scene, reason, today)
    :bring_back(scene) => @bring_back(scene)
    :associate(subject, words) => @associate(subject, words)
    :dissociate(subject, words) => @dissociate(subject, words)
    :shortlist(pin_change) => @shortlist.apply(pin_change)
    :load(file) => @load(file)
  }
}

// Adds a file's notebook to this one. Replacing this one could lift a strike or take away a pin.
fn Notebook.load(edit self, file: Notebook) {
  claim every link: Link {
    @has_struck(link) == ((old self).has_struck(link) or file.has_struck(link))
  }

  claim every scene: Text, day: Date {
    @is_resting(scene, day) == ((old self).is_resting(scene, day) or file.is_resting(scene, day))
  }

  // A rest keeps the date and the reason that she gave it.
  claim every scene: Text {
    @rests.get(scene) == (old @rests).get(scene) or @rests.get(scene) == file.rests.get(scene)
  }

  claim every subject: Text, word: Text {
    has_word(@own, subject, word)
      == (has_word(old @own, subject, word) or has_word(file.own, subject, word))
  }

  claim @shortlist.is_loaded(old @shortlist, file.shortlist)

  @struck += file.struck.filter(link => not @has_struck(link))
  @rests = merged_rests(Map(), file.rests, @rests)
  for subject, words in file.own {
    invariant every other: Text, word: Text {
      has_word(@own, other, word)
        == (has_word(old @own, other, word)
          or (not _rest.has(other) and has_word(file.own, other, word)))
    }

    @associate(subject, words)
  }

  @shortlist.load(file.shortlist)
}

// The page only makes notebooks like this, and relies on it. A file may hold anything.
pub fn Notebook.is_well_formed(self) -> Bool {
  Set.of(@struck).size == @struck.size
    and @own.all((_, words) => not words.is_empty() and Set.of(words).size == words.size)
    and @shortlist.is_well_formed()
}

// All that a search or a pin's chains may depend on.
pub fn Notebook.without_pins(self) -> Notebook { Notebook { ..self, shortlist: Shortlist() } }

pub fn Notebook.has_struck(self, link: Link) -> Bool { @struck.any(it => it.matches(link)) }

pub fn Notebook.strike(edit self, link: Link) {
  claim @has_struck(link) and @has_struck(link.reversed())
  claim every other: Link {
    other.matches(link) or @has_struck(other) == (old self).has_struck(other)
  }

  claim identical(self, Notebook { ..old self, struck: @struck })

  if not @has_struck(link) { @struck.push(link) }
}

pub fn Notebook.restore(edit self, link: Link) {
  claim not @has_struck(link)
  claim every other: Link {
    other.matches(link) or @has_struck(other) == (old self).has_struck(other)
  }

  claim identical(self, Notebook { ..old self, struck: @struck })

  @struck.retain(it => not it.matches(link))
}

spec fn days_between(from: Date, to: Date) -> Int { Int(to.day_number()) - Int(from.day_number()) }

// A rest that's dated in the future, as when the clock has been put back, isn't over yet.
pub fn Rest.days_left(self, today: Date) -> Int {
  max(0, Int(@since.day_number()) + @reason.days - Int(today.day_number()))
}

pub fn Notebook.is_resting(self, scene: Str, today: Date) -> Bool {
  // The lengths are written out, so that a slip in Reason's table can't change this claim too.
  claim result
    == (@rests.get(scene) is some(rest)
      and days_between(rest.since, today) < if rest.reason == :drawn { 30 } else { 1 })

  @rests.get(scene) is some(rest) and rest.days_left(today) > 0
}

// The scenes that are resting today, with the soonest to come back first.
pub fn Notebook.resting(self, today: Date) -> List<(Text, Rest)> {
  // No scene is hidden without being listed here, where she can bring it back.
  claim every scene: Text, rest: Rest {
    result.has((scene, rest)) == (@rests.get(scene) == rest and @is_resting(scene, today))
  }

  all = @rests.map((scene, rest) => (Text(scene), rest))
  all
    .filter(((scene, _)) => @is_resting(scene, today))
    .sorted_by(((_, rest)) => rest.days_left(today))
}

// Passing over a scene never cuts short the longer rest that it got by being drawn.
pub fn Notebook.set_aside(edit self, scene: Str, reason: Reason, today: Date) {
  claim every day: Date {
    if 0 <= days_between(today, day) < reason.days { @is_resting(scene, day) }
  }

  claim every other: Text, day: Date {
    if (old self).is_resting(other, day) { @is_resting(other, day) }
  }

  // The rest ends. Once its days are up, only an earlier rest can still be hiding the scene.
  claim every day: Date {
    if days_between(today, day) >= reason.days {
      @is_resting(scene, day) == (old self).is_resting(scene, day)
    }
  }

  claim every other: Text {
    other == scene or @rests.get(other) == (old @rests).get(other)
  }

  claim identical(self, Notebook { ..old self, rests: @rests })

  if @rests.get(scene) is some(rest) and rest.days_left(today) > reason.days { return }
  @rests[scene] = Rest { reason, since: today }
}

pub fn Notebook.bring_back(edit self, scene: Str) {
  claim every day: Date { not @is_resting(scene, day) }
  claim every other: Text {
    other == scene or @rests.get(other) == (old @rests).get(other)
  }

  claim identical(self, Notebook { ..old self, rests: @rests })

  @rests.swap_remove(scene)
}

// Her own links, as a notebook has them.
pub type Own = Map<Text, List<Text>>

pub spec fn has_word(own: Own, subject: Text, word: Text) -> Bool {
  own.get(subject) is some(words) and words.has(word)
}

pub fn Notebook.words_for(self, subject: Str) -> List<Text> { @own.get(subject) else [] }

// Adds to her own links from a subject. Adding a link that she has struck out doesn't restore it.
pub fn Notebook.associate(edit self, subject: Str, words: [Text]) {
  claim every word: Text {
    has_word(@own, subject, word) == (has_word(old @own, subject, word) or words.has(word))
  }

  claim every other: Text { other == subject or @own.get(other) == (old @own).get(other) }
  claim identical(self, Notebook { ..old self, own: @own })

  linked = @words_for(subject)
  @set_words(subject, linked + words.filter(word => not linked.has(word)))
}

pub fn Notebook.dissociate(edit self, subject: Str, words: [Text]) {
  claim every word: Text {
    has_word(@own, subject, word) == (has_word(old @own, subject, word) and not words.has(word))
  }

  claim every other: Text { other == subject or @own.get(other) == (old @own).get(other) }
  claim identical(self, Notebook { ..old self, own: @own })

  @set_words(subject, @words_for(subject).filter(word => not words.has(word)))
}

// This is private, since a whole list that was read earlier may lack links that are newer.
fn Notebook.set_words(edit self, subject: Str, words: [Text]) {
  claim if words.is_empty() { not @own.has(subject) } else { @own.get(subject) == words }
  claim every other: Text { other == subject or @own.get(other) == (old @own).get(other) }
  claim identical(self, Notebook { ..old self, own: @own })

  if words.is_empty() { @own.swap_remove(subject) } else { @own[subject] = words }
}

// This notebook and `theirs` both began as `base`, and the result has the changes made to each.
pub fn Notebook.merged(self, base: Notebook, theirs: Notebook) -> Notebook {
  claim every link: Link {
    result.has_struck(link)
      == is_kept(base.has_struck(link), @has_struck(link), theirs.has_struck(link))
  }

  claim are_rests_merged(base.rests, @rests, theirs.rests, result.rests)
  claim are_own_links_merged(base.own, @own, theirs.own, result.own)
  claim result.shortlist == @shortlist.merged(base.shortlist, theirs.shortlist)

  kept = theirs.struck.filter(link => @has_struck(link) or not base.has_struck(link))
  added = @struck.filter(link => not base.has_struck(link) and not theirs.has_struck(link))
  Notebook {
    struck: kept + added,
    rests: merged_rests(base.rests, @rests, theirs.rests),
    own: merged_own(base.own, @own, theirs.own),
    shortlist: @shortlist.merged(base.shortlist, theirs.shortlist),
  }
}

// She has linked these two words, one way round or the other. No link of hers touches a part.
pub spec fn Notebook.has_linked(self, link: Link) -> Bool {
  link.from is :word(from)
    and link.to is :word(to)
    and ((@own.get(from) is some(words) and words.has(to))
      or (@own.get(to) is some(others) and others.has(from)))
}

// The web that's searched, which has her own links as well.
pub fn Notebook.added_to(self, web: Web) -> Web {
  claim every link: Link {
    result.links.has(link) == (web.links.has(link) or @has_linked(link))
  }

  claim identical(result.general, web.general)

  Web { ..web, links: web.links + @own_links() }
}

fn Notebook.own_links(self) -> List<Link> {
  claim every link: Link { result.has(link) == @has_linked(link) }

  var links = List<Link>()
  for subject, words in @own {
    invariant every done, linked in @own {
      _rest.has(done) or (every word in linked { has_both(links, done, word) })
    }

    spec before = links
    for at, word in words {
      invariant every link in links { @has_linked(link) }
      invariant every link in before { links.has(link) }
      invariant every i in 0..at { has_both(links, subject, words[i]) }

      links.extend([Link.between(subject, word), Link.between(word, subject)])
    }
  }

  links
}

spec fn has_both(links: [Link], one: Text, other: Text) -> Bool {
  links.has(Link.between(one, other)) and links.has(Link.between(other, one))
}
