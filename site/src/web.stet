// The web of associations: words, the parts of scenes, and the links between them.

// A place where a chain can stop.
pub type Stop = word(Text) | part(scene: Text, name: Text)

// One step along an association. Two words are joined by a link in each direction. A part only has
// links that lead to it, so no chain can pass through one scene on its way to another.
pub data Link { from: Stop, to: Stop }

// `general` has the very general words, such as "thing", which are linked to almost anything.
pub data Web { links: List<Link>, general: Set<Stop> }

pub fn Stop.word_text(self) -> Text? {
  if self is :word(text) { text } else { none }
}

pub fn Stop.label(self) -> Text {
  match self {
    :word(text) => text
    :part(_, name) => "the {name}"
  }
}

pub fn Link.between(from: Str, to: Str) -> Link { Link { from: :word(from), to: :word(to) } }

pub fn Link.reversed(self) -> Link { Link { from: @to, to: @from } }

// Whether the two are the same association, whichever way each is followed.
pub fn Link.matches(self, other: Link) -> Bool { self == other or self == other.reversed() }

// The web that's left once these links are struck out, in both directions.
pub fn Web.without(self, struck: [Link]) -> Web {
  claim every link: Link {
    result.links.has(link) == (@links.has(link) and not struck.any(it => it.matches(link)))
  }

  claim identical(result.general, @general)

  Web { links: @links.filter(link => not struck.any(it => it.matches(link))), general: @general }
}

// How many very general words a chain goes through. The word that it starts from doesn't count.
pub fn Web.vagueness(self, chain: [Link]) -> Int { chain.count(link => @general.has(link.to)) }

// A chain with a lower cost is better. Its length matters first, and then how vague it is.
pub fn Web.cost(self, chain: [Link]) -> (Int, Int) { (chain.size, @vagueness(chain)) }
