// Lets her link a subject to words of the web, which is how a new word gets into it.
import widgets/combobox { MultiSelect, Option }
import ./catalog { catalog }
import ./desk
import ./web { Link }

pub view OwnLinks(subject: Text, on.replace: Text, ...section) {
  var typed = ""
  live linked = desk.notebook.words_for(subject)
  live offered = catalog.vocabulary.suggestions(@typed).filter(word => word != subject)
  live is_unknown = not desk.vocabulary.words.has(subject)
  live near = catalog.vocabulary.near(subject)

  <section class="own-links" ...>
    <p>
      if @is_unknown {
        "The web doesn't know " <b>{subject}</b> " yet. What does it make you think of?"
      } else {
        "What else does " <b>{subject}</b> " make you think of?"
      }
    </p>
    <MultiSelect
      aria-label="Words to link to {subject}"
      placeholder="Type a word, such as delay"
      no_options="The web doesn't have that word"
      chosen={options(@linked)}
      options={options(@offered)}
      on.search={@typed = value}
      on.change={desk.choose_links(subject, value.map(option => option.value))}
    >
      view chip(option) {
        if desk.notebook.has_struck(Link.between(subject, option.value)) {
          <del>{option.label}</del> " (struck out)"
        } else {
          {option.label}
        }
      }
    </MultiSelect>
    if @is_unknown and not @near.is_empty() {
      <p class="near">
        "Or search for"
        for word in @near {
          <button class="small" on.click={on.replace(word)}>{word}</button>
        }
      </p>
    }
  </section>
}

fn options(words: [Text]) -> List<Option> { words.map(word => Option { value: word, label: word }) }
