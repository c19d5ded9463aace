import widgets/toasts
import widgets/tooltips
import ./card { Card }
import ./catalog { catalog }
import ./desk
import ./search { Brief }
import ./subject_field { SubjectField }
import ./subjects { subject_for }

// How far a chain may go.
table Reach | links: Size | label: Str {
  close     | 2           | "Close"
  loose     | 3           | "Loose"
  wild      | 4           | "Far-fetched"
}

// The subjects are kept in the address, so that a search can be bookmarked or sent to an editor.
view Page(
  edit first: Text = "budget",
  edit second: Text = "flood",
  edit reach: Reach = :loose,
) at "/" {
  live brief = Brief {
    first: subject_for(@first, catalog.words),
    second: subject_for(@second, catalog.words),
    reach: @reach.links,
  }

  live metaphors = desk.metaphors_for(@brief)

  <title>"Visual Metaphor Finder"</title>
  <div class="page">
    <header class="masthead">
      <h1>"Visual Metaphor Finder"</h1>
      <p>"Two subjects, one picture, two hours to go."</p>
    </header>
    <main>
      <section class="brief" aria-label="Subjects">
        <div class="sentence">
          "Draw something about"
          <SubjectField class="field first" label="First subject" subject={edit @first}/>
          "and"
          <SubjectField class="field second" label="Second subject" subject={edit @second}/>
        </div>
      </section>
      <label class="reach">
        "Chains"
        <select value={edit @reach}>
          for choice in Reach.all {
            <option value={choice.name}>"{choice.label}: up to {choice.links} links"</option>
          }
        </select>
      </label>
      <p class="tally" role="status">
        <strong>"{@metaphors.size} of {catalog.scenes.size} scenes"</strong>
        " touch both. Strike out any link that's too weak, until a few remain."
      </p>
      <div class="cards" tabindex="-1">
        for i, metaphor in @metaphors key metaphor.scene.id {
          <Card rank={i + 1} brief={@brief} metaphor={metaphor}/>
        }
      </div>
    </main>
    <toasts.ToastList/>
    <tooltips.Tooltips/>
  </div>
}
