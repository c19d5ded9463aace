import widgets/tabs
import widgets/toasts
import widgets/tooltips
import ./board { Board }
import ./brief_form { BriefForm }
import ./catalog { catalog }
import ./catalog_view { CatalogView }
import ./desk
import ./no_results { NoResults }
import ./notebook { Notebook }
import ./notebook_view { NotebookView }
import ./results { Results }
import ./search { Brief }
import ./shortlist { Shortlist }
import ./shortlist_view { ShortlistView }
import ./subjects { Subject }
import ./web { Link }
import ./following
import ./notebook_file

// The notebook is only stored by `desk.save`, whose changes keep every strike, by `desk.restore`,
// and by `desk.catch_up`, which merges two tabs' changes. Nor can other code call `Notebook()` for
// a fresh one, or lift a strike from a copy of hers.
claim never uses Storage.set except [desk.save, desk.restore, desk.catch_up]
claim never uses Notebook.new except [desk.saved, desk.catch_up]
claim never uses Notebook.merged except [desk.catch_up]
claim never uses Notebook.restore except [desk.restore]

// A link is only restored by its Restore button, or by Undo.
claim never uses desk.restore except [notebook_view.RestoreButton, desk.undo_strike]

// Undo has to be pressed, and takes back just the strike that it was offered for.
claim before desk.undo_strike(link) {
  desk.save(:strike(link)) returned _ and toasts.show_with_button(_, "Undo") returned true
}

// Only a file that has been accepted is loaded, so one that's refused changes nothing.
claim before desk.load(file) { notebook_file.notebook_in_file(_) returned some(file) }

// Every search is of all the catalog's scenes, by its links and her own and no others. It
// isn't told of her pins.
claim before search.find(web, scenes, notebook, _, _) {
  scenes == catalog.scenes
    and identical(notebook.shortlist, Shortlist())
    and identical(web.general, catalog.web.general)
    and (every link: Link {
      web.links.has(link) == (catalog.web.links.has(link) or notebook.has_linked(link))
    })
}

// Her pins' chains are found in that web too.
claim before following.follow(web, scenes, notebook, _, _, _, _) {
  scenes == catalog.scenes
    and identical(web.general, catalog.web.general)
    and (every link: Link {
      web.links.has(link) == (catalog.web.links.has(link) or notebook.has_linked(link))
    })
}

table Tab   | label: Str {
  sketches  | "Sketches"
  map       | "Map"
  shortlist | "Shortlist"
  catalog   | "Catalog"
  notebook  | "Notebook"
}

// How far a chain may go.
table Reach | links: Size | label: Str {
  close     | 2           | "Close"
  loose     | 3           | "Loose"
  wild      | 4           | "Far-fetched"
}

// The subjects are kept in the address, so that a search can be bookmarked or sent to an editor.
view Page(
  edit first: Text = "budget",
  edit first_typed: Text = "",
  edit second: Text = "flood",
  edit second_typed: Text = "",
  edit reach: Reach = :loose,
  edit tab: Tab = :sketches,
  edit linking: Bool = false,
) at "/" {
  live subjects_in_address =
    (Subject { word: @first, typed: @first_typed }, Subject { word: @second, typed: @second_typed })

  // The two that `settle_address` last wrote there.
  var previous_subjects: (Subject?, Subject?) = (none, none)

  // The two that the fields show, and that are searched for.
  live current_subjects = (
    desk.vocabulary.read_keeping_previous(@previous_subjects.0, @subjects_in_address.0),
    desk.vocabulary.read_keeping_previous(@previous_subjects.1, @subjects_in_address.1),
  )

  live brief = Brief {
    first: @current_subjects.0.word,
    second: @current_subjects.1.word,
    reach: @reach.links,
  }

  live metaphors = desk.metaphors_for(@brief)

  fn set_first(subject: Subject) { (@first, @first_typed) = (subject.word, subject.typed) }
  fn set_second(subject: Subject) { (@second, @second_typed) = (subject.word, subject.typed) }

  // An older address doesn't say that a subject is her own, and nor does one from before its first
  // link. It has to by the time that the last link goes, or she sends the address on.
  task settle_address {
    run while @subjects_in_address != @current_subjects
      or @previous_subjects != (some(@current_subjects.0), some(@current_subjects.1))

    (one, other) = copy @current_subjects
    set_first(one)
    set_second(other)
    @previous_subjects = (one, other)
  }

  var open_scene: Text? = none
  live on_board = @metaphors.first_where(it => @open_scene == it.scene.id)

  // A scene that's ruled out while it's open mustn't spring open again when it next turns up.
  task forget_lost_scene {
    run while @open_scene is not none and @on_board is none

    @open_scene = none
  }

  <title>"Visual Metaphor Finder"</title>
  <div class="page">
    <header class="masthead">
      <h1>"Visual Metaphor Finder"</h1>
      <p>"Two subjects, one picture, two hours to go."</p>
    </header>
    <main>
      if desk.is_unreadable {
        <p class="alert warning" role="alert">
          "Your saved notebook couldn't be read, so links that you struck out before may show again."
        </p>
      }
      if desk.is_unsaved {
        <p class="alert warning unsaved" role="alert">
          "This browser couldn't save your notebook. Your latest strikes and other changes hold "
          "in this tab for now, but will be lost if you close or reload it."
        </p>
      }
      <BriefForm
        brief={@brief}
        first={@current_subjects.0}
        second={@current_subjects.1}
        is_linking={edit @linking}
        on.first={set_first(value)}
        on.second={set_second(value)}
      />
      <div class="toolbar">
        <tabs.Tabs
          id="views"
          aria-label="Views"
          items={Tab.all}
          selected={@tab}
          on.select={@tab = value}
        >
          view label(choice) {
            {choice.label}
            if choice == :shortlist and desk.shortlist.entries.size > 0 {
              <span class="badge">{desk.shortlist.entries.size}</span>
            }
            if choice == :notebook and desk.note_count > 0 {
              <span class="badge">{desk.note_count}</span>
            }
          }
        </tabs.Tabs>
        if @tab is :sketches | :map { <ReachField reach={edit @reach}/> }
      </div>
      <tabs.Panel id="views">
        match @tab {
          :sketches | :map if @metaphors.is_empty() => <NoResults
            brief={@brief}
            can_widen={@reach != :wild}
            on.widen={@reach = if @reach == :close { :loose } else { :wild }}
          />
          :sketches | :map => <Results
            as_map={@tab == :map}
            brief={@brief}
            metaphors={@metaphors}
            on.open={@open_scene = value}
          />
          :shortlist => <ShortlistView/>
          :catalog => <CatalogView/>
          :notebook => <NotebookView/>
        }
      </tabs.Panel>
    </main>
    if @on_board is some(metaphor) {
      <Board brief={@brief} metaphor={metaphor} on.close={@open_scene = none}/>
    }
    <toasts.ToastList/>
    <tooltips.Tooltips/>
  </div>
}

view ReachField(edit reach: Reach) {
  <label class="reach">
    "Chains"
    <select value={edit @reach}>
      for choice in Reach.all {
        <option value={choice.name}>"{choice.label}: up to {choice.links} links"</option>
      }
    </select>
  </label>
}
