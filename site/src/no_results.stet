// Says why there's nothing to show, and what to try next.
import ./desk
import ./search { Brief }

pub view NoResults(brief: Brief, can_widen: Bool, on.widen) {
  live unknown = [brief.first, brief.second].first_where(it => not desk.vocabulary.words.has(it))

  <div class="no-results" role="status">
    if brief.first.is_empty() or brief.second.is_empty() {
      <h2>"It takes two subjects"</h2>
      <p>"Fill in both blanks above. The less they have in common, the better the cartoon."</p>
    } else if brief.first == brief.second {
      <h2>"That's the same subject twice"</h2>
      <p>"Change one of them, so that there's something to connect."</p>
    } else if @unknown is some(word) {
      <h2>"Nothing leads from “{word}” yet"</h2>
      <p>"Link it to a few words above, and the scenes will follow."</p>
    } else {
      <h2>"No scene touches both"</h2>
      <p>
        "Nothing is left within {brief.reach} links of each subject. You could add links of your own"
        if desk.notebook.struck.is_empty() and desk.resting.is_empty() {
          "."
        } else {
          ", or take something back in the notebook."
        }
      </p>
      if can_widen {
        <button class="primary" on.click={on.widen()}>"Try longer chains"</button>
      }
    }
  </div>
}
