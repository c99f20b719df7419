// The card that appears when an attempt at a daily table ends.
import browser
import widgets/dialog
import ./address
import ./copier { Copier }
import ./daily
import ./daily_rules
import ./navigation
import ./puzzle { Puzzle }
import ./shown

pub view DailyResults(puzzle: Puzzle) {
  var today = daily.today()
  var was_copied = false
  var uncopied: Text? = none
  live dates_result = daily.result?.score

  // A streak can lapse while it's showing.
  task follow_date {
    loop {
      await sleep(1m)
      @today = daily.today()
    }
  }

  action copy_result(score: Int) {
    skip if running

    text = "Compound Word Shuffleboard {puzzle.date}: {score} (par {puzzle.par})\n"
      + "{window.origin}{address.of_table(puzzle.date)}"
    @was_copied = (await Copier.write(text)) is :copied
    if not @was_copied { @uncopied = text }
  }

  <h2 class="title">
    if daily.is_showing_par {
      "Par's shots"
    } else if daily.is_practice {
      "Practice over"
    } else {
      "Table finished"
    }
  </h2>
  <dl>
    <div><dt>"Score"</dt><dd>"{daily_rules.score(shown.round)}"</dd></div>
    <div><dt>"Par"</dt><dd>"{puzzle.par}"</dd></div>
    if @dates_result is some(score) { <div><dt>"Result"</dt><dd>"{score}"</dd></div> }
    <div><dt>"Streak"</dt><dd>"{daily.ledger.streak(@today)}"</dd></div>
  </dl>
  <div class="choices">
    <button class="primary" autofocus on.click={navigation.try_again()}>"Try again"</button>
    <button on.click={navigation.show_par()}>"Show par"</button>
    if @dates_result is some(score) {
      <button on.click={copy_result(score)}>"Copy result"</button>
    }
  </div>
  <p class="copied" role="status">
    if @was_copied { "Copied." }
  </p>
  if @uncopied is some(text) { <CopyByHand text={text} on.close={@uncopied = none}/> }
}

view CopyByHand(text: Str, on.close) {
  <dialog.Dialog aria-label="Copy by hand" on.close={on.close()}>
    <h2>"Copy by hand"</h2>
    <p>"This browser wouldn't copy your result, so here it is to select."</p>
    <textarea aria-label="Your result" readonly autofocus rows="4" value={text}></textarea>
    <footer><button on.click={on.close()}>"Close"</button></footer>
  </dialog.Dialog>
}
