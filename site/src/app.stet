// Compound Word Shuffleboard. README.md has a map of the files.
import icons { Icon }
import widgets/tooltips { Tooltips }
import ./address
import ./computer  // Nothing calls it, but its task has to start with the page.
import ./controls { Controls, Hand }
import ./copier { BrowserCopier, Copier }
import ./daily
import ./dragging
import ./help { Help }
import ./keys
import ./news { News }
import ./par_list { ParList }
import ./preferences
import ./save_notice { SaveNotice }
import ./scores { Scores }
import ./setup { Setup }
import ./shown
import ./sound
import ./stage { Stage }
import ./word_book { WordBook }

with Copier = BrowserCopier {}

type Popup = help | setup | word_book

var popup: Popup? = none

view Page() {
  <main class="parlor dark" on.keydown={keys.press(event)} on.keydown.escape={dragging.cancel()}>
    <Header/>
    <Scores/>
    <News/>
    <Stage/>
    <Hand/>
    <Controls/>
    if daily.is_par_listed and daily.sitting is some(sitting) { <ParList puzzle={sitting.puzzle}/> }
    <SaveNotice/>
    <Tooltips/>
    if @popup is some(opened) {
      match opened {
        :help => <Help on.close={@popup = none}/>
        :setup => <Setup on.close={@popup = none}/>
        :word_book => <WordBook on.close={@popup = none}/>
      }
    }
  </main>
}

view Header() {
  <header>
    <h1><span>"Compound Word "</span>"Shuffle"<em>"board"</em></h1>
    <p class="round">
      if daily.sitting is some(sitting) {
        <span>"{sitting.puzzle.date}"</span>" "<b>"Par {sitting.puzzle.par}"</b>
      } else {
        "Round {shown.contest.round_number()} of {shown.contest.round_count()}"
      }
    </p>
    if shown.wanted is some(wanted) {
      <p class="wanted" class.is-found={wanted.is_found} aria-live="polite">
        if wanted.is_found { "Found: " } else { "Wanted: " }
        <b>{wanted.entry().spelling()}</b>
      </p>
    }
    <Tool label="Daily" on.click={address.go_to_table(daily.today())}>
      <Icon name={icons.calendar_days}/>
    </Tool>
    <Tool
      label="Hints"
      aria-pressed={preferences.shows_hints}
      on.click={preferences.toggle_hints()}
    >
      <Icon name={if preferences.shows_hints { icons.lightbulb } else { icons.lightbulb_off }}/>
    </Tool>
    <Tool label="Sound" aria-pressed={preferences.plays_sound} on.click={sound.toggle()}>
      <Icon name={if preferences.plays_sound { icons.volume_2 } else { icons.volume_x }}/>
    </Tool>
    <Tool label="Word book" on.click={@popup = :word_book}><Icon name={icons.book_open}/></Tool>
    <Tool label="How to play" on.click={@popup = :help}>
      <Icon name={icons.circle_question_mark}/>
    </Tool>
    <Tool label="New game" on.click={@popup = :setup}><Icon name={icons.users}/></Tool>
  </header>
}

view Tool(label: Str, children: view(), ...button) {
  <button class="ghost tool" aria-label={label} data-tip={label} ...>
    children()<span>{label}</span>
  </button>
}
