// Your reply as it takes shape. Each line has a drop for each syllable, which fills as you write.
import ../binding { poem_label }
import ../notes/your_draft { preview }
import ../rules/desk { Desk }
import ../rules/poem { LineNumber, Poem }
import ../walk
import ./stray_presses { DoubleClickGuard, clear_margin_pixels }
import ./verse { Words }

pub view Draft(desk: Desk) {
  <section class="draft" aria-label="Your reply">
    <div class="slip light" tabindex="-1">
      <header>
        <h2>{poem_label(desk.exchange.poems.size)}</h2>
        if desk.draft != Poem {} {
          // Like a phrase in the tray, it stays focusable while it is dimmed.
          <button class="link" aria-disabled={not desk.can_swap()} on.click={walk.swap()}>
            "Swap first and last"
          </button>
          <button class="link" style.margin-left="{clear_margin_pixels}px" on.click={walk.clear()}>
            "Clear"
          </button>
        }
      </header>
      <DraftLine desk={desk} line={0}/>
      <DraftLine desk={desk} line={1}/>
      <DraftLine desk={desk} line={2}/>
    </div>
    <div class="margin" aria-live="polite">
      for at, note in preview(desk.exchange, desk.draft) key at { <p>{note}</p> }
    </div>
  </section>
}

view DraftLine(desk: Desk, line: LineNumber) {
  live beats = desk.exchange.pattern.beats[line]
  live used = @beats - desk.room(line)
  live is_current = desk.line == line and not desk.is_finished()
  var guard = DoubleClickGuard()

  <div class="line" class.current={@is_current}>
    for at, phrase in desk.draft.lines[line] key at {
      <button
        class="plain placed"
        aria-label="Take back “{phrase.text}”"
        on.click={if @guard.admit(event, at) { walk.take_back(line, at) }}
      >
        <Words phrase={phrase}/>
      </button>
    }
    <button
      class="plain measure"
      aria-label="Line {line + 1}: {@used} of {@beats} syllables"
      aria-pressed={@is_current}
      on.click={walk.choose_line(line)}
    >
      for beat in 0..@beats { <span class="drop" class.filled={beat < @used}></span> }
    </button>
  </div>
}
