// The first screen, where you choose a pattern and begin.
import ../prose { beats_text, pattern_note }
import ../rules/poem { Pattern }
import ../walk
import ./glyph { Glyph }
import ./shelf { Shelf }

pub view Welcome() {
  var pattern = Pattern.haiku

  <div class="welcome">
    <h1 id="heading" tabindex="-1">"Poems Left " <em>"at the Waterfall"</em></h1>
    <p class="lead">
      "For nine nights the moon is bright enough to make a rainbow in the spray. Someone else walks here after dark, and has left three lines under a stone. Answer them, until one of you can ask to meet without ever saying so."
    </p>
    <ol class="lesson">
      <li>
        <Glyph image={:heron}/>
        <p><q>"gray heron, forgive me"</q> "Set a feeling beside an image…"</p>
      </li>
      <li>
        <Glyph image={:heron}/>
        <p><q>"a heron stands still"</q> "…and from then on, it says sorry by itself."</p>
      </li>
    </ol>
    <form on.submit={walk.begin(@pattern)}>
      <fieldset>
        <legend>"The syllables that you both will keep"</legend>
        for choice in Pattern.all {
          <label>
            <input
              type="radio"
              class="sr-only"
              name="pattern"
              aria-label="{choice.title}, {beats_text(choice)}"
              checked={@pattern == choice}
              on.change={@pattern = choice}
            />
            <span class="beats">{beats_text(choice)}</span>
            <span>{choice.title}</span>
            <small>{pattern_note(choice)}</small>
          </label>
        }
      </fieldset>
      <button class="primary">"Lift the stone"</button>
    </form>
    if walk.has_unread {
      <p class="unread">
        "Some poems that were saved here couldn't be read. They are kept, in case they can be later."
      </p>
    }
    if not walk.shelf.is_empty() { <Shelf books={walk.shelf}/> }
  </div>
}
