// The phrases that you can choose from, sorted by what they are about.
import widgets/tabs
import ../rules/desk { Desk }
import ../rules/glossary { meaning }
import ../rules/phrase { Phrase, Subject }
import ../rules/phrasebook { all_subjects, phrases_about }
import ../rules/reading { is_wordless }
import ../walk
import ./glyph { Glyph }

// `on.pick` is told of each press that adds a phrase to the draft.
pub view Tray(desk: Desk, edit subject: Subject, on.pick: PointerEvent) {
  <section class="tray" aria-label="Phrases">
    <tabs.Tabs
      id="subjects"
      aria-label="Images and feelings"
      items={all_subjects()}
      selected={@subject}
      on.select={@subject = value}
    >
      view label(each) { <SubjectLabel desk={desk} subject={each}/> }
    </tabs.Tabs>
    <tabs.Panel id="subjects">
      <div class="phrases" class.spent={desk.is_finished()}>
        for phrase in phrases_about(@subject) key phrase.text {
          <PhraseButton phrase={phrase} can_add={desk.can_add(phrase)} on.pick={on.pick(value)}/>
        }
      </div>
      <p class="obstacle" role="status">{obstacle(desk, @subject)}</p>
    </tabs.Panel>
  </section>
}

view SubjectLabel(desk: Desk, subject: Subject) {
  match subject {
    :image(image) => {
      held = meaning(desk.exchange.poems, image)
      <span class="image" class.meaningful={held is not none}>
        <Glyph image={image}/>
        <span class="name">{image.name}</span>
        <small>{held?.name else ""}</small>
      </span>
    }
    :feeling(feeling) => <span class="feeling name">{feeling.name}</span>
    :scenery => <span class="name">"and, but…"</span>
  }
}

// A phrase that can't be added stays focusable, so that adding one never loses the keyboard's
// place.
view PhraseButton(phrase: Phrase, can_add: Bool, on.pick: PointerEvent) {
  <button
    class="phrase"
    aria-label="{phrase.text}, {phrase.syllables.with_noun("syllable", "syllables")}"
    aria-disabled={not can_add}
    on.click={
      if can_add { on.pick(event) }
      walk.add(phrase)
    }
  >
    {phrase.text} <small>{phrase.syllables}</small>
  </button>
}

// Says why none of a subject's phrases can be added, if that is so.
fn obstacle(desk: Desk, subject: Subject) -> Str {
  if phrases_about(subject).any(phrase => desk.can_add(phrase)) { return "" }
  if desk.is_finished() {
    return "Your poem is full. Press a phrase in it to take that back."
  }

  if subject is :feeling(_) and not is_wordless(desk.draft) {
    return "A reply says only one feeling plainly. Let images say the rest."
  }

  "None of these fits. There are words of one syllable under “and, but…”."
}
