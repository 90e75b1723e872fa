// The first question, whose answer decides which others are asked.
import ../interview/answers { Topic }
import ../state
import ./family_styles { FamilyStyles }
import ./font_files { CompareFiles }

// Each topic's emblem, title and hint.
table card(topic: Topic) -> (Str, Str, Str) {
  :shapes    => ("g", "Letter shapes", "Outlines or hinting, inside the same widths")
  :additions => ("ŵ", "Added characters", "Ones that the font didn’t have before")
  :widths    => ("e", "Letter widths", "A character or the space is wider or narrower")
  :pairs     => ("To", "Pair spacing", "Kerning was added, adjusted or dropped")
  :heights   => ("hp", "Line height", "The ascender, descender or line gap")
  :removals  => ("†", "Removed characters", "Ones that the font no longer has")
  :other     => ("ﬁ", "Something else", "Ligatures, alternates or anything that takes room")
}

pub view ChangesStep() {
  live has_topics = state.roster is none or state.style is not none

  if @has_topics {
    <p class="muted">"Tick all that apply. You’ll only be asked about those."</p>
  }
  <div class="topics">
    for topic in Topic.all.filter(_ => @has_topics) {
      (emblem, title, hint) = card(topic)
      <label class="topic">
        <span class="emblem emblem-{topic.name}" aria-hidden="true"><span>{emblem}</span></span>
        <span><b>{title}</b><small>{hint}</small></span>
        <input
          type="checkbox"
          aria-label={title}
          checked={state.answers.topics.has(topic)}
          on.change={state.update_answers(it => it.tick(topic, checked))}
        />
      </label>
    }
    <CompareFiles/>
  </div>
  if state.family is some(family) { <FamilyStyles family={family}/> }
}
