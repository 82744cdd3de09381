// The contest in four notes, for someone who hasn't been in one.
import icons { Icon }

pub view HowItWorks() {
  <ol class="notes" aria-label="How it works">
    <Explanation title="Suggest" text="Everyone puts in names, in secret.">
      <Icon name={icons.lightbulb}/>
    </Explanation>
    <Explanation title="Tick" text="Read the list once. Tick what you like.">
      <Icon name={icons.list_checks}/>
    </Explanation>
    <Explanation title="Recall" text="A day later, type what you remember.">
      <Icon name={icons.moon_star}/>
    </Explanation>
    <Explanation title="Results" text="The winner is liked and remembered.">
      <Icon name={icons.trophy}/>
    </Explanation>
  </ol>
}

view Explanation(title: Str, text: Str, children: view()) {
  <li class="note">
    children()
    <span class="note-name">{title}</span>
    <small>{text}</small>
  </li>
}
