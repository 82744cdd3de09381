// A name that this member suggested, and so can't tick or pick.
pub view OwnIdeaNote(name: Str) {
  <div class="note"><span class="note-name">{name}</span><small>"Your idea"</small></div>
}
