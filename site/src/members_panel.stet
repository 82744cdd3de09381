// Who is in a contest, and how far each has got.
import avatar { Avatar }
import icons { Icon }
import widgets/dialog
import ../../src/overview { Overview, Participant }
import ../../src/preparing

pub view MembersPanel(contest: Overview) {
  <section class="card stack members" aria-label="Members">
    <h2>{contest.participants.size.with_noun("member", "members")}</h2>
    <ul>
      for person in contest.participants { <MemberRow person={person} contest={contest}/> }
    </ul>
  </section>
}

view MemberRow(person: Participant, contest: Overview) {
  <li>
    <Avatar name={person.name}/>
    <div>
      <span class="member-name">{person.name}</span>
      if person.is_organizer { <small class="muted">"Organizer"</small> }
    </div>
    (words, is_done) = progress(person, is_closed: contest.phase is :closed)
    <span class="badge" class.success={is_done}>{words}</span>
    if contest.is_organizer and contest.phase is :suggesting and not person.is_organizer {
      <RemoveButton contest_id={contest.id} person={person}/>
    }
  </li>
}

view RemoveButton(contest_id: Text, person: Participant) {
  action remove() {
    skip if running

    detail =
      "Their ideas will go too. To keep them from joining again, replace the invitation's link."
    if await dialog.confirm(
      "Remove {person.name}?",
      detail: detail,
      accept: "Remove them",
      is_destructive: true,
    ) {
      await Server.preparing.remove_member(contest_id, person.id)
    }
  }

  <button
    class="ghost icon small"
    aria-label="Remove {person.name}"
    data-tip="Remove"
    on.click={remove()}
  >
    <Icon name={icons.x}/>
  </button>
}

// What to say of someone, and whether they've done their part.
fn progress(person: Participant, is_closed: Bool) -> (Text, Bool) {
  match person.turn {
    :suggest if person.idea_count == 0 => ("No ideas yet", false)
    :suggest => (person.idea_count.with_noun("idea", "ideas"), true)
    :tick => ("Yet to tick", false)
    :wait(_) | :recall if is_closed => ("Only ticked", false)
    :wait(_) => ("Ticked", false)
    :recall => ("Yet to recall", false)
    :finished(true) => ("Recalled", true)
    :finished(false) => ("Recalled late", false)
    :missed_vote => ("Didn't vote", false)
  }
}
