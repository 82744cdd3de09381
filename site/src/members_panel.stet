// Who is in a contest, and how far each has got.
import avatar { Avatar }
import ../../src/overview { Overview, Participant }

pub view MembersPanel(contest: Overview) {
  <section class="card stack members" aria-label="Members">
    <h2>{contest.participants.size.with_noun("member", "members")}</h2>
    <ul>
      for person in contest.participants { <MemberRow person={person}/> }
    </ul>
  </section>
}

view MemberRow(person: Participant) {
  <li>
    <Avatar name={person.name}/>
    <div>
      <span class="member-name">{person.name}</span>
      if person.is_organizer { <small class="muted">"Organizer"</small> }
    </div>
    if person.idea_count == 0 {
      <span class="badge">"No ideas yet"</span>
    } else {
      <span class="badge success">{person.idea_count.with_noun("idea", "ideas")}</span>
    }
  </li>
}
