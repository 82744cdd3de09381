// A step that has only something to say, under a picture on a sticky note.
pub view Notice(title: Str, picture: view(), children: view()) {
  <div class="card notice">
    <div class="note" aria-hidden="true">picture()</div>
    <h2>{title}</h2>
    children()
  </div>
}
