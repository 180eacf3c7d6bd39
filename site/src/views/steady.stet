// Holds the loom still, so that what's pressed on it stays under the pointer or the finger. For
// that, a mend mustn't scroll the page, or change the height of anything above the draft.
//
// So whatever a mend can show or hide above the loom has to be a `Message` in the `Pile`:
// - Hide it with `is_shown`. An `if` around it would give up its room.
// - If a mend can change its words, also give it the `longest` that they can be.
// - Bring it up in steady.tests, in "nothing that comes and goes above the loom moves it".
import browser

// If a press made the page too short for where it's scrolled to, the browser would scroll it back.
// So the page keeps the length that it needed at the last press.
pub view Main(children: view(), ...main) {
  var scroll_at_press = 0.0

  <main
    style.min-height="calc({@scroll_at_press}px + 100dvh)"
    on.pointerdown={@scroll_at_press = window.scroll_y}
    ...
  >
    children()
  </main>
}

// Messages lie one on another here, so it's as tall as the tallest, whichever of them shows.
pub view Pile(children: view(), ...div) {<div class="pile" ...>children()</div>}

// It takes up its room even while it's unseen.
pub view Message(is_shown: Bool, children: view(), longest: view()) {
  <div class="pile">
    <div class="unseen">longest()</div>
    // The key has it drawn afresh as it shows, so that a screen reader announces it.
    <div key={is_shown} class.unseen={not is_shown}>children()</div>
  </div>
}
