// Words that a piece or a tool can change mustn't change their box's height, or the map would move
// under the pointer. So such a box has the class "roomy", which stacks its children in one place,
// and beside the words on show it holds a `RoomFor` each of the longest that could replace them.

// This takes up the space of a paragraph, and shows nothing.
pub view RoomFor(words: Str, ...p) {
  // In an attribute, the words aren't part of the page's text.
  <p class="room" data-for={words} ...></p>
}
