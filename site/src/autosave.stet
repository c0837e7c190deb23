// Decides when the round on the board is saved to the shelf. There are two times:
//
// - When it differs from what could be found again, `save_changes` saves it as a new version.
// - When a button has put it on the board, `save_arrival` saves it as it is.
//
// So opening a saved kolam or a link saves nothing, and doesn't count as play. Nor does "Look
// again" or a wrong hand-in, since neither changes the round's bookmark.
import ./bookmark { Bookmark }
import ./dealer
import ./game
import ./progress

// The version on the shelf that this tab shows. It's the only one that this tab may take down.
pub var own_version = progress.bookmark_of(game.pattern)

// The round as it could be found again, by its save or its link. A pattern that's dealt as the page
// opens has neither, so it's saved at once.
var findable = if @own_version is none and dealer.linked_pattern() is none {
  none
} else {
  game.bookmark
}

// A finished round has no bookmark, so this also takes it off the shelf.
task save_changes {
  restart on game.bookmark

  if game.bookmark == @findable { return }
  @own_version = progress.save_new_version(@own_version, game.bookmark)
  @findable = game.bookmark
}

// The round takes the place of the one that left the board, and gets no new number. Work from a
// tile has to keep its number, since another tab may show that version too, and must still be able
// to replace it. A new deal has no work for a number to protect.
pub fn save_arrival(arrived: Bookmark) {
  progress.save_same_version(@own_version, arrived)
  @own_version = arrived
  @findable = game.bookmark
}
