// Why the screens give away none of the rivals' secrets.
part of screens

// Nothing that the player is shown during the bidding depends on the rivals' secrets. main.stet
// claims that the greeting and the prompt are all that's printed outside a reply or the farewell.
pub proof fn screens_keep_secrets(a: Game, b: Game, screen: Screen) {
  require look_alike(a, b, :you)
  claim greeting(a) == greeting(b)
  claim next_job(a) == next_job(b)
  claim show(a, screen) == show(b, screen)
  claim prompt(a) == prompt(b)
}

// The opening of the bids gives away no more than the bids and the routes.
pub proof fn opening_keeps_secrets(a: Game, a_after: Game, b: Game, b_after: Game, sale: Sale) {
  require look_alike(a, b, :you), look_alike(a_after, b_after, :you)
  claim opening(a, a_after, sale) == opening(b, b_after, sale)
  claim offer_opening(a, a_after, sale) == offer_opening(b, b_after, sale)
}
